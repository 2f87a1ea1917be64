// The admin adds volunteers and curators, and hands out their tokens. Curators can list them.
import error
import json { Json }
import server/auth
import server/db { Page, Tx }
import server/http { Created }
import server/row
import server/verbs { Verbs }
import ./access { Account, AccountId, Admin, Bearer, Curator, Member, Role }
import ./fields { Name, Paging }

pub fn add_routes(edit router: http.Router<Bearer>) {
  router.read("GET /me", show_own_account)
  router.read("GET /accounts", list_accounts)
  router.change("POST /accounts", add_account)

  // A token is never stored, so a retry can't be sent the same one. It gets a new one.
  router.change("POST /accounts/:id/token", replace_token, key: :ignored)
  router.change("DELETE /accounts/:id/token", revoke_token)
}

fn show_own_account(member: Member) -> Account {
  error.found(db.one<Account>("select * from {access.own_account(member)}"))
}

fn list_accounts(curator: Curator, paging: Paging) -> Page<Account> {
  db.page<Account>(access.people_for(curator), "id", paging.page())
}

data NewAccount is Json { name: Name, role: Role }

fn add_account(admin: Admin, edit tx: Tx, new: NewAccount) -> Created<Account> {
  error.check(new.role != :admin, "the role must be volunteer or curator")
  Created(row.required(tx.execute_one<Account>("""
    insert into {access.managed_accounts(admin)} (name, role) values ({new.name}, {new.role})
    returning *
    """)))
}

// The account's last token stops working.
fn replace_token(admin: Admin, edit tx: Tx, id: AccountId) -> http.Response {
  token = auth.new_token()
  accounts = access.managed_accounts(admin)
  tx.must_change("update {accounts} set token_hash = {token.hash} where id = {id}")
  http.json_with_token(201, "token", token)
}

// The account itself stays, as the record of who did what.
fn revoke_token(admin: Admin, edit tx: Tx, id: AccountId) {
  tx.must_change("update {access.managed_accounts(admin)} set token_hash = null where id = {id}")
}
