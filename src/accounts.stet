// The people who use the register.
import error
import json { Json }
import sql { Row }
import server/db
import server/http
import server/verbs { Verbs }
import ./access { AccountId, Member, Role }

pub fn add_routes(edit router: http.Router<Text>) { router.read("GET /me", show_own_account) }

data Account is Json, Row { id: AccountId, name: Text, role: Role }

fn show_own_account(member: Member) -> Account {
  error.found(db.one<Account>("select * from {access.own_account(member)}"))
}
