// Who is calling, and which rows they may reach. A statement takes each table from one of these
// functions, so a handler can't change a table unless its caller is allowed to.

import json { Json }
import keys
import sql { Row }
import server/auth
import server/http { SignedIn }
import server/row_ids { Id }
import server/tables

// ## Callers

// In order of rank, since the library knows a role by its number. Each may do all that the ones
// before it may.
pub type Role = volunteer | curator | admin
pub Role is Json
pub Role is Row

// Anyone who has signed in, whatever their role.
pub type Member = SignedIn<Text>

// The first migration adds this account.
const admin_id: Str = "1"

// The admin's token is a setting.
pub fn sign_in(request: http.SignInRequest, admin_token: keys.Key) -> auth.SignIn<Text> {
  proof = auth.verify_key("ADMIN_TOKEN", request.bearer(), admin_token) catch e {
    return auth.key_unavailable(e)
  }

  auth.by_proof_lookup(proof, _ => :found(copy admin_id, Int(Role.admin)))
}

// ## Accounts

pub type Accounts {}
pub type AccountId = Id<Accounts>

Accounts is tables.OfMember {
  name = "account"
  member_column = "id"
}

pub Accounts is row_ids.Table {
  Key = Int
  fn column() -> row_ids.Column { Accounts.whole().ids_in("id") }
}

pub fn own_account(member: Member) -> sql.Rows<Accounts> { Accounts.readable(member.owner()) }
