// Who is calling, and which rows they may reach. A statement takes each table from one of these
// functions, so a handler can't change a table unless its caller is allowed to.

import json { Json }
import keys
import sql { Row }
import server/auth
import server/http { MaybeStaff, SignedIn, Staff }
import server/row_ids { Id }
import server/tables
import server/verbs
import ./fields { Name }

// ## Callers

// In order of rank, since the library knows a role by its number. Each may do all that the ones
// before it may.
pub type Role = volunteer | curator | admin
pub Role is Json
pub Role is Row

// Anyone who has signed in, whatever their role.
pub type Member = SignedIn<Text>

// A curator, or the admin.
pub type Curator = Staff<Text>

// Anyone who has signed in, along with whether they're a curator.
pub type MaybeCurator = MaybeStaff<Text>

// Whoever has ADMIN_TOKEN. Only they hand out tokens, so one curator can't sign in as another.
pub check Admin { staff: Staff<Text> }

pub Admin is verbs.Caller<Text> {
  checks = ["admin"]
  role = Int(Role.admin)
  fn admit(take by: Staff<Text>, _given: (), edit _tx: verbs.NoDatabase) -> Admin {
    Admin { staff: by }
  }
}

// The first migration adds this account.
const admin_id: Str = "1"

data TokenOwner is Row { id: Int, role: Role }

// The admin's token is a setting. Every other is stored, as its hash.
pub fn sign_in(request: http.SignInRequest, admin_token: keys.Key) -> auth.SignIn<Text> {
  proof = auth.verify_key("ADMIN_TOKEN", request.bearer(), admin_token) catch e {
    return auth.key_unavailable(e)
  }

  if proof is not none {
    return auth.by_proof_lookup(proof, _ => :found(copy admin_id, Int(Role.admin)))
  }

  auth.by_hash(request.bearer(), hash => {
    owner = Accounts.whole().find_by_token<TokenOwner>("token_hash", hash) else return :unknown
    :found("{owner.id}", Int(owner.role))
  })
}

// ## Accounts

pub type Accounts {}
pub type AccountId = Id<Accounts>

Accounts is tables.OfMember {
  name = "account"
  member_column = "id"
}

pub Accounts is row_ids.Table {
  Key = Int
  fn column() -> row_ids.Column { Accounts.whole().ids_in("id") }
}

// `caller_id` is a signed-in caller's `id`.
pub fn account_id(caller_id: Str) -> AccountId {
  AccountId(caller_id.to_int() else panic("sign_in names each caller by their account's id"))
}

pub fn own_account(member: Member) -> sql.Rows<Accounts> { Accounts.readable(member.owner()) }

// This leaves out the admin's own account, since a stored token for it would outlast a change of
// ADMIN_TOKEN.
pub fn managed_accounts(admin: Admin) -> sql.Writable<Accounts, sql.Everyone> {
  Accounts.whole().for_staff(admin.staff).restrict_to("role <> 'admin'")
}

// ## The collection
// Anyone who's signed in may read these tables, and only a curator may change them.

pub type Machines {}
pub type MachineId = Id<Machines>
pub data MachineRow is Row { id: MachineId, name: Text }

Machines is tables.Unowned {
  name = "machine"
  Public = MachineRow
}

pub Machines is row_ids.Table {
  Key = Int
  fn column() -> row_ids.Column { Machines.whole().ids_in("id") }
}

pub fn machines() -> sql.Rows<MachineRow> { Machines.readable() }

pub fn machines_for(curator: Curator) -> sql.Writable<Machines, sql.Everyone> {
  Machines.whole().for_staff(curator)
}

pub type Slots {}
pub type SlotId = Id<Slots>
pub data SlotRow is Row { id: SlotId, machine_id: MachineId, name: Text, part_type: Text }

Slots is tables.Unowned {
  name = "slot"
  Public = SlotRow
}

pub Slots is row_ids.Table {
  Key = Int
  fn column() -> row_ids.Column { Slots.whole().ids_in("id") }
}

pub fn slots() -> sql.Rows<SlotRow> { Slots.readable() }

pub fn slots_for(curator: Curator) -> sql.Writable<Slots, sql.Everyone> {
  Slots.whole().for_staff(curator)
}

pub type Parts {}
pub type PartId = Id<Parts>

pub data PartRow is Row {
  id: PartId,
  name: Text,
  part_type: Text,
  home_slot_id: SlotId?,
  slot_id: SlotId?,
  shelf: Name?,
}

Parts is tables.Unowned {
  name = "part"
  Public = PartRow
}

pub Parts is row_ids.Table {
  Key = Int
  fn column() -> row_ids.Column { Parts.whole().ids_in("id") }
}

pub fn parts() -> sql.Rows<PartRow> { Parts.readable() }

pub fn parts_for(curator: Curator) -> sql.Writable<Parts, sql.Everyone> {
  Parts.whole().for_staff(curator)
}

// ## Loans
// Anyone who's signed in may know that a machine is away. Only curators see who has it.

pub type Loans {}
pub type LoanId = Id<Loans>
pub data LentMachine is Row { machine_id: MachineId }

Loans is tables.Shared { name = "loan" }

pub Loans is row_ids.Table {
  Key = Int
  fn column() -> row_ids.Column { Loans.whole().ids_in("id") }
}

pub fn lent_machines() -> sql.Rows<LentMachine> {
  "select machine_id from {Loans.rows()} where returned_at is null"
}

pub fn loans_for(curator: Curator) -> sql.Writable<Loans, sql.Everyone> {
  Loans.whole().for_staff(curator)
}

// ## Swaps
// A swap belongs to whoever proposed it. Curators see them all.

pub type Swaps {}
pub type SwapId = Id<Swaps>

Swaps is tables.OfMember {
  name = "swap"
  member_column = "proposed_by"
  may_cross = ["closed_by"]
}

pub Swaps is row_ids.Table {
  Key = Int
  fn column() -> row_ids.Column { Swaps.whole().ids_in("id") }
}

pub fn own_swaps(member: Member) -> sql.Writable<Swaps> { Swaps.writable(member.owner()) }

pub fn swaps_for(curator: Curator) -> sql.Writable<Swaps, sql.Everyone> {
  tables.any_owner_references<Swaps>()  // A curator is named in the swaps that they close.
  Swaps.whole().for_staff(curator)
}

pub fn visible_swaps(caller: MaybeCurator) -> sql.Rows<Swaps> {
  if caller.staff is some(curator) { return swaps_for(curator).read_only() }
  Swaps.readable(caller.caller.owner())
}

pub type SwapMoves {}

SwapMoves is tables.OfParent {
  Parent = Swaps
  name = "swap_move"
  parent_column = "swap_id"
}

pub fn own_moves(member: Member, id: SwapId) -> sql.Writable<SwapMoves> {
  SwapMoves.under(Swaps.as_parents(member.owner())).writable().under_parent(id)
}

pub fn moves_for(curator: Curator) -> sql.Writable<SwapMoves, sql.Everyone> {
  SwapMoves.whole(Swaps.whole()).for_staff(curator)
}

pub fn visible_moves(caller: MaybeCurator) -> sql.Rows<SwapMoves> {
  if caller.staff is some(curator) { return moves_for(curator).read_only() }
  SwapMoves.under(Swaps.as_parents(caller.caller.owner())).readable()
}
