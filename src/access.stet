// Who is calling, and which rows they may reach. A statement takes each table from one of these
// functions, so a handler can't change a table unless its caller is allowed to.

import error
import json { Json }
import keys
import sql { Row }
import server/auth
import server/db { Tx }
import server/http { MaybeStaff, SignedIn, Staff }
import server/row_ids { Id }
import server/tables
import server/verbs
import ./fields { Name }

// ## Callers

// In order of rank, since the library knows a role by its number. Each may do all that the ones
// before it may.
pub type Role = volunteer | curator | admin
pub Role is Json
pub Role is Row

// Whose token a request came with, and which one it was.
pub type Bearer { account: AccountId, token: Token }

// The admin's token is a setting. Every other is stored, as its hash.
type Token = setting | stored([u8; 32])

// The first migration adds this account.
const admin_id = AccountId(1)

data TokenOwner is Row { id: AccountId, role: Role }

pub fn sign_in(request: http.SignInRequest, admin_token: keys.Key) -> auth.SignIn<Bearer> {
  proof = auth.verify_key("ADMIN_TOKEN", request.bearer(), admin_token) catch e {
    return auth.key_unavailable(e)
  }

  if proof is not none {
    admin = Bearer { account: admin_id, token: :setting }
    return auth.by_proof_lookup_with_id(proof, _ => :found(admin, Int(Role.admin)), owner_id)
  }

  auth.by_hash_with_id(request.bearer(), hash => {
    owner = Accounts.whole().find_by_token<TokenOwner>("token_hash", hash) else return :unknown
    :found(Bearer { account: owner.id, token: :stored(hash) }, Int(owner.role))
  }, owner_id)
}

fn owner_id(bearer: Bearer) -> Text { "{bearer.account.value}" }

// A token may be revoked or replaced between sign-in and the handler, while the request's body is
// on its way or it waits for the database. So each caller below is admitted by looking again, which
// for a write is in its own transaction.
fn confirm_token(edit tx: Tx, caller: SignedIn<Bearer>) {
  :stored(hash) = caller.id.token else return
  account = Accounts.readable(caller.owner())
  if tx.one<AccountId>("select id from {account} where token_hash = {hash}") is none {
    fail error.new(401, "sign in to do this")
  }
}

// Anyone who has signed in, whatever their role.
pub check Member { pub readonly id: AccountId, by: SignedIn<Bearer> }

pub Member is verbs.Caller<Bearer> {
  checks = ["token"]
  fn admit(take by: SignedIn<Bearer>, _given: (), edit tx: Tx) -> Member {
    confirm_token(edit tx, by)
    Member { id: by.id.account, by }
  }
}

// A curator, or the admin.
pub check Curator { pub readonly id: AccountId, staff: Staff<Bearer> }

pub Curator is verbs.Caller<Bearer> {
  checks = ["token"]
  fn admit(take by: Staff<Bearer>, _given: (), edit tx: Tx) -> Curator {
    confirm_token(edit tx, http.caller_of_staff(by))
    Curator { id: by.id.account, staff: by }
  }
}

// A curator may do all that any member may.
pub fn Curator.as_member(self) -> Member { Member { id: @id, by: http.caller_of_staff(@staff) } }

// Anyone who has signed in, along with whether they're a curator.
pub check MaybeCurator { member: Member, curator: Curator? }

pub MaybeCurator is verbs.Caller<Bearer> {
  checks = ["token"]
  fn admit(take by: MaybeStaff<Bearer>, _given: (), edit tx: Tx) -> MaybeCurator {
    confirm_token(edit tx, by.caller)
    id = by.caller.id.account
    MaybeCurator {
      member: Member { id, by: by.caller },
      curator: by.staff.map(staff => Curator { id, staff }),
    }
  }
}

// Whoever has ADMIN_TOKEN, which can't change while the server runs. Only they hand out tokens, so
// one curator can't sign in as another.
pub check Admin { staff: Staff<Bearer> }

pub Admin is verbs.Caller<Bearer> {
  checks = ["admin"]
  role = Int(Role.admin)
  fn admit(take by: Staff<Bearer>, _given: (), edit _tx: verbs.NoDatabase) -> Admin {
    Admin { staff: by }
  }
}

// ## Accounts

pub type Accounts {}
pub type AccountId = Id<Accounts>
pub data Account is Json, Row { id: AccountId, name: Text, role: Role }

Accounts is tables.OfMember {
  name = "account"
  member_column = "id"
}

pub Accounts is row_ids.Table {
  Key = Int
  fn column() -> row_ids.Column { Accounts.whole().ids_in("id") }
}

pub fn own_account(member: Member) -> sql.Rows<Accounts> { Accounts.readable(member.by.owner()) }

// The accounts that the admin manages, without their tokens' hashes.
pub fn people_for(curator: Curator) -> sql.Rows<Account> {
  "select id, name, role from {Accounts.whole().for_staff(curator.staff)} where role <> 'admin'"
}

// This leaves out the admin's own account, since a stored token for it would outlast a change of
// ADMIN_TOKEN.
pub fn managed_accounts(admin: Admin) -> sql.Writable<Accounts, sql.Everyone> {
  Accounts.whole().for_staff(admin.staff).restrict_to("role <> 'admin'")
}

// ## The collection
// Anyone who's signed in may read these tables, and only a curator may change them.

pub type Machines {}
pub type MachineId = Id<Machines>
pub data MachineRow is Row { id: MachineId, name: Text }

Machines is tables.Unowned {
  name = "machine"
  Public = MachineRow
}

pub Machines is row_ids.Table {
  Key = Int
  fn column() -> row_ids.Column { Machines.whole().ids_in("id") }
}

pub fn machines() -> sql.Rows<MachineRow> { Machines.readable() }

pub fn machines_for(curator: Curator) -> sql.Writable<Machines, sql.Everyone> {
  Machines.whole().for_staff(curator.staff)
}

pub type Slots {}
pub type SlotId = Id<Slots>
pub data SlotRow is Row { id: SlotId, machine_id: MachineId, name: Text, part_type: Text }

Slots is tables.Unowned {
  name = "slot"
  Public = SlotRow
}

pub Slots is row_ids.Table {
  Key = Int
  fn column() -> row_ids.Column { Slots.whole().ids_in("id") }
}

pub fn slots() -> sql.Rows<SlotRow> { Slots.readable() }

pub fn slots_for(curator: Curator) -> sql.Writable<Slots, sql.Everyone> {
  Slots.whole().for_staff(curator.staff)
}

pub type Parts {}
pub type PartId = Id<Parts>

pub data PartRow is Row {
  id: PartId,
  name: Text,
  part_type: Text,
  home_slot_id: SlotId?,
  slot_id: SlotId?,
  shelf: Name?,
}

Parts is tables.Unowned {
  name = "part"
  Public = PartRow
}

pub Parts is row_ids.Table {
  Key = Int
  fn column() -> row_ids.Column { Parts.whole().ids_in("id") }
}

pub fn parts() -> sql.Rows<PartRow> { Parts.readable() }

pub fn parts_for(curator: Curator) -> sql.Writable<Parts, sql.Everyone> {
  Parts.whole().for_staff(curator.staff)
}

// ## Corrections
// Only curators see them.

pub type Corrections {}
pub type CorrectionId = Id<Corrections>

Corrections is tables.Shared { name = "correction" }

pub Corrections is row_ids.Table {
  Key = Int
  fn column() -> row_ids.Column { Corrections.whole().ids_in("id") }
}

pub fn corrections_for(curator: Curator) -> sql.Writable<Corrections, sql.Everyone> {
  Corrections.whole().for_staff(curator.staff)
}

// ## Loans
// Anyone who's signed in may know that a machine is away. Only curators see who has it.

pub type Loans {}
pub type LoanId = Id<Loans>
pub data LentMachine is Row { machine_id: MachineId }

Loans is tables.Shared { name = "loan" }

pub Loans is row_ids.Table {
  Key = Int
  fn column() -> row_ids.Column { Loans.whole().ids_in("id") }
}

pub fn lent_machines() -> sql.Rows<LentMachine> {
  "select machine_id from {Loans.rows()} where returned_at is null"
}

pub fn loans_for(curator: Curator) -> sql.Writable<Loans, sql.Everyone> {
  Loans.whole().for_staff(curator.staff)
}

// ## Swaps
// A swap belongs to whoever proposed it. Curators see them all.

pub type Swaps {}
pub type SwapId = Id<Swaps>

Swaps is tables.OfMember {
  name = "swap"
  member_column = "proposed_by"
  may_cross = ["closed_by"]
}

pub Swaps is row_ids.Table {
  Key = Int
  fn column() -> row_ids.Column { Swaps.whole().ids_in("id") }
}

pub fn own_swaps(member: Member) -> sql.Writable<Swaps> { Swaps.writable(member.by.owner()) }

pub fn swaps_for(curator: Curator) -> sql.Writable<Swaps, sql.Everyone> {
  tables.any_owner_references<Swaps>()  // A curator is named in the swaps that they close.
  Swaps.whole().for_staff(curator.staff)
}

pub fn visible_swaps(caller: MaybeCurator) -> sql.Rows<Swaps> {
  if caller.curator is some(curator) { return swaps_for(curator).read_only() }
  Swaps.readable(caller.member.by.owner())
}

pub type SwapMoves {}

SwapMoves is tables.OfParent {
  Parent = Swaps
  name = "swap_move"
  parent_column = "swap_id"
}

pub fn own_moves(member: Member, id: SwapId) -> sql.Writable<SwapMoves> {
  SwapMoves.under(Swaps.as_parents(member.by.owner())).writable().under_parent(id)
}

pub fn moves_for(curator: Curator) -> sql.Writable<SwapMoves, sql.Everyone> {
  SwapMoves.whole(Swaps.whole()).for_staff(curator.staff)
}

pub fn visible_moves(caller: MaybeCurator) -> sql.Rows<SwapMoves> {
  if caller.curator is some(curator) { return moves_for(curator).read_only() }
  SwapMoves.under(Swaps.as_parents(caller.member.by.owner())).readable()
}

// ## Histories
// Anyone who's signed in may know where a part has been, and when. Which swap moved it, who
// proposed that and why are only for those who may see the swap.

type MadeMoves {}

MadeMoves is tables.Shared { name = "made_move" }

// All that a history reads of other people's swaps and their moves.
data Approval is Row { id: SwapId, closed_at: Moment? }

data MoveEnds is Row {
  swap_id: SwapId,
  part_id: PartId,
  from_slot_id: SlotId?,
  from_shelf: Name?,
  to_slot_id: SlotId?,
  to_shelf: Name?,
}

pub data MadeMove is Row {
  number: Int,
  from_slot_id: SlotId?,
  from_shelf: Name?,
  to_slot_id: SlotId?,
  to_shelf: Name?,
  moved_at: Moment?,
  swap_id: SwapId?,
  note: Text?,
  proposed_by: AccountId?,
}

pub fn made_moves(caller: MaybeCurator, part: PartId) -> sql.Rows<MadeMove> {
  approvals = Swaps.whole().any_owner_read<Approval>("status = 'approved'")
  moves = SwapMoves.whole(Swaps.whole()).any_owner_read<MoveEnds>("part_id = {part}")
  """
    select made_move.number, move.from_slot_id, move.from_shelf, move.to_slot_id, move.to_shelf,
      approval.closed_at as moved_at, swap.id as swap_id, swap.note, swap.proposed_by
    from {MadeMoves.rows()}
    join (select * from {moves}) move
      on move.swap_id = made_move.swap_id and move.part_id = made_move.part_id
    join (select * from {approvals}) approval on approval.id = made_move.swap_id
    left join {visible_swaps(caller)} on swap.id = made_move.swap_id
    """
}
