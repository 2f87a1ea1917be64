// Anyone proposes a swap, which is a list of moves. Nothing moves until a curator approves it,
// which is in approvals.stet.
import error
import format
import json { Json }
import sql { Row }
import server/db { Page, Tx }
import server/http { Created }
import server/row
import server/verbs { Verbs }
import ./access {
  AccountId, Bearer, Curator, MachineId, MaybeCurator, Member, PartId, SlotId, SwapId, SwapMoves,
  Swaps,
}
import ./fields { Name, Note, Paging }
import ./layout { Moves, Place }
import ./moving

pub fn add_routes(edit router: http.Router<Bearer>) {
  router.read("GET /swaps", list_swaps)
  router.query("GET /swaps/:id", show_swap)

  // This has room for the most moves, each to a shelf with the longest name.
  router.with(http.Options { max_body: 2 << 20 }, group => group.change("POST /swaps", propose))
  router.change("POST /swaps/:id/reject", reject)
  router.change("POST /swaps/:id/withdraw", withdraw)
}

pub type Status = proposed | approved | rejected | withdrawn
pub Status is Json
pub Status is Row

pub data Summary is Row {
  id: SwapId,
  status: Status,
  note: Text,
  recall_of: MachineId?,  // The machine that this swap has to make whole, if it's a recall.
  proposed_by: AccountId,
  proposed_at: Moment,
  closed_by: AccountId?,
  closed_at: Moment?,
}

pub Summary is Json { writes_null = true }

// Only an approved swap's moves have a `from`, which is where the part was at that moment.
pub data Move is Json { part_id: PartId, from: Place?, to: Place }

data MoveRow is Row {
  position: Int,
  part_id: PartId,
  from_slot_id: SlotId? = none,
  from_shelf: Name? = none,
  to_slot_id: SlotId?,
  to_shelf: Name?,
}

pub data Swap is Json { summary: format.Flat<Summary>, moves: List<Move> }

// Fails with 404 unless the swap is one of `swaps`.
fn find(edit tx: Tx, swaps: sql.Rows<Swaps>, moves: sql.Rows<SwapMoves>, id: SwapId) -> Swap {
  summary = error.found(tx.find<Summary>(swaps, id))
  rows = tx.all<MoveRow>("select * from {moves} where swap_id = {id} order by position")
  Swap {
    summary: format.Flat(summary),
    moves: rows.map(move => Move {
      part_id: move.part_id,
      from: if summary.status == :approved {
        moving.stored_place(move.from_slot_id, move.from_shelf)
      } else {
        none
      },
      to: moving.stored_place(move.to_slot_id, move.to_shelf),
    }),
  }
}

// Finds a swap whoever proposed it, or fails with 404.
pub fn find_any(curator: Curator, edit tx: Tx, id: SwapId) -> Swap {
  find(edit tx, access.swaps_for(curator).read_only(), access.moves_for(curator).read_only(), id)
}

fn show_swap(caller: MaybeCurator, edit tx: Tx, id: SwapId) -> Swap {
  find(edit tx, access.visible_swaps(caller), access.visible_moves(caller), id)
}

data Filter is http.Query { status: Status? }

fn list_swaps(caller: MaybeCurator, filter: Filter, paging: Paging) -> Page<Summary> {
  var rows = access.visible_swaps(caller)
  if filter.status is some(status) { rows = rows.where("status = {status}") }
  db.page<Summary>(rows, "id", paging.page())
}

pub data NewMove is Json { part_id: PartId, to: Place }
pub type MoveList = List<NewMove> where 1 <= it.size <= 500, "must have 1 to 500 moves"
pub data Proposal is Json { note: Note = "", moves: MoveList }

fn propose(member: Member, edit tx: Tx, new: Proposal) -> Created<Swap> {
  // It files what was sent, and never as a recall.
  claim before file(_, _, filed, recalled) { identical(filed, new) and recalled is none }
  claim if succeeds { file returned _ }

  Created(file(member, edit tx, new, recall_of: none))
}

// A proposal reserves nothing, and is refused only if it could never be approved.
pub fn file(member: Member, edit tx: Tx, new: Proposal, recall_of: MachineId?) -> Swap {
  // It only succeeds if all of the moves that were sent have passed the check together.
  claim if succeeds {
    last moving.check_possible(_, checked) returned _
      and every move in new.moves { checked.get(move.part_id) == move.to }
  }

  moves = by_part(new.moves)
  moving.check_possible(edit tx, moves)

  summary = row.required(tx.execute_one<Summary>("""
    insert into {access.own_swaps(member)} (note, recall_of)
    values ({new.note}, {recall_of}) returning *
    """))
  rows = List.filled_by(new.moves.size, position => {
    move = new.moves[position]
    MoveRow {
      position,
      part_id: move.part_id,
      to_slot_id: move.to.slot_id(),
      to_shelf: move.to.shelf_name(),
    }
  })

  _ = tx.insert_all(access.own_moves(member, summary.id), rows)
  Swap {
    summary: format.Flat(summary),
    moves: moves.map((part_id, to) => Move { part_id, from: none, to }),
  }
}

fn by_part(list: [NewMove]) -> Moves {
  claim if succeeds {
    every move in list { result.get(move.part_id) == move.to }
  }

  var moves = Moves()
  for move in list {
    if moves.has(move.part_id) {
      fail error.new(422, "part {move.part_id.value} is moved twice", code: "part_named_twice")
    }

    moves[move.part_id] = move.to
  }

  moves
}

// Closes the swap, and records where each of its parts is now as where that came from. So this has
// to come before the moves. The database won't commit it without them.
pub fn mark_approved(curator: Curator, edit tx: Tx, id: SwapId) {
  claim if succeeds { close(id: id, status: :approved) returned _ }

  _ = close(edit tx, access.swaps_for(curator), id, :approved, by: curator.id)
  tx.execute("""
    update {access.moves_for(curator)} set (from_slot_id, from_shelf) = (
      select part.slot_id, part.shelf from {access.parts()} where part.id = swap_move.part_id)
    where swap_id = {id}
    """)
}

fn reject(curator: Curator, edit tx: Tx, id: SwapId) -> Summary {
  close(edit tx, access.swaps_for(curator), id, :rejected, by: curator.id)
}

fn withdraw(member: Member, edit tx: Tx, id: SwapId) -> Summary {
  close(edit tx, access.own_swaps(member), id, :withdrawn, by: member.id)
}

// Ends a swap that's still proposed. Fails with 404 unless it's one of `swaps`.
fn close<W: sql.Ownership>(
  edit tx: Tx,
  swaps: sql.Writable<Swaps, W>,
  id: SwapId,
  status: Status,
  by: AccountId,
) -> Summary {
  current = error.found(tx.find<Summary>(swaps, id)).status
  if current != :proposed {
    fail error.conflict("the swap is {current} already", code: "swap_closed")
  }

  row.required(tx.execute_one<Summary>("""
    update {swaps} set status = {status}, closed_by = {by}, closed_at = now()
    where id = {id} returning *
    """))
}
