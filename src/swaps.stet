// Anyone proposes a swap, which is a list of moves. Nothing moves until a curator approves it.
import error
import format
import json { Json }
import sql { Row }
import server/db { Page, Tx }
import server/http { Created }
import server/row
import server/verbs { Verbs }
import ./access {
  AccountId, Bearer, Curator, MachineId, MaybeCurator, Member, PartId, SlotId, SwapId, SwapMoves,
  Swaps,
}
import ./fields { Name, Note, Paging }
import ./layout { Moves, Place }
import ./moving
import ./originals

pub fn add_routes(edit router: http.Router<Bearer>) {
  router.read("GET /swaps", list_swaps)
  router.query("GET /swaps/:id", show_swap)

  // This has room for the most moves, each to a shelf with the longest name.
  router.with(http.Options { max_body: 2 << 20 }, group => group.change("POST /swaps", propose))
  router.change("POST /swaps/:id/approve", approve)
  router.change("POST /swaps/:id/reject", reject)
  router.change("POST /swaps/:id/withdraw", withdraw)
}

pub type Status = proposed | approved | rejected | withdrawn
pub Status is Json
pub Status is Row

pub data Summary is Row {
  id: SwapId,
  status: Status,
  note: Text,
  recall_of: MachineId?,  // The machine that this swap has to make whole, if it's a recall.
  proposed_by: AccountId,
  proposed_at: Moment,
  closed_by: AccountId?,
  closed_at: Moment?,
}

pub Summary is Json { writes_null = true }

// Only an approved swap's moves have a `from`, which is where the part was at that moment.
pub data Move is Json { part_id: PartId, from: Place?, to: Place }

data MoveRow is Row {
  position: Int,
  part_id: PartId,
  from_slot_id: SlotId? = none,
  from_shelf: Name? = none,
  to_slot_id: SlotId?,
  to_shelf: Name?,
}

pub data Swap is Json { summary: format.Flat<Summary>, moves: List<Move> }

// Fails with 404 unless the swap is one of `swaps`.
fn find(edit tx: Tx, swaps: sql.Rows<Swaps>, moves: sql.Rows<SwapMoves>, id: SwapId) -> Swap {
  summary = error.found(tx.find<Summary>(swaps, id))
  rows = tx.all<MoveRow>("select * from {moves} where swap_id = {id} order by position")
  Swap {
    summary: format.Flat(summary),
    moves: rows.map(move => Move {
      part_id: move.part_id,
      from: if summary.status == :approved {
        moving.stored_place(move.from_slot_id, move.from_shelf)
      } else {
        none
      },
      to: moving.stored_place(move.to_slot_id, move.to_shelf),
    }),
  }
}

fn show_swap(caller: MaybeCurator, edit tx: Tx, id: SwapId) -> Swap {
  find(edit tx, access.visible_swaps(caller), access.visible_moves(caller), id)
}

data Filter is http.Query { status: Status? }

fn list_swaps(caller: MaybeCurator, filter: Filter, paging: Paging) -> Page<Summary> {
  var rows = access.visible_swaps(caller)
  if filter.status is some(status) { rows = rows.where("status = {status}") }
  db.page<Summary>(rows, "id", paging.page())
}

pub data NewMove is Json { part_id: PartId, to: Place }
pub type MoveList = List<NewMove> where 1 <= it.size <= 500, "must have 1 to 500 moves"
pub data Proposal is Json { note: Note = "", moves: MoveList }

fn propose(member: Member, edit tx: Tx, new: Proposal) -> Created<Swap> {
  // It files what was sent, and never as a recall.
  claim before file(_, _, filed, recalled) { identical(filed, new) and recalled is none }
  claim if succeeds { file returned _ }

  Created(file(member, edit tx, new, recall_of: none))
}

// A proposal reserves nothing, and is refused only if it could never be approved.
pub fn file(member: Member, edit tx: Tx, new: Proposal, recall_of: MachineId?) -> Swap {
  // It only succeeds if all of the moves that were sent have passed the check together.
  claim if succeeds {
    last moving.check_possible(_, checked) returned _
      and every move in new.moves { checked.get(move.part_id) == move.to }
  }

  moves = by_part(new.moves)
  moving.check_possible(edit tx, moves)

  summary = row.required(tx.execute_one<Summary>("""
    insert into {access.own_swaps(member)} (note, recall_of)
    values ({new.note}, {recall_of}) returning *
    """))
  rows = List.filled_by(new.moves.size, position => {
    move = new.moves[position]
    MoveRow {
      position,
      part_id: move.part_id,
      to_slot_id: move.to.slot_id(),
      to_shelf: move.to.shelf_name(),
    }
  })

  _ = tx.insert_all(access.own_moves(member, summary.id), rows)
  Swap {
    summary: format.Flat(summary),
    moves: moves.map((part_id, to) => Move { part_id, from: none, to }),
  }
}

fn by_part(list: [NewMove]) -> Moves {
  claim if succeeds {
    every move in list { result.get(move.part_id) == move.to }
  }

  var moves = Moves()
  for move in list {
    if moves.has(move.part_id) {
      fail error.new(422, "part {move.part_id.value} is moved twice", code: "part_named_twice")
    }

    moves[move.part_id] = move.to
  }

  moves
}

// Each part in the list is moved, and each that's moved goes where the list says.
spec fn are_same_moves(moves: Moves, list: [Move]) -> Bool {
  (every move in list { moves.has(move.part_id) }) and every id, to in moves {
    any move in list { move.part_id == id and move.to == to }
  }
}

// Judges the moves by where the parts are now. If they can't all be made, or a recall would leave
// its machine missing an original or send it a part that isn't one, the transaction is rolled back.
// The swap then stays proposed, and may be approved later.
fn approve(curator: Curator, edit tx: Tx, id: SwapId) -> Swap {
  // Parts only move once this swap has been marked approved, and the moves are all of its own.
  claim before moving.make_moves(_, _, made) {
    close(id: id, status: :approved) returned _
      and last find(id: found) returned swap
      and found == id
      and are_same_moves(made, swap.moves)
  }

  // An approval doesn't succeed unless the moves were made.
  claim if succeeds { moving.make_moves returned _ }

  // Nor does a recall's, unless its machine is found whole after them, and to own each part that
  // they sent to it. No other swap is held to that.
  claim if succeeds {
    (originals.check_none_missing returned _ and originals.check_all_belong returned _)
      or any find(id: found) returned swap { found == id and swap.summary.value.recall_of is none }
  }

  claim before originals.check_none_missing(_, machine) {
    moving.make_moves returned _
      and last find returned swap
      and swap.summary.value.recall_of == machine
  }

  claim before originals.check_all_belong(_, machine, ids) {
    last originals.check_none_missing(_, whole) returned _
      and whole == machine
      and last moving.make_moves(_, _, made) returned _
      and ids == made.keys()
  }

  (swaps, moves) = (access.swaps_for(curator), access.moves_for(curator))
  swap = find(edit tx, swaps.read_only(), moves.read_only(), id)
  _ = close(edit tx, swaps, id, :approved, by: curator.id)

  tx.execute("""
    update {moves} set (from_slot_id, from_shelf) = (
      select part.slot_id, part.shelf from {access.parts()} where part.id = swap_move.part_id)
    where swap_id = {id}
    """)
  places = Map.of(swap.moves, move => (move.part_id, copy move.to))
  moving.make_moves(curator, edit tx, places)

  // A recall's moves may be days old, so it's judged by what they have just left behind.
  if swap.summary.value.recall_of is some(machine) {
    originals.check_none_missing(edit tx, machine)
    originals.check_all_belong(edit tx, machine, places.keys())
  }

  find(edit tx, swaps.read_only(), moves.read_only(), id)
}

fn reject(curator: Curator, edit tx: Tx, id: SwapId) -> Summary {
  close(edit tx, access.swaps_for(curator), id, :rejected, by: curator.id)
}

fn withdraw(member: Member, edit tx: Tx, id: SwapId) -> Summary {
  close(edit tx, access.own_swaps(member), id, :withdrawn, by: member.id)
}

// Ends a swap that's still proposed. Fails with 404 unless it's one of `swaps`.
fn close<W: sql.Ownership>(
  edit tx: Tx,
  swaps: sql.Writable<Swaps, W>,
  id: SwapId,
  status: Status,
  by: AccountId,
) -> Summary {
  current = error.found(tx.find<Summary>(swaps, id)).status
  if current != :proposed {
    fail error.conflict("the swap is {current} already", code: "swap_closed")
  }

  row.required(tx.execute_one<Summary>("""
    update {swaps} set status = {status}, closed_by = {by}, closed_at = now()
    where id = {id} returning *
    """))
}
