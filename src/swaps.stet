// Anyone proposes a swap, which is a list of moves. Nothing moves until a curator approves it.
import error
import format
import json { Json }
import sql { Row }
import server/db { Page, Tx }
import server/http { Created }
import server/row
import server/verbs { Verbs }
import ./access { AccountId, MaybeCurator, Member, PartId, SlotId, SwapId, SwapMoves }
import ./fields { Name, Paging }
import ./layout { Moves, Place }
import ./moving

pub fn add_routes(edit router: http.Router<Text>) {
  router.read("GET /swaps", list_swaps)
  router.query("GET /swaps/:id", show_swap)

  // This has room for the most moves, each to a shelf with the longest name.
  router.with(http.Options { max_body: 2 << 20 }, group => group.change("POST /swaps", propose))
}

type Status = proposed | approved | rejected | withdrawn
Status is Json
Status is Row

data Summary is Row {
  id: SwapId,
  status: Status,
  note: Text,
  proposed_by: AccountId,
  proposed_at: Moment,
}

Summary is Json { writes_null = true }

data Move is Json { part_id: PartId, to: Place }
data MoveRow is Row { position: Int, part_id: PartId, to_slot_id: SlotId?, to_shelf: Name? }
data Swap is Json { summary: format.Flat<Summary>, moves: List<Move> }

// Someone else's swap gets 404, unless the caller is a curator.
fn show_swap(caller: MaybeCurator, edit tx: Tx, id: SwapId) -> Swap {
  summary = error.found(tx.find<Summary>(access.visible_swaps(caller), id))
  Swap {
    summary: format.Flat(summary),
    moves: load_moves(edit tx, access.visible_moves(caller), id),
  }
}

fn load_moves(edit tx: Tx, rows: sql.Rows<SwapMoves>, id: SwapId) -> List<Move> {
  stored = tx.all<MoveRow>("select * from {rows} where swap_id = {id} order by position")
  stored.map(move => Move {
    part_id: move.part_id,
    to: moving.stored_place(move.to_slot_id, move.to_shelf),
  })
}

data Filter is http.Query { status: Status? }

fn list_swaps(caller: MaybeCurator, filter: Filter, paging: Paging) -> Page<Summary> {
  var rows = access.visible_swaps(caller)
  if filter.status is some(status) { rows = rows.where("status = {status}") }
  db.page<Summary>(rows, "id", paging.page())
}

type Note = Text where it.char_count() <= 2_000
type MoveList = List<Move> where 1 <= it.size <= 500, "must have 1 to 500 moves"
data Proposal is Json { note: Note = "", moves: MoveList }

// A proposal reserves nothing, and is refused only if it could never be approved.
fn propose(member: Member, edit tx: Tx, new: Proposal) -> Created<Swap> {
  moving.check_possible(edit tx, by_part(new.moves))

  summary = row.required(
    tx.execute_one<Summary>(
      "insert into {access.own_swaps(member)} (note) values ({new.note}) returning *"
    )
  )
  rows = List.filled_by(new.moves.size, position => {
    move = new.moves[position]
    MoveRow {
      position,
      part_id: move.part_id,
      to_slot_id: move.to.slot_id(),
      to_shelf: move.to.shelf_name(),
    }
  })

  _ = tx.insert_all(access.own_moves(member, summary.id), rows)
  Created(Swap { summary: format.Flat(summary), moves: new.moves })
}

fn by_part(list: [Move]) -> Moves {
  var moves = Moves()
  for move in list {
    if moves.has(move.part_id) {
      fail error.new(422, "part {move.part_id.value} is moved twice", code: "part_named_twice")
    }

    moves[move.part_id] = move.to
  }

  moves
}
