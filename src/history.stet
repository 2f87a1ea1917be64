// Where a part has been: the moves that approved swaps have made of it, oldest first.
import error
import json { Json }
import server/db { Page, Tx }
import server/http
import server/verbs { Verbs }
import ./access { AccountId, Bearer, MadeMove, MaybeCurator, PartId, PartRow, SwapId }
import ./fields { Paging }
import ./layout { Place }
import ./moving
import ./slot_names { FoundIn, SlotNames }

pub fn add_routes(edit router: http.Router<Bearer>) {
  router.query("GET /parts/:id/history", list_history)
}

// The last three are none unless the caller may see the swap.
data Entry {
  from: Place,
  to: Place,
  from_in: FoundIn?,
  to_in: FoundIn?,
  moved_at: Moment,
  swap_id: SwapId?,
  note: Text?,
  proposed_by: AccountId?,
}

Entry is Json { writes_null = true }

fn Entry.of_move(move: MadeMove, names: SlotNames) -> Entry {
  from = moving.stored_place(move.from_slot_id, move.from_shelf)
  to = moving.stored_place(move.to_slot_id, move.to_shelf)
  Entry {
    from_in: names.found_in(from),
    to_in: names.found_in(to),
    from,
    to,
    moved_at: move.moved_at else panic("an approved swap has been closed"),
    swap_id: move.swap_id,
    note: move.note,
    proposed_by: move.proposed_by,
  }
}

fn list_history(caller: MaybeCurator, edit tx: Tx, id: PartId, paging: Paging) -> Page<Entry> {
  part = error.found(tx.find<PartRow>(access.parts(), id))
  page = tx.page<MadeMove>(access.made_moves(caller, part.id), "number", paging.page())
  names = slot_names.load(
    edit tx,
    page.items.filter_map(move => move.from_slot_id)
      + page.items.filter_map(move => move.to_slot_id),
  )

  Page { items: page.items.map(move => Entry.of_move(move, names)), next: page.next }
}
