// Parts, each with its original home and the place where it is now.
import error
import json { Json }
import server/db { Page, Tx }
import server/http { Created }
import server/verbs { Verbs }
import ./access { Bearer, Curator, MachineId, Member, PartId, PartRow, SlotId }
import ./fields { Name, Paging }
import ./home_rules
import ./layout { Place }
import ./moving

pub fn add_routes(edit router: http.Router<Bearer>) {
  router.read("GET /parts", list_parts)
  router.query("GET /parts/:id", show_part)
  router.change("POST /parts", add_part)
}

// A part with no home is a spare, and isn't any machine's original.
pub data Part { id: PartId, name: Text, part_type: Text, home_slot_id: SlotId?, place: Place }
pub Part is Json { writes_null = true }

pub fn Part.of_row(row: PartRow) -> Part {
  Part {
    id: row.id,
    name: row.name,
    part_type: row.part_type,
    home_slot_id: row.home_slot_id,
    place: moving.stored_place(row.slot_id, row.shelf),
  }
}

fn find(edit tx: Tx, id: PartId) -> Part {
  Part.of_row(error.found(tx.find<PartRow>(access.parts(), id)))
}

fn show_part(_: Member, edit tx: Tx, id: PartId) -> Part { find(edit tx, id) }

data Filter is http.Query { part_type: Name?, shelf: Name?, machine_id: MachineId? }

fn list_parts(_: Member, filter: Filter, paging: Paging) -> Page<Part> {
  var rows = access.parts()
  if filter.part_type is some(part_type) { rows = rows.where("part_type = {part_type}") }
  if filter.shelf is some(shelf) { rows = rows.where("shelf = {shelf}") }
  if filter.machine_id is some(id) {
    rows =
      rows.where("slot_id in (select slot.id from {access.slots()} where slot.machine_id = {id})")
  }

  page = db.page<PartRow>(rows, "id", paging.page())
  Page { items: page.items.map(Part.of_row), next: page.next }
}

data NewPart is Json { name: Name, part_type: Name, home_slot_id: SlotId??, place: Place }

fn add_part(curator: Curator, edit tx: Tx, new: NewPart) -> Created<Part> {
  // It moves no part but the new one, which goes where the curator said.
  claim before moving.make_moves(_, _, moves) {
    last moving.add_loose returned some(added) and moves.size == 1 and moves.get(added) == new.place
  }

  claim if succeeds { moving.make_moves returned _ }

  home = home_rules.require_sent(new.home_slot_id)
  if home is some(slot_id) {
    slots = moving.load_slots(edit tx, [slot_id])
    home_rules.check_fits(slots, home, new.part_type)
    home_rules.check_not_lent(slots, home)
  }

  // The part arrives loose, and is then put in its place under the same rules as any other move.
  id = moving.add_loose(curator, edit tx, new.name, new.part_type, home)
    else fail home_rules.taken()
  moving.make_moves(curator, edit tx, Map.of_pairs([(id, new.place)]))
  Created(find(edit tx, id))
}
