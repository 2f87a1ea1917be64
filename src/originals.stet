// Which of its original parts a machine is missing, and where they are.
import error
import format
import json { Json }
import sql { Row }
import server/db { Page, Tx }
import server/http
import server/row
import server/verbs { Verbs }
import ./access { Bearer, Curator, MachineId, PartRow }
import ./fields { Paging }
import ./machines
import ./parts { Part }
import ./slot_names { FoundIn, NameRow, NamedSlot }

pub fn add_routes(edit router: http.Router<Bearer>) {
  router.query("GET /machines/:id/missing", list_missing)
}

// A part whose home is in the machine, and that's on a shelf or in another machine. One that's in
// another of its own machine's slots isn't missing.
fn missing_from(machine: MachineId) -> sql.Rows<MissingRow> {
  """
    select part.*, host.* from {access.parts()}
    left join (select * from {slot_names.rows()}) host on host.named_slot_id = part.slot_id
    where part.home_slot_id in (
        select slot.id from {access.slots()} where slot.machine_id = {machine})
      and host.machine_id is distinct from {machine}
    """
}

// The names come along with the part, since a second statement would slow the list.
data MissingRow is Row { part: PartRow, host: NameRow }

// Fails unless the machine has all of its originals in it.
pub fn check_none_missing(edit tx: Tx, machine: MachineId) {
  missing = row.required(tx.one<Int>("select count(*) from {missing_from(machine)}"))
  if missing > 0 {
    fail error.conflict("the machine lacks {missing} of its original parts", code: "parts_missing")
  }
}

pub data Missing { part: format.Flat<Part>, found_in: FoundIn? }
pub Missing is Json { writes_null = true }

// `host` is the slot that the part is in, or none if it's on a shelf.
pub fn Missing.new(part: PartRow, host: NamedSlot?) -> Missing {
  Missing { part: format.Flat(Part.of_row(part)), found_in: host?.found_in() }
}

fn list_missing(_: Curator, edit tx: Tx, id: MachineId, paging: Paging) -> Page<Missing> {
  machine = machines.find(edit tx, id)
  page = tx.page<MissingRow>(missing_from(machine.id), "id", paging.page())
  Page { items: page.items.map(row => Missing(row.part, row.host.slot())), next: page.next }
}
