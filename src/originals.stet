// Which of its original parts a machine is missing, and where they are.
import error
import format
import json { Json }
import sql { Row }
import server/db { Page, Tx }
import server/http
import server/row
import server/verbs { Verbs }
import ./access { Bearer, Curator, MachineId, PartId, PartRow, SlotId }
import ./fields { Paging }
import ./machines
import ./parts { Part }

pub fn add_routes(edit router: http.Router<Bearer>) {
  router.query("GET /machines/:id/missing", list_missing)
}

// A part whose home is in the machine, and that's on a shelf or in another machine. One that's in
// another of its own machine's slots isn't missing.
fn missing_from(machine: MachineId) -> sql.Rows<MissingRow> {
  """
    select part.*, host.id as machine_id, host.name as machine_name, slot.name as slot_name
    from {access.parts()}
    left join {access.slots()} on slot.id = part.slot_id
    left join (select * from {access.machines()}) host on host.id = slot.machine_id
    where part.home_slot_id in (
        select slot.id from {access.slots()} where slot.machine_id = {machine})
      and slot.machine_id is distinct from {machine}
    """
}

// Fails unless the machine has all of its originals in it.
pub fn check_none_missing(edit tx: Tx, machine: MachineId) {
  missing = row.required(tx.one<Int>("select count(*) from {missing_from(machine)}"))
  if missing > 0 {
    fail error.conflict("the machine lacks {missing} of its original parts", code: "parts_missing")
  }
}

// Fails if any of these parts is in the machine, and isn't one of its originals.
pub fn check_all_belong(edit tx: Tx, machine: MachineId, ids: [PartId]) {
  stranger = tx.one<PartId>("""
    select part.id from {access.parts()}
    join {access.slots()} on slot.id = part.slot_id
    left join (select * from {access.slots()}) home on home.id = part.home_slot_id
    where part.id = any({ids}) and slot.machine_id = {machine}
      and home.machine_id is distinct from {machine}
    order by part.id limit 1
    """)
  if stranger is some(id) {
    fail error.conflict(
      "part {id.value} is no longer one of the machine's originals",
      code: "home_changed",
    )
  }
}

// Where a missing part is installed. These are all null if it's on a shelf.
pub data FoundIn is Row { machine_id: MachineId?, machine_name: Text?, slot_name: Text? }
pub data MissingRow is Row { part: PartRow, found_in: FoundIn }

pub data Missing { part: format.Flat<Part>, found_in: FoundIn? }
pub FoundIn is Json
pub Missing is Json { writes_null = true }

fn list_missing(_: Curator, edit tx: Tx, id: MachineId, paging: Paging) -> Page<Missing> {
  machine = machines.find(edit tx, id)
  page = tx.page<MissingRow>(missing_from(machine.id), "id", paging.page())
  Page {
    items: page.items.map(row => Missing {
      part: format.Flat(Part.of_row(row.part)),
      found_in: if row.part.slot_id is none { none } else { row.found_in },
    }),
    next: page.next,
  }
}

pub data NamedSlot is Json, Row {
  slot_id: SlotId,
  slot_name: Text,
  machine_id: MachineId,
  machine_name: Text,
}

pub fn name_slots(edit tx: Tx, ids: [SlotId]) -> Map<SlotId, NamedSlot> {
  slots = tx.all<NamedSlot>("""
    select slot.id as slot_id, slot.name as slot_name, slot.machine_id, machine.name as machine_name
    from {access.slots()} join {access.machines()} on machine.id = slot.machine_id
    where slot.id = any({ids})
    """)
  Map.of(slots, slot => (slot.slot_id, copy slot))
}

pub fn NamedSlot.found_in(self) -> FoundIn {
  FoundIn { machine_id: @machine_id, machine_name: @machine_name, slot_name: @slot_name }
}
