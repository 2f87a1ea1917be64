// A curator asks what it would take to bring a machine's originals back.
import format
import json { Json }
import sql { Row }
import server/db { Tx }
import server/http
import server/verbs { Verbs }
import ./access { Bearer, Curator, MachineId, PartId, PartRow, SlotId }
import ./fields { Name }
import ./layout { Place }
import ./machines
import ./moving
import ./originals { FoundIn, Missing }
import ./parts { Part }
import ./planning { Survey }

pub fn add_routes(edit router: http.Router<Bearer>) {
  router.query("GET /machines/:id/recall", show_plan)
}

data NamedSlot is Json, Row {
  slot_id: SlotId,
  slot_name: Text,
  machine_id: MachineId,
  machine_name: Text,
}

// What a plan is worked out from, and the rows that name its parts and slots.
data Stock { survey: Survey, parts: Map<PartId, PartRow>, slots: Map<SlotId, NamedSlot> }

// Fails with 404 if there's no such machine.
fn load_stock(edit tx: Tx, id: MachineId) -> Stock {
  machine = machines.find(edit tx, id)
  rows = tx.all<PartRow>("""
    with own as (select slot.id from {access.slots()} where slot.machine_id = {machine.id}),
      installed as (select * from {access.parts()} where slot_id in (select id from own))
    select * from installed
    union select * from {access.parts()} where home_slot_id in (select id from own)
    union select * from {access.parts()} where slot_id in (select home_slot_id from installed)
    """)

  slot_ids = rows.filter_map(row => row.slot_id) + rows.filter_map(row => row.home_slot_id)
  slots = tx.all<NamedSlot>("""
    select slot.id as slot_id, slot.name as slot_name, slot.machine_id, machine.name as machine_name
    from {access.slots()} join {access.machines()} on machine.id = slot.machine_id
    where slot.id = any({slot_ids})
    """)

  Stock {
    survey: Survey {
      machine: machine.id,
      layout: moving.layout_of(rows, moving.load_slots(edit tx, slot_ids)),
      homes: Map.of_pairs(rows.filter_map(row => row.home_slot_id.map(home => (row.id, home)))),
      machines: Map.of(slots, slot => (slot.slot_id, slot.machine_id)),
    },
    parts: Map.of(rows, row => (row.id, copy row)),
    slots: Map.of(slots, slot => (slot.slot_id, copy slot)),
  }
}

fn Stock.part(self, id: PartId) -> Part { Part.of_row(@parts[id]) }

fn Stock.found_in(self, place: Place) -> FoundIn? {
  slot = @slots[try place.slot_id()]
  FoundIn {
    machine_id: slot.machine_id,
    machine_name: slot.machine_name,
    slot_name: slot.slot_name,
  }
}

data PlannedMove {
  part_id: PartId,
  part_name: Text,
  from: Place,
  to: Place,
  from_in: FoundIn?,
  to_in: FoundIn?,
}

PlannedMove is Json { writes_null = true }

data ShownPlan is Json {
  moves: List<PlannedMove>,
  blocked: List<Missing>,
  emptied: List<NamedSlot>,
  borrowed: List<Part>,
}

// Elsewhere the database refuses a NUL as it's saved, but a recall's label may never get that far.
type Label = Name where not it.contains("\0"), "can't hold a NUL"

data PlanQuery is http.Query { shelf: Label }

fn show_plan(_: Curator, edit tx: Tx, id: MachineId, query: PlanQuery) -> ShownPlan {
  stock = load_stock(edit tx, id)
  plan = stock.survey.plan(query.shelf)
  ShownPlan {
    moves: plan.moves.map((part_id, to) => {
      part = stock.part(part_id)
      PlannedMove {
        part_id,
        part_name: part.name,
        from: part.place,
        to,
        from_in: stock.found_in(part.place),
        to_in: stock.found_in(to),
      }
    }),
    blocked: plan.blocked.map(part_id => {
      part = stock.part(part_id)
      Missing { found_in: stock.found_in(part.place), part: format.Flat(part) }
    }),
    emptied: plan.emptied.map(slot_id => copy stock.slots[slot_id]),
    borrowed: plan.borrowed.map(part_id => stock.part(part_id)),
  }
}
