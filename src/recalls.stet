// A curator asks what it would take to bring a machine's originals back, and files that as a swap.
// Its approval is that of any swap, followed by `check_outcome` below.
import error
import json { Json }
import sql { Row }
import server/db { Tx }
import server/http { Created }
import server/verbs { Verbs }
import ./access { Bearer, Curator, MachineId, PartId, PartRow }
import ./fields { Name, Note }
import ./layout { Moves, Place }
import ./machines
import ./moving
import ./originals { Missing }
import ./parts { Part }
import ./planning { Plan, Survey }
import ./slot_names { FoundIn, NamedSlot, SlotNames }
import ./swaps { MoveList, NewMove, Proposal, Swap }

pub fn add_routes(edit router: http.Router<Bearer>) {
  // A plan is worked out whole, however large the machine is.
  router.with(http.Options { cpu: 2s }, group => {
    group.query("GET /machines/:id/recall", show_plan)
    group.change("POST /machines/:id/recall", file_recall)
  })
}

// ## Planning

// What a plan is worked out from, and the rows that name its parts and slots.
data Stock { survey: Survey, parts: Map<PartId, PartRow>, names: SlotNames }

// Fails with 404 if there's no such machine.
fn load_stock(edit tx: Tx, id: MachineId) -> Stock {
  machine = machines.find(edit tx, id)
  rows = tx.all<PartRow>("""
    with own as (select slot.id from {access.slots()} where slot.machine_id = {machine.id}),
      installed as (select * from {access.parts()} where slot_id in (select id from own))
    select * from installed
    union select * from {access.parts()} where home_slot_id in (select id from own)
    union select * from {access.parts()} where slot_id in (select home_slot_id from installed)
    """)

  slot_ids = rows.filter_map(row => row.slot_id) + rows.filter_map(row => row.home_slot_id)
  names = slot_names.load(edit tx, slot_ids)

  Stock {
    survey: Survey {
      machine: machine.id,
      layout: moving.layout_of(rows, moving.load_slots(edit tx, slot_ids)),
      homes: Map.of_pairs(rows.filter_map(row => row.home_slot_id.map(home => (row.id, home)))),
      machines: Map.of_pairs(names.by_id.map((slot_id, slot) => (slot_id, slot.machine_id))),
    },
    parts: Map.of(rows, row => (row.id, copy row)),
    names,
  }
}

fn Stock.part(self, id: PartId) -> Part { Part.of_row(@parts[id]) }

data PlannedMove {
  part_id: PartId,
  part_name: Text,
  from: Place,
  to: Place,
  from_in: FoundIn?,
  to_in: FoundIn?,
}

PlannedMove is Json { writes_null = true }

data ShownPlan is Json {
  moves: List<PlannedMove>,
  blocked: List<Missing>,
  emptied: List<NamedSlot>,
  borrowed: List<Part>,
}

data PlanQuery is http.Query { shelf: Name }

fn show_plan(_: Curator, edit tx: Tx, id: MachineId, query: PlanQuery) -> ShownPlan {
  stock = load_stock(edit tx, id)
  plan = stock.survey.plan(query.shelf)
  ShownPlan {
    moves: plan.moves.map((part_id, to) => {
      part = stock.part(part_id)
      PlannedMove {
        part_id,
        part_name: part.name,
        from: part.place,
        to,
        from_in: stock.names.found_in(part.place),
        to_in: stock.names.found_in(to),
      }
    }),
    blocked: plan.blocked.map(part_id => {
      part = stock.parts[part_id]
      Missing(part, part.slot_id.map(slot_id => copy stock.names.by_id[slot_id]))
    }),
    emptied: plan.emptied.map(slot_id => copy stock.names.by_id[slot_id]),
    borrowed: plan.borrowed.map(part_id => stock.part(part_id)),
  }
}

// ## Filing

data NewRecall is Json { shelf: Name, note: Note = "" }

fn file_recall(curator: Curator, edit tx: Tx, id: MachineId, new: NewRecall) -> Created<Swap> {
  // It files just the moves of a fresh plan for this machine and shelf, as this machine's recall.
  claim before swaps.file(_, _, filed, recalled) {
    recalled == id
      and last load_stock(_, loaded) returned stock
      and loaded == id
      and last Survey.plan(survey, shelf) returned planned
      and identical(survey, stock.survey)
      and shelf == new.shelf
      and planned.blocked.is_empty()
      and filed.moves.map(move => (move.part_id, move.to))
        == planned.moves.map((part, to) => (part, to))
  }

  plan = load_stock(edit tx, id).survey.plan(new.shelf)
  proposal = Proposal { note: new.note, moves: moves_to_file(plan) }
  Created(swaps.file(curator.as_member(), edit tx, proposal, recall_of: id))
}

// Fails with the first refusal that applies. Callers rely on their order.
fn moves_to_file(plan: Plan) -> MoveList {
  claim succeeds == (plan.blocked.is_empty() and 1 <= plan.moves.size <= 500)

  if plan.moves.is_empty() and plan.blocked.is_empty() {
    fail error.conflict("the machine has all of its original parts", code: "nothing_missing")
  }

  if plan.blocked.first() is some(id) {
    fail error.conflict("part {id.value} is in a lent machine", code: "on_loan")
  }

  MoveList.of(plan.moves.map((part_id, to) => NewMove { part_id, to })) else fail error.conflict(
    "{plan.moves.size} moves are too many for a swap",
    code: "too_many_moves",
  )
}

// ## Approving

// A recall's moves may be days old, so it's judged by what they leave behind. This has to be called
// once they're saved, in the same transaction. It fails with the first of these, and passes any
// swap that isn't a recall:
// - `parts_missing`, if the machine still lacks an original.
// - `home_changed`, if the moves have sent it a part that's no longer one of its originals.
pub fn check_outcome(edit tx: Tx, recall_of: MachineId?, made: Moves) {
  // A recall only passes if it has passed both checks.
  claim if succeeds and recall_of is not none {
    originals.check_none_missing returned _ and check_fetched_only_originals returned _
  }

  // They come in that order, and are of the recall's own machine and moves.
  claim before originals.check_none_missing(_, machine) { recall_of == machine }
  claim before check_fetched_only_originals(_, machine, moved) {
    originals.check_none_missing returned _ and recall_of == machine and moved == made.keys()
  }

  machine = recall_of else return
  originals.check_none_missing(edit tx, machine)
  check_fetched_only_originals(edit tx, machine, made.keys())
}

// Fails if any part that was moved is now in the machine, and isn't one of its originals.
fn check_fetched_only_originals(edit tx: Tx, machine: MachineId, moved: [PartId]) {
  stranger = tx.one<PartId>("""
    select part.id from {access.parts()}
    join {access.slots()} on slot.id = part.slot_id
    left join (select * from {access.slots()}) home on home.id = part.home_slot_id
    where part.id = any({moved}) and slot.machine_id = {machine}
      and home.machine_id is distinct from {machine}
    order by part.id limit 1
    """)
  if stranger is some(id) {
    fail error.conflict(
      "part {id.value} is no longer one of the machine's originals",
      code: "home_changed",
    )
  }
}
