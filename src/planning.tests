import ./layout { Part, Place, Slot }
import ./plain_plan { Collection }

// Slots 11 to 19 are in machine 1, which is being recalled, 21 to 29 in machine 2, and so on. One
// that ends in 9 takes a belt, and the others a valve. Machine 4 is lent.
fn type_of(slot: Int) -> Text {
  if slot % 10 == 9 { "belt" } else { "valve" }
}

fn place(slot: Int?) -> Place { slot.map(id => Place.slot(SlotId(id))) else :shelf("Store") }

fn survey_of(collection: Collection, machine: Int) -> Survey {
  // In reverse, since the plan mustn't depend on the order in which rows are loaded.
  (parts, slots) = (collection.parts.reversed(), collection.slots.reversed())
  Survey {
    machine: MachineId(machine),
    layout: Layout {
      parts: Map.of(
        parts,
        part => (PartId(part.id), Part { part_type: part.kind, place: place(part.slot) }),
      ),
      slots: Map.of(
        slots,
        slot => (
          SlotId(slot.id),
          Slot { part_type: slot.takes, is_on_loan: collection.is_lent(slot.id) },
        ),
      ),
    },
    homes: Map.of_pairs(
      parts.filter_map(part => part.home.map(home => (PartId(part.id), SlotId(home))))
    ),
    machines: Map.of(slots, slot => (SlotId(slot.id), MachineId(slot.machine))),
  }
}

// Each part is its id, its home and its slot.
fn plan_for(parts: [(Int, Int?, Int?)]) -> Plan {
  collection = Collection {
    slots: List.filled_by(50, id => plain_plan.Slot { id, machine: id / 10, takes: type_of(id) }),
    parts: parts.map(((id, home, slot)) => plain_plan.Part {
      id,
      kind: type_of(home else slot else 0),
      home,
      slot,
    }),
    lent: [4],
  }

  survey_of(collection, 1).plan("Store")
}

// Each part that moves, in order, and its new slot.
fn Plan.steps(self) -> List<(Int, Int?)> { @moves.map((id, to) => (id.value, to.slot_id()?.value)) }

test "a whole machine is left alone, even if its originals have changed places" {
  plan = plan_for([(1, 11, 12), (2, 12, 11), (3, 21, 13), (4, none, 14)])
  expect plan.moves.is_empty() and plan.blocked.is_empty() and plan.emptied.is_empty()
  expect plan.borrowed == [PartId(3)]
}

test "displaced originals go home in a chain, which leaves the others where they are" {
  plan = plan_for([(4, 11, none), (3, 12, 11), (2, 13, 12), (1, none, 13), (5, 14, 15)])
  expect plan.steps() == [(1, none), (2, 13), (3, 12), (4, 11)]
  expect plan.moves[PartId(1)] == :shelf("Store") and plan.emptied.is_empty()
}

test "a blocked original displaces nothing" {
  plan = plan_for([(1, 11, 41), (2, 21, 11), (3, 12, 22)])
  expect plan.steps() == [(3, 12)]
  expect plan.blocked == [PartId(1)] and plan.borrowed == [PartId(2)]
  expect plan.emptied == [SlotId(22)]
}

test "a displaced part goes home only if that's empty or is being vacated" {
  expect plan_for([(1, 11, 21), (2, 31, 11)]).steps() == [(1, 11), (2, 31)]
  expect plan_for([(1, 11, 21), (2, 21, 11)]).steps() == [(1, 11), (2, 21)]
  expect plan_for([(1, 11, 21), (2, 31, 11), (3, none, 31)]).steps() == [(1, 11), (2, 21)]
}

test "a part that's going home has the first call on a slot, whatever its id" {
  plan = plan_for([(1, none, 11), (2, 11, 21), (3, 12, none), (4, 21, 12)])
  expect plan.steps() == [(1, none), (2, 11), (3, 12), (4, 21)]
}

test "the rest take the lowest vacated slots that they fit, in order of id" {
  originals: List<(Int, Int?, Int?)> = [(5, 11, 31), (6, 19, 29), (7, 13, 22), (8, 14, none)]
  plan = plan_for(originals + [(3, none, 11), (1, none, 14), (2, none, 13)])
  expect plan.steps()[..3] == [(1, 22), (2, 31), (3, none)]
  expect plan.emptied == [SlotId(29)]
}

test "plans agree with a plain model of the rules" (seed: u32) {
  collection = plain_plan.random_collection(seed)
  for machine in 1..=plain_plan.machine_count {
    survey = survey_of(collection, machine)
    claim survey.is_sound()  // So the claims that assume this cover real collections.
    plan = survey.plan("Store")
    expect collection.plan(machine) == plain_plan.Plan {
      moves: plan.steps(),
      blocked: plan.blocked.map(id => id.value),
      emptied: plan.emptied.map(id => id.value),
      borrowed: plan.borrowed.map(id => id.value),
    }
  }
}
