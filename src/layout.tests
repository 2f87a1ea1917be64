// Valves 1 and 2 are in slots 1 and 2, and valve 3 is on a shelf. Slot 3 takes a valve, and slot 4
// a belt.
fn workshop() -> Layout {
  Layout {
    parts: Map.of_pairs([
      (PartId(1), Part { part_type: "valve", place: slot(1) }),
      (PartId(2), Part { part_type: "valve", place: slot(2) }),
      (PartId(3), Part { part_type: "valve", place: :shelf("A") }),
    ]),
    slots: Map.of_pairs([
      (SlotId(1), Slot { part_type: "valve", is_on_loan: false }),
      (SlotId(2), Slot { part_type: "valve", is_on_loan: false }),
      (SlotId(3), Slot { part_type: "valve", is_on_loan: false }),
      (SlotId(4), Slot { part_type: "belt", is_on_loan: false }),
    ]),
  }
}

fn slot(id: Int) -> Place { :slot(SlotId(id)) }

fn moves_of(pairs: [(Int, Place)]) -> Moves { Map.of(pairs, ((id, to)) => (PartId(id), copy to)) }

fn obstacle_to(pairs: [(Int, Place)]) -> Obstacle? { workshop().obstacle(moves_of(pairs)) }

test "a part may enter a slot that the same moves empty, in any order" {
  expect obstacle_to([(1, slot(2)), (2, slot(1))]) is none
  expect obstacle_to([(3, slot(1)), (1, slot(2)), (2, :shelf("A"))]) is none
  expect obstacle_to([(2, :shelf("A")), (1, slot(2)), (3, slot(1))]) is none
}

test "a part that's sent to where it is stays there, and still fills its slot" {
  expect obstacle_to([(1, slot(1))]) is none
  expect obstacle_to([(1, slot(1)), (3, slot(1))]) == :slot_taken(SlotId(1))
}

test "each obstacle names what's in the way" {
  expect obstacle_to([(9, slot(3))]) == :unknown_part(PartId(9))
  expect obstacle_to([(1, slot(9))]) == :unknown_slot(SlotId(9))
  expect obstacle_to([(1, slot(4))]) == :wrong_type(SlotId(4))
  expect obstacle_to([(1, slot(3)), (3, slot(2))]) == :slot_taken(SlotId(2))
}

test "a taken slot isn't a flaw, since it may be emptied" {
  expect workshop().flaw(moves_of([(3, slot(2))])) is none
  expect workshop().flaw(moves_of([(3, slot(4))])) == :wrong_type(SlotId(4))
  expect workshop().flaw(moves_of([(1, slot(3)), (2, slot(3))])) == :slot_named_twice(SlotId(3))
}

test "nothing enters or leaves a lent machine's slots" {
  var lent = workshop()
  for id in [1, 3] {
    lent.slots[SlotId(id)] = Slot { part_type: "valve", is_on_loan: true }
  }

  expect lent.obstacle(moves_of([(1, :shelf("A"))])) == :on_loan(SlotId(1))
  expect lent.obstacle(moves_of([(3, slot(3))])) == :on_loan(SlotId(3))
  expect lent.obstacle(moves_of([(1, slot(1)), (2, :shelf("A"))])) is none
  expect lent.flaw(moves_of([(1, slot(3))])) is none
}
