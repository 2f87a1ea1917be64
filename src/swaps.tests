import server/scenarios
import ./museum {
  created, in_slot, is_refusal, new_hall, new_person, new_slot, place_of, with_server,
}

with scenarios

test "a proposal is kept as it was sent, and moves nothing" {
  with_server(() => {
    hall = new_hall()
    moves = `[{"part_id":3,"to":{"shelf":"B"}},{"part_id":1,"to":{"slot":2}}]`
    id = created(hall.vic.post("/swaps", `{"note":"It leaks.","moves":` + moves + "}"))

    swap = hall.cora.get("/swaps/{id}")
    expect swap.text_at("status") == "proposed" and swap.text_at("note") == "It leaks."
    expect swap.int_at("proposed_by") == hall.vic.get("/me").int_at("id")
    expect swap.json_at("moves") == moves
    expect place_of(hall.press_valve) == in_slot(hall.press_slot)
  })
}

test "a proposal that could never be approved is refused" {
  with_server(() => {
    hall = new_hall()
    (slot, belt) = (in_slot(hall.loom_slot), in_slot(new_slot(hall.loom, "drive", "belt")))
    cases: List<(List<(Int, Place)>, Text)> = [
      ([(99, slot)], "unknown_part"),
      ([(hall.spare, in_slot(99))], "unknown_slot"),
      ([(hall.spare, belt)], "wrong_type"),
      ([(hall.spare, slot), (hall.press_valve, slot)], "slot_named_twice"),
      ([(hall.spare, slot), (hall.spare, :shelf("B"))], "part_named_twice"),
    ]
    for (moves, code) in cases {
      expect is_refusal(museum.propose(hall.vic, moves), 422, code)
    }

    expect museum.propose(hall.vic, []).status() == 400
    expect hall.cora.get("/swaps").int_at("items.size") == 0
  })
}

test "curators see every swap, and a volunteer only their own" {
  with_server(() => {
    (hall, wes) = (new_hall(), new_person("wes", "volunteer"))
    id = created(museum.propose(hall.vic, [(hall.spare, :shelf("B"))]))

    for person in [hall.vic, hall.cora] {
      expect person.get("/swaps?status=proposed").int_at("items.0.id") == id
      expect person.get("/swaps?status=approved").int_at("items.size") == 0
      expect person.get("/swaps/{id}").int_at("moves.size") == 1
    }

    expect wes.get("/swaps").int_at("items.size") == 0
    expect wes.get("/swaps/{id}").status() == 404
  })
}
