import json
import tasks
import server/scenarios
import ./museum {
  created, in_slot, is_refusal, new_hall, new_person, new_slot, place_of, with_hall, with_server,
}
import ./plain_sql { saved_rows }

with scenarios

test "a proposal is kept as it was sent, and moves nothing" {
  with_server(() => {
    hall = new_hall()
    moves = `[{"part_id":3,"to":{"shelf":"B"}},{"part_id":1,"to":{"slot":2}}]`
    id = created(hall.vic.post("/swaps", `{"note":"It leaks.","moves":` + moves + "}"))

    swap = hall.cora.get("/swaps/{id}")
    expect swap.text_at("status") == "proposed" and swap.text_at("note") == "It leaks."
    expect swap.int_at("proposed_by") == hall.vic.get("/me").int_at("id")
    expect swap.json_at("moves") == moves
    expect place_of(hall.press_valve) == in_slot(hall.press_slot)
  })
}

test "a proposal that could never be approved is refused" {
  with_server(() => {
    hall = new_hall()
    (slot, belt) = (in_slot(hall.loom_slot), in_slot(new_slot(hall.loom, "drive", "belt")))
    cases: List<(List<(Int, Place)>, Text)> = [
      ([(99, slot)], "unknown_part"),
      ([(hall.spare, in_slot(99))], "unknown_slot"),
      ([(hall.spare, belt)], "wrong_type"),
      ([(hall.spare, slot), (hall.press_valve, slot)], "slot_named_twice"),
      ([(hall.spare, slot), (hall.spare, :shelf("B"))], "part_named_twice"),
    ]
    for (moves, code) in cases {
      expect is_refusal(museum.propose(hall.vic, moves), 422, code)
    }

    expect museum.propose(hall.vic, []).status() == 400
    expect hall.cora.get("/swaps").int_at("items.size") == 0
  })
}

test "curators see every swap, and a volunteer only their own" {
  with_server(() => {
    (hall, wes) = (new_hall(), new_person("wes", "volunteer"))
    id = created(museum.propose(hall.vic, [(hall.spare, :shelf("B"))]))

    for person in [hall.vic, hall.cora] {
      expect person.get("/swaps?status=proposed").int_at("items.0.id") == id
      expect person.get("/swaps?status=approved").int_at("items.size") == 0
      expect person.get("/swaps/{id}").int_at("moves.size") == 1
    }

    expect wes.get("/swaps").int_at("items.size") == 0
    expect wes.get("/swaps/{id}").status() == 404
  })
}

test "approval exchanges two parts, and records who moved them from where" {
  with_server(() => {
    hall = new_hall()
    id = hall.propose(hall.exchange())
    expect museum.approve(hall.vic, id).status() == 403

    swap = hall.approve(id)
    expect swap.text_at("status") == "approved"
    expect swap.int_at("closed_by") == hall.cora.get("/me").int_at("id")
    expect swap.int_at("moves.0.from.slot") == hall.loom_slot
    expect place_of(hall.loom_valve) == in_slot(hall.press_slot)
    expect place_of(hall.press_valve) == in_slot(hall.loom_slot)
  })
}

test "a swap with one blocked move changes nothing, and may be approved later" {
  with_server(() => {
    hall = new_hall()
    id = hall.propose([(hall.loom_valve, :shelf("B")), (hall.spare, in_slot(hall.press_slot))])
    before = saved_rows()
    expect is_refusal(hall.approve(id), 409, "slot_taken")
    expect saved_rows() == before

    expect hall.swap([(hall.press_valve, :shelf("C"))]).status() == 200
    expect hall.approve(id).status() == 200
    expect place_of(hall.loom_valve) == :shelf("B")
    expect place_of(hall.spare) == in_slot(hall.press_slot)
  })
}

test "a swap is judged by where the parts are at approval, and not at proposal" {
  with_server(() => {
    hall = new_hall()
    empty = in_slot(new_slot(hall.loom, "bypass"))
    (fill, shelve) =
      (hall.propose([(hall.press_valve, empty)]), hall.propose([(hall.spare, :shelf("B"))]))
    expect hall.swap([(hall.spare, empty)]).status() == 200

    expect is_refusal(hall.approve(fill), 409, "slot_taken")
    expect hall.approve(shelve).json_at("moves.0.from") == json.encode(empty)
  })
}

test "a swap is closed once, by a curator or by whoever proposed it" {
  with_server(() => {
    (hall, wes) = (new_hall(), new_person("wes", "volunteer"))
    (person, action, status) = each(
      (hall.cora, "approve", "approved"),
      (hall.cora, "reject", "rejected"),
      (hall.vic, "withdraw", "withdrawn"),
    )
    id = hall.propose([(hall.spare, :shelf("B"))])
    expect wes.post("/swaps/{id}/withdraw", "").status() == 404
    expect hall.vic.post("/swaps/{id}/reject", "").status() == 403
    expect person.post("/swaps/{id}/{action}", "").text_at("status") == status

    expect is_refusal(hall.approve(id), 409, "swap_closed")
    expect is_refusal(hall.cora.post("/swaps/{id}/reject", ""), 409, "swap_closed")
    expect is_refusal(hall.vic.post("/swaps/{id}/withdraw", ""), 409, "swap_closed")
    expect place_of(hall.spare) == :shelf(if action == "approve" { "B" } else { "A" })
  })
}

test "when two swaps for one slot are approved at once, only one happens" {
  with_hall(hall => {
    empty = in_slot(new_slot(hall.loom, "bypass"))
    parts = [hall.spare, hall.press_valve]
    ids = parts.map(part => hall.propose([(part, empty)]))

    replies = simulate(only: [], () => tasks.map_index(2, at => hall.approve(ids[at])))
    winner = if replies[0].status() == 200 { 0 } else { 1 }
    expect replies[winner].status() == 200 and place_of(parts[winner]) == empty
    expect is_refusal(replies[1 - winner], 409, "slot_taken")
  })
}

test "when two swaps of one part are approved at once, the later takes it from the earlier" {
  with_hall(hall => {
    shelves: [Text] = ["B", "C"]
    ids = shelves.map(shelf => hall.propose([(hall.spare, :shelf(shelf))]))

    replies = simulate(only: [], () => tasks.map_index(2, at => hall.approve(ids[at])))
    origins = replies.map(reply => reply.text_at("moves.0.from.shelf"))
    if place_of(hall.spare) == :shelf("C") {
      expect origins == ["A", "B"]
    } else {
      expect origins == ["C", "A"] and place_of(hall.spare) == :shelf("B")
    }
  })
}

test "when a swap is approved twice at once, it happens once" {
  with_hall(hall => {
    id = hall.propose(hall.exchange())
    replies = simulate(only: [], () => tasks.map_index(2, _ => hall.approve(id)))
    expect replies.any(reply => reply.status() == 200)
    expect replies.any(reply => is_refusal(reply, 409, "swap_closed"))
    expect hall.cora.get("/swaps/{id}").int_at("moves.0.from.slot") == hall.loom_slot
  })
}

test "when a swap is approved and withdrawn at once, only one of those happens" {
  with_hall(hall => {
    id = hall.propose([(hall.spare, :shelf("B"))])
    (approval, withdrawal) = simulate(
      only: [],
      () => tasks.all(() => hall.approve(id), () => hall.vic.post("/swaps/{id}/withdraw", "")),
    )

    is_approved = approval.status() == 200
    expect is_approved or withdrawal.status() == 200
    expect is_refusal(if is_approved { withdrawal } else { approval }, 409, "swap_closed")
    expect place_of(hall.spare) == :shelf(if is_approved { "B" } else { "A" })
  })
}

test "a repeat is judged afresh if the write was refused, and gets the first reply if it was made" {
  with_hall(hall => {
    id = hall.propose([(hall.spare, in_slot(hall.loom_slot))])
    cora = hall.cora.with_header("idempotency-key", "g1")
    expect is_refusal(museum.approve(cora, id), 409, "slot_taken")

    expect hall.swap([(hall.loom_valve, :shelf("Bench"))]).status() == 200
    made = museum.approve(cora, id)
    expect made.status() == 200 and place_of(hall.spare) == in_slot(hall.loom_slot)

    expect hall.swap([(hall.spare, :shelf("Store"))]).status() == 200
    again = museum.approve(cora, id)
    expect again.status() == 200 and again.body == made.body
    expect place_of(hall.spare) == :shelf("Store")
  })
}

test "whatever fails during an approval, the swap is whole or untouched, and a retry finishes it" {
  set_time_limit(5m)
  with_hall(hall => {
    id = hall.propose(hall.exchange())
    cora = hall.cora.with_header("idempotency-key", "k")
    (loom, press) = (in_slot(hall.loom_slot), in_slot(hall.press_slot))
    expect (place_of(hall.loom_valve), place_of(hall.press_valve)) == (loom, press)
    before = saved_rows()
    reply = simulate(() => museum.approve(cora, id))

    is_approved = hall.cora.get("/swaps/{id}").text_at("status") == "approved"
    if reply.end is :status(200) { expect is_approved }
    expect is_approved or saved_rows() == before
    places = (place_of(hall.loom_valve), place_of(hall.press_valve))
    expect places == if is_approved { (press, loom) } else { (loom, press) }

    retry = museum.approve(cora, id)
    expect retry.status() == 200 and retry.int_at("moves.0.from.slot") == hall.loom_slot
    expect (place_of(hall.loom_valve), place_of(hall.press_valve)) == (press, loom)
  })
}
