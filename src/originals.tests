import server/scenarios
import ./museum { in_slot, new_hall, new_part, new_slot, with_server }

with scenarios

test "a curator is told which originals are missing, and where each one is" {
  with_server(() => {
    hall = new_hall()
    path = "/machines/{hall.loom}/missing"
    expect hall.cora.get(path).int_at("items.size") == 0

    belt = new_part(new_slot(hall.loom, "drive", "belt"), :shelf("B2"), "belt")
    expect hall.swap(hall.exchange()).status() == 200

    missing = hall.cora.get(path)
    expect missing.int_at("items.size") == 2
    expect missing.int_at("items.0.id") == hall.loom_valve
    expect missing.int_at("items.0.place.slot") == hall.press_slot
    expect missing.int_at("items.0.found_in.machine_id") == hall.press
    expect missing.text_at("items.0.found_in.machine_name") == "Press"
    expect missing.text_at("items.0.found_in.slot_name") == "outlet"
    expect missing.int_at("items.1.id") == belt and missing.text_at("items.1.place.shelf") == "B2"
    expect missing.json_at("items.1.found_in") == "null"

    next = hall.cora.get("{path}?limit=1").text_at("next")
    expect hall.cora.get("{path}?after={next}").int_at("items.0.id") == belt

    expect hall.vic.get(path).status() == 403
    expect hall.cora.get("/machines/99/missing").status() == 404
  })
}

test "an original in another of its machine's slots isn't missing" {
  with_server(() => {
    hall = new_hall()
    expect hall.swap([(hall.loom_valve, in_slot(new_slot(hall.loom, "bypass")))]).status() == 200
    expect hall.cora.get("/machines/{hall.loom}/missing").int_at("items.size") == 0
  })
}
