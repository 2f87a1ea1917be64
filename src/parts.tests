import tasks
import server/scenarios
import server/test_db
import ./layout { Place }
import ./museum {
  admin, in_slot, is_refusal, new_machine, new_part, new_person, new_slot, place_of, register,
  with_hall, with_server,
}

with scenarios

test "a part is registered where it is, which needn't be its home" {
  with_server(() => {
    (loom, press) = (new_machine("Loom"), new_machine("Press"))
    (home, away) = (new_slot(loom, "a"), new_slot(press, "a"))
    (original, spare) = (new_part(home, in_slot(away)), new_part(none, :shelf("B2")))

    expect admin().get("/parts/{original}").int_at("home_slot_id") == home
    expect place_of(original) == in_slot(away) and place_of(spare) == :shelf("B2")

    loom_slots = admin().get("/machines/{loom}/slots")
    expect loom_slots.json_at("items.0.part_id") == "null"
    expect loom_slots.int_at("items.0.original_part_id") == original
    expect admin().get("/machines/{press}/slots").int_at("items.0.part_id") == original
  })
}

test "a part that's refused leaves nothing behind" {
  with_server(() => {
    loom = new_machine("Loom")
    (full, empty, belt) = (new_slot(loom, "a"), new_slot(loom, "b"), new_slot(loom, "c", "belt"))
    _ = new_part(full, in_slot(full))

    expect is_refusal(register(empty, in_slot(full)), 409, "slot_taken")
    expect is_refusal(register(full, in_slot(empty)), 409, "home_taken")
    expect is_refusal(register(empty, in_slot(belt)), 422, "wrong_type")
    expect is_refusal(register(belt, in_slot(empty)), 422, "wrong_type")
    expect is_refusal(register(empty, in_slot(99)), 422, "unknown_slot")
    expect is_refusal(register(99, in_slot(empty)), 422, "unknown_slot")
    expect admin().get("/parts").int_at("items.size") == 1
  })
}

test "only a curator registers a part, and has to say whether it has a home" {
  with_server(() => {
    (cora, vic) = (new_person("cora", "curator"), new_person("vic", "volunteer"))
    spare = `{"name":"V","part_type":"valve","home_slot_id":null,"place":{"shelf":"A"}}`
    expect vic.post("/parts", spare).status() == 403
    expect cora.post("/parts", spare.replace(`"home_slot_id":null,`, "")).status() == 400
    expect cora.post("/parts", spare.replace(`"A"`, `""`)).status() == 400
    expect cora.post("/parts", spare).status() == 201
  })
}

fn listed(query: Str) -> List<Int> {
  reply = admin().get("/parts?{query}")
  List.filled_by(reply.int_at("items.size"), at => reply.int_at("items.{at}.id"))
}

test "parts are listed by type, by shelf and by the machine that they're in" {
  with_server(() => {
    loom = new_machine("Loom")
    installed = new_part(none, in_slot(new_slot(loom, "a")))
    (valve, belt) =
      (new_part(new_slot(loom, "b"), :shelf("A")), new_part(none, :shelf("A"), "belt"))

    expect listed("part_type=valve") == [installed, valve]
    expect listed("shelf=A") == [valve, belt]
    expect listed("shelf=A&part_type=belt") == [belt]
    expect listed("machine_id={loom}") == [installed]
  })
}

// It's added loose and then moved, so a failure in between could leave it on the intake shelf.
test "whatever fails while a part is registered, it's in its place or isn't there at all" {
  set_time_limit(5m)
  with_hall(hall => {
    cora = hall.cora.with_header("idempotency-key", "k")
    body = `{"name":"new","part_type":"valve","home_slot_id":null,"place":{"shelf":"B"}}`
    reply = simulate(() => cora.post("/parts", body))
    shelves = test_db.rows("select shelf from part where name = 'new'")
    expect shelves == [[some("B")]] or (shelves.is_empty() and reply.end is not :status(201))

    expect cora.post("/parts", body).status() == 201
    expect test_db.rows("select shelf from part where name = 'new'") == [[some("B")]]
  })
}

test "when two parts are registered at once for one slot or one home, only one is" {
  with_hall(hall => {
    bypass = new_slot(hall.loom, "bypass")
    (home, place, code) = each<(Int?, Place, Text)>(
      (none, in_slot(bypass), "slot_taken"),
      (some(bypass), Place.shelf("B"), "home_taken"),
    )
    replies = simulate(only: [], () => tasks.map_index(2, _ => register(home, place)))
    expect replies.any(reply => reply.status() == 201)
    expect replies.any(reply => is_refusal(reply, 409, code))
    expect listed("").size == 4
  })
}
