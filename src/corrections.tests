import tasks
import server/scenarios { Reply, TestClient, kill, start }
import server/test_db
import ./museum {
  admin, correct, created, in_slot, is_refusal, lend, new_machine, new_part, new_person, new_slot,
  place_of, register, with_hall, with_server,
}
import ./plain_sql

with scenarios

fn missing(machine: Int) -> Reply { admin().get("/machines/{machine}/missing") }

fn corrections_saved() -> Int { test_db.rows("select id from correction").size }

test "a wrong home is corrected, and the machines then go by the true one" {
  with_server(() => {
    (cora, vic) = (new_person("cora", "curator"), new_person("vic", "volunteer"))
    (loom, press) = (new_machine("Loom"), new_machine("Press"))
    (l1, l2, l3) = (new_slot(loom, "L1"), new_slot(loom, "L2"), new_slot(loom, "L3", "belt"))
    p1 = new_slot(press, "P1")
    (a, s) = (new_part(p1, in_slot(l1)), new_part(none, in_slot(l2)))

    // The loom's valve was registered as the press's.
    expect missing(press).int_at("items.0.id") == a
    expect is_refusal(lend(cora, press), 409, "parts_missing")
    first = correct(cora, a, l1, "Typed the wrong slot")
    expect first.status() == 201 and first.int_at("part_id") == a
    expect first.int_at("old_home_slot_id") == p1 and first.int_at("new_home_slot_id") == l1
    expect first.text_at("reason") == "Typed the wrong slot"
    expect first.int_at("corrected_by") == cora.get("/me").int_at("id")
    expect first.text_at("corrected_at").starts_with("2027-03-01T09:")
    expect place_of(a) == in_slot(l1) and vic.get("/parts/{a}").int_at("home_slot_id") == l1
    expect cora.get("/machines/{loom}/slots").int_at("items.0.original_part_id") == a
    expect cora.get("/machines/{press}/slots").json_at("items.0.original_part_id") == "null"
    expect missing(loom).int_at("items.size") == 0 and missing(press).int_at("items.size") == 0
    b = new_part(p1, in_slot(p1))

    // A refusal changes nothing.
    expect is_refusal(correct(cora, a, l3), 422, "wrong_type")
    expect is_refusal(correct(cora, a, 99), 422, "unknown_slot")
    expect is_refusal(correct(cora, a, l1), 409, "same_home")
    expect is_refusal(correct(cora, a, p1), 409, "home_taken")
    expect is_refusal(correct(cora, s, none), 409, "same_home")
    expect correct(cora, a, l2, "   ").status() == 400
    expect cora.post("/parts/{a}/corrections", `{"reason":"A slip"}`).status() == 400
    expect correct(vic, a, l2).status() == 403
    expect vic.get("/parts/{a}/corrections").status() == 403
    expect cora.get("/parts/{a}/corrections").json_at("items") == "[{first.body}]"
    expect cora.get("/parts/{s}/corrections").json_at("items") == "[]"
    expect cora.get("/parts/99/corrections").status() == 404

    // A lent machine neither loses an original nor gains one.
    loan = created(lend(cora, press))
    expect is_refusal(correct(cora, b, none), 409, "on_loan")
    expect is_refusal(correct(cora, b, l2), 409, "on_loan")
    expect is_refusal(correct(cora, s, p1), 409, "on_loan")
    expect cora.post("/loans/{loan}/return", "").status() == 200

    // An original becomes a spare, and a spare takes its home.
    expect correct(cora, b, none).status() == 201 and correct(cora, s, p1).status() == 201
    expect place_of(b) == in_slot(p1) and place_of(s) == in_slot(l2)
    lacks = missing(press)
    expect lacks.int_at("items.size") == 1 and lacks.int_at("items.0.id") == s
    expect lacks.int_at("items.0.found_in.machine_id") == loom
    expect lacks.text_at("items.0.found_in.slot_name") == "L2"
    expect is_refusal(lend(cora, press), 409, "parts_missing")

    // It doesn't matter that the part sits in a lent machine.
    expect lend(cora, loom).status() == 201
    expect is_refusal(correct(cora, s, l2), 409, "on_loan")
    expect correct(cora, s, none).status() == 201
    expect place_of(s) == in_slot(l2) and missing(press).int_at("items.size") == 0

    // A repeat is recorded once, and the record outlasts a restart.
    keyed = cora.with_header("idempotency-key", "k")
    (once, again) = (correct(keyed, b, p1), correct(keyed, b, p1))
    expect once.status() == 201 and again.status() == 201 and once.body == again.body
    kill()
    start([])

    path = "/parts/{b}/corrections"
    all = cora.get(path)
    expect all.int_at("items.size") == 2 and all.json_at("items.1") == once.body
    expect all.int_at("items.0.old_home_slot_id") == p1
    expect all.json_at("items.0.new_home_slot_id") == "null"
    expect all.json_at("items.1.old_home_slot_id") == "null"
    expect all.int_at("items.1.new_home_slot_id") == p1

    page = cora.get("{path}?limit=1")
    expect page.json_at("items") == "[{all.json_at("items.0")}]"
    rest = cora.get("{path}?limit=1&after={page.text_at("next")}")
    expect rest.json_at("items") == "[{once.body}]" and not rest.contains(`"next"`)
  })
}

test "a correction gets the first refusal that applies" {
  with_hall(hall => {
    drive = new_slot(hall.loom, "drive", "belt")
    _ = new_part(drive, in_slot(drive), "belt")
    _ = created(hall.lend(hall.loom))

    expect correct(hall.cora, 99, 99, "").status() == 400
    expect hall.cora.post("/parts/99/corrections", `{"reason":"A slip"}`).status() == 400
    expect correct(hall.cora, 99, 99).status() == 404
    expect is_refusal(correct(hall.cora, hall.loom_valve, 99), 422, "unknown_slot")
    expect is_refusal(correct(hall.cora, hall.loom_valve, drive), 422, "wrong_type")
    expect is_refusal(correct(hall.cora, hall.loom_valve, hall.loom_slot), 409, "same_home")
    expect is_refusal(correct(hall.cora, hall.loom_valve, hall.press_slot), 409, "on_loan")
    expect corrections_saved() == 0
  })
}

test "a reason can't be left out, blank, too long or hold a NUL" {
  with_hall(hall => {
    path = "/parts/{hall.loom_valve}/corrections"
    expect hall.cora.post(path, `{"home_slot_id":null}`).status() == 400
    for reason in ["", " \t\n", "\u{a0}\u{3000}", "a".repeat(2_001), "a\0b"] {
      expect correct(hall.cora, hall.loom_valve, none, reason).status() == 400
    }

    longest = "🔧".repeat(2_000)
    expect correct(hall.cora, hall.loom_valve, none, longest).text_at("reason") == longest
  })
}

test "a correction changes no swap or loan, and an open proposal can still be approved" {
  with_hall(hall => {
    loan = created(hall.lend(hall.loom))
    expect hall.cora.post("/loans/{loan}/return", "").status() == 200
    (done, open) = (hall.propose(hall.exchange()), hall.propose([(hall.loom_valve, :shelf("B"))]))
    expect hall.approve(done).status() == 200

    paths = ["/loans", "/swaps/{done}", "/swaps/{open}"]
    before = paths.map(path => hall.cora.get(path).body)
    _ = created(correct(hall.cora, hall.loom_valve, new_slot(hall.press, "bypass")))
    expect paths.map(path => hall.cora.get(path).body) == before
    expect hall.approve(open).status() == 200
  })
}

test "when a loan races a correction that gives the machine a loose original, only one happens" {
  with_hall(hall => {
    lathe = new_machine("Lathe")
    slot = new_slot(lathe, "inlet")
    (loan, correction) = simulate(
      only: [],
      () => tasks.all(() => hall.lend(lathe), () => correct(hall.cora, hall.spare, slot)),
    )

    if loan.status() == 201 {
      expect is_refusal(correction, 409, "on_loan") and corrections_saved() == 0
    } else {
      expect is_refusal(loan, 409, "parts_missing") and correction.status() == 201
    }
  })
}

// The loom can be lent either way, so if both succeed, the correction has to have come first.
test "when a loan races a correction that takes an original, the lent machine doesn't lose it" {
  with_hall(hall => {
    path = "/machines/{hall.loom}/slots"
    (as_lent, correction) = simulate(
      only: [],
      () => tasks.all(
        () => {
          _ = created(hall.lend(hall.loom))
          hall.cora.get(path).body
        },
        () => correct(hall.cora, hall.loom_valve, none),
      ),
    )

    expect correction.status() == 201 or is_refusal(correction, 409, "on_loan")
    expect hall.cora.get(path).body == as_lent
  })
}

test "when a correction races another, or a registration, for one home, only one gets it" {
  with_hall(hall => {
    (bypass, rival) = (new_slot(hall.loom, "bypass"), each("correction", "registration"))
    (first, second) = simulate(
      only: [],
      () => tasks.all(
        () => correct(hall.cora, hall.spare, bypass),
        () => if rival == "correction" {
          correct(hall.cora, hall.press_valve, bypass)
        } else {
          register(bypass, :shelf("B"))
        },
      ),
    )

    expect first.status() == 201 or second.status() == 201
    expect is_refusal(first, 409, "home_taken") or is_refusal(second, 409, "home_taken")
  })
}

// In a small table Postgres reads every row, and so notices more conflicts than it will in use.
const large_collection: Sql = """
  insert into machine (name) values ('Organ');
  insert into slot (machine_id, name, part_type) select 1, n, 'valve' from generate_series(1, 3000) n;
  insert into part (name, part_type, home_slot_id, slot_id) select name, 'valve', id, id from slot;
  analyze machine, slot, part
  """

test "a correction gets home_taken if a part is registered there after it was judged" {
  museum.with_rows([large_collection], () => {
    slot = new_slot(new_machine("Lathe"), "inlet")

    // With this lock, a correction is judged, and then waits to be saved.
    correction = plain_sql.overtaken(
      "lock table correction in share mode",
      () => correct(admin(), 1, slot),
      () => expect register(slot, :shelf("B")).status() == 201,
    )

    expect is_refusal(correction, 409, "home_taken")
    expect corrections_saved() == 0
  })
}

test "when a part is corrected twice at once, the later correction starts where the first ended" {
  with_hall(hall => {
    homes = [new_slot(hall.loom, "bypass"), new_slot(hall.press, "bypass")]
    replies = simulate(
      only: [],
      () => tasks.map_index(2, at => correct(hall.cora, hall.loom_valve, homes[at])),
    )
    expect replies.all(reply => reply.status() == 201)

    list = hall.cora.get("/parts/{hall.loom_valve}/corrections")
    home = hall.cora.get("/parts/{hall.loom_valve}").int_at("home_slot_id")
    expect list.int_at("items.size") == 2
    expect list.int_at("items.0.old_home_slot_id") == hall.loom_slot
    expect list.int_at("items.1.old_home_slot_id") == list.int_at("items.0.new_home_slot_id")
    expect list.int_at("items.1.new_home_slot_id") == home
  })
}

test "whatever fails, a home changes along with its record, and a retry records it once" {
  set_time_limit(5m)
  with_hall(hall => {
    cora = hall.cora.with_header("idempotency-key", "k")
    reply = simulate(() => correct(cora, hall.loom_valve, none))

    // One statement reads both, since the request may still be at work.
    state =
      test_db.rows("select home_slot_id, (select count(*) from correction) from part where id = 2")
    if state != [[none, some("1")]] {
      expect state == [[some("1"), some("0")]] and reply.end is not :status(201)
    }

    id = created(correct(cora, hall.loom_valve, none))
    expect test_db.rows("select id from correction") == [[some("{id}")]]
    expect cora.get("/parts/{hall.loom_valve}").json_at("home_slot_id") == "null"
  })
}
