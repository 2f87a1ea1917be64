import server/access_test { Customer }
import server/request_search
import server/scenarios { anonymous }
import server/test_db
import server/two_worlds
import ./museum {
  admin, created, in_slot, new_machine, new_part, new_person, new_slot, with_server,
}

with scenarios

fn set_up_volunteer(name: Str) -> Customer {
  (volunteer, curator) = (new_person(name, "volunteer"), new_person("the curator", "curator"))
  (machine, lent) = (new_machine("machine of {name}"), new_machine("lent for {name}"))

  // To try a request that names a slot, the test makes a new one by sending this again. It only
  // varies a text that has `name` in it, and a slot's name can't be used twice in one machine.
  slot = new_slot(machine, "inlet of {name}")
  part = new_part(slot, :shelf("A"))
  for home in [none, some(slot)] {
    _ = created(museum.correct(curator, part, home, "a slip about {name}"))
  }

  expect curator.get("/machines/{machine}/recall?shelf=B").status() == 200
  recall = "\{\"shelf\":\"B\",\"note\":\"a recall for {name}\"}"

  // A recall brings the part home and a swap takes it out again, which gives it a history.
  home_and_back = [
    curator.post("/machines/{machine}/recall", recall),
    museum.propose(volunteer, [(part, :shelf("A"))]),
  ]
  for swap in home_and_back {
    expect museum.approve(curator, created(swap)).status() == 200
  }

  history = "/parts/{part}/history"
  _ = volunteer.get("{history}?after={volunteer.get("{history}?limit=1").text_at("next")}")

  _ = created(curator.post("/machines/{machine}/recall", recall))
  _ = created(museum.lend(curator, lent, "The Old Mill"))

  for _ in 0..2 {
    moves = "[\{\"part_id\":{part},\"to\":\{\"slot\":{slot}}}]"
    _ = created(volunteer.post("/swaps", "\{\"note\":\"from {name}\",\"moves\":{moves}}"))
  }

  _ = volunteer.get("/swaps?after={volunteer.get("/swaps?limit=1").text_at("next")}")

  Customer {
    people: [volunteer],
    staff: [admin(), curator],
    staff_only: [
      "/accounts/*",
      "/loans/*",
      "POST /machines/*",
      "GET /machines/:id/missing",
      "/machines/:id/recall",
      "POST /parts",
      "/parts/:id/corrections",
      "POST /swaps/:id/approve",
      "POST /swaps/:id/reject",
    ],
    never_changes: [
      ([volunteer, curator], "select id, name, role, token_hash::text from account"),
      ([volunteer], "select * from part"),
      ([volunteer], "select * from correction"),
      ([volunteer], "select * from loan"),
      ([volunteer], "select * from swap where status = 'approved'"),
      ([volunteer], "select * from swap where recall_of is not null"),
    ],
    never_sees: [
      ([volunteer], "select name from account where role = 'curator'"),
      ([volunteer], "select borrower from loan"),
      ([volunteer], "select reason from correction"),
      ([volunteer], "select note from swap where recall_of is not null"),
    ],
  }
}

// This finds each route by itself, including any that's added later.
test "no route lets a volunteer move a part, correct a home, lend a machine or reach another's swap" {
  set_time_limit(5m)
  access_test.run(
    with_server,
    set_up_volunteer,
    [
      :shared("GET /machines"),
      :shared("GET /machines/:id"),
      :shared("GET /machines/:id/slots"),
      :shared("GET /parts"),
      :shared("GET /parts/:id"),
      :shared("GET /parts/:id/history"),
      // The collection is the same for everyone, so anyone may name any part or slot.
      :shared_input("POST /swaps", "part_id"),
      :shared_input("POST /swaps", "slot"),
    ],
    read_rows: test_db.rows,
  )
}

// Each takes some seconds. For a longer search, use request_search.Seed, which has 128.
type FewSeeds = u8 where it < 16

// The database's rules answer with a 500, so this finds a route that lacks a refusal of its own.
test "no requests break one of the database's rules, or get a 500" (seed: FewSeeds) {
  set_time_limit(5m)
  request_search.run(with_server, seed, set_up_everyone)
}

// The search only sends requests as `people`.
fn set_up_everyone(name: Str) -> Customer {
  customer = set_up_volunteer(name)
  Customer { people: customer.staff + customer.people }
}

test "a volunteer can't tell who has borrowed a machine" {
  set_time_limit(5m)
  two_worlds.run(with_server, worlds => {
    hall = museum.new_hall()
    _ = worlds.secretly_either(
      owner: hall.cora,
      outsiders: [hall.vic, anonymous()],
      () => hall.lend(hall.loom, "The Old Mill"),
      () => hall.lend(hall.loom, "A private collector"),
    )

    _ = museum.lend(hall.vic, hall.loom, "The Old Mill")
    _ = museum.approve(hall.vic, hall.propose([(hall.loom_valve, :shelf("B"))]))
    _ = museum.correct(hall.vic, hall.loom_valve, none)
    _ = museum.recall(hall.vic, hall.loom)
  })
}

// Swaps are numbered in order, so a volunteer can tell that there is one.
test "a volunteer can't tell what another has proposed" {
  set_time_limit(5m)
  two_worlds.run(with_server, worlds => {
    (hall, wes) = (museum.new_hall(), new_person("wes", "volunteer"))
    shelve = `{"note":"It leaks.","moves":[{"part_id":1,"to":{"shelf":"B"}}]}`
    id = created(
      worlds.secretly_either(
        owner: hall.vic,
        outsiders: [wes, anonymous()],
        () => hall.vic.post("/swaps", shelve),
        () => museum.propose(hall.vic, hall.exchange()),
      )
    )

    _ = wes.post("/swaps", shelve)
    _ = wes.post("/swaps/{id}/withdraw", "")
    _ = museum.correct(wes, hall.loom_valve, none)
  })
}

test "a volunteer can't tell who else had a part moved, or why" {
  set_time_limit(5m)
  two_worlds.run(with_server, worlds => {
    (hall, wes) = (museum.new_hall(), new_person("wes", "volunteer"))
    shelve = `{"note":"It leaks.","moves":[{"part_id":1,"to":{"shelf":"B"}}]}`
    _ = worlds.secretly_either(
      owner: hall.cora,
      outsiders: [wes, anonymous()],
      () => hall.approve(created(hall.vic.post("/swaps", shelve))),
      () => hall.approve(created(hall.cora.post("/swaps", shelve.replace("leaks", "sticks")))),
    )

    expect wes.get("/parts/1/history").int_at("items.size") == 1
    _ = wes.post("/swaps", shelve)
    _ = wes.post("/swaps/1/withdraw", "")
    _ = museum.correct(wes, hall.loom_valve, none)
  })
}

test "a volunteer can't tell why a home was corrected" {
  set_time_limit(5m)
  two_worlds.run(with_server, worlds => {
    hall = museum.new_hall()
    _ = worlds.secretly_either(
      owner: hall.cora,
      outsiders: [hall.vic, anonymous()],
      () => museum.correct(hall.cora, hall.loom_valve, none, "Typed the wrong slot"),
      () => museum.correct(hall.cora, hall.loom_valve, none, "It's a replica"),
    )

    _ = hall.vic.get("/parts/{hall.loom_valve}/corrections")
    _ = museum.correct(hall.vic, hall.loom_valve, hall.loom_slot)
    _ = museum.propose(hall.vic, [(hall.loom_valve, :shelf("B"))])
  })
}
