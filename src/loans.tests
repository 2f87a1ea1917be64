import tasks
import server/scenarios { kill, start }
import server/test_db
import ./layout { Place }
import ./museum {
  created, in_slot, is_refusal, new_hall, new_slot, place_of, register, with_hall, with_server,
}

with scenarios

test "a machine is lent only once its originals are back" {
  with_server(() => {
    hall = new_hall()
    expect hall.swap(hall.exchange()).status() == 200
    expect is_refusal(hall.lend(hall.loom), 409, "parts_missing")

    // A full slot isn't enough, and nor is having the original on a shelf.
    shelve = [(hall.loom_valve, Place.shelf("B"))]
    expect hall.swap(shelve).status() == 200
    expect is_refusal(hall.lend(hall.loom), 409, "parts_missing")

    restore = [(hall.loom_valve, in_slot(hall.loom_slot)), (hall.press_valve, Place.shelf("B"))]
    expect hall.swap(restore).status() == 200
    expect hall.lend(hall.loom).status() == 201
    expect hall.vic.get("/machines/{hall.loom}").json_at("is_on_loan") == "true"
    expect hall.vic.get("/machines/{hall.press}").json_at("is_on_loan") == "false"
  })
}

test "a lent machine keeps its parts until it returns" {
  with_server(() => {
    hall = new_hall()
    (bypass, exchange) = (new_slot(hall.loom, "bypass"), hall.propose(hall.exchange()))
    loan = created(hall.lend(hall.loom))

    expect is_refusal(hall.approve(exchange), 409, "on_loan")
    expect is_refusal(hall.swap([(hall.loom_valve, :shelf("B"))]), 409, "on_loan")
    expect is_refusal(hall.swap([(hall.loom_valve, in_slot(bypass))]), 409, "on_loan")
    expect is_refusal(hall.swap([(hall.spare, in_slot(bypass))]), 409, "on_loan")
    expect is_refusal(register(none, in_slot(bypass)), 409, "on_loan")

    // This would be an original that isn't in it.
    expect is_refusal(register(bypass, :shelf("B")), 409, "on_loan")

    expect hall.cora.post("/loans/{loan}/return", "").status() == 200
    expect hall.approve(exchange).status() == 200
  })
}

test "a spare or a borrowed part that's in a lent machine stays there until it returns" {
  with_server(() => {
    hall = new_hall()
    guest = each(hall.spare, hall.press_valve)
    (bypass, drain) =
      (in_slot(new_slot(hall.loom, "bypass")), in_slot(new_slot(hall.loom, "drain")))
    elsewhere = in_slot(new_slot(hall.press, "bypass"))
    other = museum.new_part(none, :shelf("A"))
    expect hall.swap([(guest, bypass)]).status() == 200
    loan = created(hall.lend(hall.loom))

    for to in [Place.shelf("B"), elsewhere, drain] {
      expect is_refusal(hall.swap([(guest, to)]), 409, "on_loan")
    }

    expect is_refusal(hall.swap([(guest, :shelf("B")), (other, bypass)]), 409, "on_loan")
    expect place_of(guest) == bypass and place_of(other) == :shelf("A")

    // The loan doesn't hold up a swap that leaves the machine as it is.
    expect hall.swap([(guest, bypass), (other, elsewhere)]).status() == 200

    expect hall.cora.post("/loans/{loan}/return", "").status() == 200
    expect hall.swap([(guest, :shelf("B"))]).status() == 200
  })
}

test "an old loan's return doesn't end a later one" {
  with_server(() => {
    hall = new_hall()
    first = created(hall.lend(hall.loom))
    expect is_refusal(hall.lend(hall.loom), 409, "on_loan")
    expect hall.cora.post("/loans/{first}/return", "").status() == 200

    (second, other) = (created(hall.lend(hall.loom)), created(hall.lend(hall.press)))
    expect is_refusal(hall.cora.post("/loans/{first}/return", ""), 409, "loan_ended")
    expect hall.cora.get("/loans?status=out").int_at("items.0.id") == second
    expect hall.cora.get("/loans?status=returned").int_at("items.size") == 1
    expect hall.cora.get("/loans?machine_id={hall.press}").int_at("items.0.id") == other

    expect hall.lend(99).status() == 404
    expect hall.cora.post("/loans/99/return", "").status() == 404
  })
}

test "a loan names whoever ended it, for good" {
  with_hall(hall => {
    dee = museum.new_person("dee", "curator")
    loan = hall.lend(hall.loom)
    expect loan.json_at("returned_by") == "null"
    expect hall.cora.get("/loans").json_at("items") == "[{loan.body}]"

    path = "/loans/{created(loan)}/return"
    ended = dee.post(path, "")
    expect ended.int_at("lent_by") == hall.cora.get("/me").int_at("id")
    expect ended.int_at("returned_by") == dee.get("/me").int_at("id")
    expect hall.cora.get("/loans").json_at("items") == "[{ended.body}]"

    expect is_refusal(hall.cora.post(path, ""), 409, "loan_ended")
    kill()
    start([])
    expect hall.cora.get("/loans").json_at("items") == "[{ended.body}]"
  })
}

const old_loans: Sql = """
  insert into loan (machine_id, borrower, lent_by, lent_at)
  values (1, 'Mill', 2, '2027-01-04Z'), (2, 'Forge', 2, '2027-01-05Z');
  update loan set returned_at = '2027-01-06Z' where id = 1
  """

test "a database from before returned_by opens, and only later returns name anyone" {
  museum.with_old_rows(:before_returned_by, [museum.hall_rows, old_loans], () => {
    dee = museum.new_person("dee", "curator")
    ended = `{"id":1,"machine_id":1,"borrower":"Mill","lent_by":2,`
      + `"lent_at":"2027-01-04T00:00:00.000Z","returned_at":"2027-01-06T00:00:00.000Z",`
      + `"returned_by":null}`
    out = `{"id":2,"machine_id":2,"borrower":"Forge","lent_by":2,`
      + `"lent_at":"2027-01-05T00:00:00.000Z","returned_at":null,"returned_by":null}`
    expect dee.get("/loans").json_at("items") == "[{ended},{out}]"

    expect is_refusal(dee.post("/loans/1/return", ""), 409, "loan_ended")
    second = dee.post("/loans/2/return", "")
    expect second.int_at("returned_by") == dee.get("/me").int_at("id")
    expect dee.get("/loans").json_at("items") == "[{ended},{second.body}]"
  })
}

test "when a loan races a swap that takes an original, only one happens" {
  with_hall(hall => {
    id = hall.propose([(hall.loom_valve, :shelf("B"))])
    (loan, swap) =
      simulate(only: [], () => tasks.all(() => hall.lend(hall.loom), () => hall.approve(id)))

    if loan.status() == 201 {
      expect is_refusal(swap, 409, "on_loan")
      expect place_of(hall.loom_valve) == in_slot(hall.loom_slot)
    } else {
      expect is_refusal(loan, 409, "parts_missing") and swap.status() == 200
    }
  })
}

test "when a loan races the registration of a loose original, only one happens" {
  with_hall(hall => {
    bypass = new_slot(hall.loom, "bypass")
    (loan, part) = simulate(
      only: [],
      () => tasks.all(() => hall.lend(hall.loom), () => register(bypass, :shelf("B"))),
    )

    if loan.status() == 201 {
      expect is_refusal(part, 409, "on_loan")
    } else {
      expect is_refusal(loan, 409, "parts_missing") and part.status() == 201
    }
  })
}

test "when a machine is lent twice at once, only one loan is made" {
  with_hall(hall => {
    replies = simulate(only: [], () => tasks.map_index(2, _ => hall.lend(hall.loom)))
    expect replies.any(reply => reply.status() == 201)
    expect replies.any(reply => is_refusal(reply, 409, "on_loan"))
  })
}

test "when a loan is returned twice at once, it ends once, and names the one who ended it" {
  with_hall(hall => {
    (curators, ids) = ([hall.cora, museum.admin()], [2, 1])
    path = "/loans/{created(hall.lend(hall.loom))}/return"
    replies = simulate(only: [], () => tasks.map_index(2, at => curators[at].post(path, "")))
    winner = replies.find_where(reply => reply.status() == 200) else panic("neither ended it")
    expect is_refusal(replies[1 - winner], 409, "loan_ended")
    expect hall.cora.get("/loans").int_at("items.0.returned_by") == ids[winner]
  })
}

test "whatever fails while a machine is lent, a retry leaves it on just one loan" {
  set_time_limit(5m)
  with_hall(hall => {
    cora = hall.cora.with_header("idempotency-key", "k")
    reply = simulate(() => museum.lend(cora, hall.loom))
    saved = test_db.rows("select id from loan where returned_at is null")

    id = created(museum.lend(cora, hall.loom))
    expect test_db.rows("select id from loan") == [[some("{id}")]]
    if reply.end is :status(201) {
      expect saved == [[some("{id}")]] and reply.int_at("id") == id
    }
  })
}

test "whatever fails, a machine that lacks an original isn't lent" {
  set_time_limit(5m)
  with_hall(hall => {
    expect hall.swap([(hall.loom_valve, :shelf("B"))]).status() == 200
    reply = simulate(() => hall.lend(hall.loom))
    expect reply.end is not :status(201)
    expect test_db.rows("select id from loan").is_empty()
  })
}

test "whatever fails while a machine is returned, a retry ends its loan" {
  set_time_limit(5m)
  with_hall(hall => {
    path = "/loans/{created(hall.lend(hall.loom))}/return"
    cora = hall.cora.with_header("idempotency-key", "k")
    reply = simulate(() => cora.post(path, ""))
    if reply.end is :status(200) { expect loans_out() == 0 }

    expect cora.post(path, "").status() == 200
    expect loans_out() == 0 and test_db.rows("select returned_by from loan") == [[some("2")]]
  })
}

fn loans_out() -> Int {
  test_db.rows("select id from loan where returned_at is null").size
}
