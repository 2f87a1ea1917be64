import json
import server/scenarios { Reply, TestClient, anonymous, kill, start }
import ./museum { Hall, created, in_slot, is_refusal, new_person, with_hall, with_server }

with scenarios

fn history(by: TestClient, part: Int, query: Str = "") -> Reply {
  by.get("/parts/{part}/history{query}")
}

// The page's entries lead through just these places, in order.
fn expect_trail(page: Reply, places: [Place]) {
  expect page.int_at("items.size") == places.size - 1
  for at in 0..places.size - 1 {
    expect page.json_at("items.{at}.from") == json.encode(places[at])
    expect page.json_at("items.{at}.to") == json.encode(places[at + 1])
  }
}

// In the ticket's cases, valve A is the loom's and S is the spare.
data Workshop { cora: TestClient, vic: TestClient, loom: Int, l1: Int, p1: Int, a: Int, s: Int }

fn new_workshop() -> Workshop {
  loom = museum.new_machine("Loom")
  l1 = museum.new_slot(loom, "L1")
  Workshop {
    cora: new_person("cora", "curator"),
    vic: new_person("vic", "volunteer"),
    loom,
    l1,
    p1: museum.new_slot(museum.new_machine("Press"), "P1"),
    a: museum.new_part(l1, in_slot(l1)),
    s: museum.new_part(none, :shelf("Store")),
  }
}

fn Workshop.propose_a(self, to: Place) -> Int { created(museum.propose(@vic, [(@a, to)])) }

fn Workshop.approve(self, swap: Int) -> Reply { @cora.post("/swaps/{swap}/approve", "") }

fn Workshop.begins_empty(self) {
  for person in [@cora, @vic] { expect history(person, @a).body == `{"items":[]}` }
  expect history(anonymous(), @a).status() == 401
  expect history(@cora, 99).status() == 404
  expect history(@cora, @a, "?limit=0").status() == 400
}

fn Workshop.lists_an_approved_swap(self) {
  moves = `[{"part_id":1,"to":{"shelf":"Bench"}},{"part_id":2,"to":{"slot":1}}]`
  id = created(@vic.post("/swaps", `{"note":"It leaks.","moves":` + moves + "}"))
  expect history(@cora, @a).json_at("items") == "[]"

  swap = @approve(id)
  for person in [@cora, @vic] {
    page = history(person, @a)
    expect_trail(page, [in_slot(@l1), :shelf("Bench")])
    expect page.int_at("items.0.swap_id") == id and page.text_at("items.0.note") == "It leaks."
    expect page.int_at("items.0.proposed_by") == @vic.get("/me").int_at("id")
    expect page.text_at("items.0.moved_at") == swap.text_at("closed_at")
    expect page.json_at("items.0.from_in")
      == `{"machine_id":1,"machine_name":"Loom","slot_name":"L1"}`
    expect page.json_at("items.0.to_in") == "null"
  }

  expect_trail(history(@cora, @s), [:shelf("Store"), in_slot(@l1)])
}

fn Workshop.goes_by_approval(self) {
  (first, second) = (@propose_a(in_slot(@p1)), @propose_a(:shelf("Cleaning")))
  for id in [second, first] { expect @approve(id).status() == 200 }

  page = history(@cora, @a)
  expect_trail(page, [in_slot(@l1), :shelf("Bench"), :shelf("Cleaning"), in_slot(@p1)])
  expect page.json_at("items.1.note") == `""` and page.json_at("items.2.note") == `""`
}

fn Workshop.lists_nothing_else(self) {
  before = history(@cora, @a).body
  ids = List.filled_by(3, _ => @propose_a(:shelf("Store")))
  expect @cora.post("/swaps/{ids[0]}/reject", "").status() == 200
  expect @vic.post("/swaps/{ids[1]}/withdraw", "").status() == 200
  expect is_refusal(@approve(@propose_a(in_slot(@l1))), 409, "slot_taken")
  expect @approve(@propose_a(in_slot(@p1))).status() == 200
  for home in [none, some(@l1)] { _ = created(museum.correct(@cora, @a, home)) }
  expect history(@cora, @a).body == before
}

fn Workshop.lists_a_recall(self) {
  recall = @cora.post("/machines/{@loom}/recall", `{"shelf":"Store","note":"Back together"}`)
  expect @approve(created(recall)).status() == 200

  (l1, p1) = (in_slot(@l1), in_slot(@p1))
  (of_a, of_s) = (history(@cora, @a), history(@cora, @s))
  expect_trail(of_a, [l1, :shelf("Bench"), :shelf("Cleaning"), p1, l1])
  expect_trail(of_s, [:shelf("Store"), l1, p1])
  for (page, at) in [(of_a, 3), (of_s, 1)] {
    expect page.text_at("items.{at}.note") == "Back together"
    expect page.int_at("items.{at}.proposed_by") == @cora.get("/me").int_at("id")
  }

  _ = created(@cora.post("/loans", `{"machine_id":1,"borrower":"Mill"}`))
  expect history(@cora, @a).body == of_a.body and history(@cora, @s).body == of_s.body
  kill()
  start([])
  expect history(@cora, @a).body == of_a.body and history(@cora, @s).body == of_s.body
}

fn Workshop.is_paged(self) {
  first = history(@cora, @a, "?limit=2")
  expect_trail(first, [in_slot(@l1), :shelf("Bench"), :shelf("Cleaning")])
  rest = history(@cora, @a, "?limit=2&after={first.text_at("next")}")
  expect_trail(rest, [:shelf("Cleaning"), in_slot(@p1), in_slot(@l1)])
  expect not rest.body.contains(`"next"`)
}

// These are the ticket's cases, in order.
test "a part's history shows where it has been" {
  with_server(() => {
    workshop = new_workshop()
    workshop.begins_empty()
    workshop.lists_an_approved_swap()
    workshop.goes_by_approval()
    workshop.lists_nothing_else()
    workshop.lists_a_recall()
    workshop.is_paged()
  })
}

test "a volunteer sees every move, but only their own swaps' ids, notes and proposer" {
  with_hall(hall => {
    (wes, valve) = (new_person("wes", "volunteer"), hall.loom_valve)
    expect hall.swap(hall.exchange()).status() == 200
    expect hall.approve(created(museum.propose(wes, [(valve, :shelf("B"))]))).status() == 200
    expect hall.approve(created(museum.recall(hall.cora, hall.loom))).status() == 200

    whole = history(hall.cora, valve)
    expect history(museum.admin(), valve).body == whole.body
    for own, volunteer in [hall.vic, wes] {
      page = history(volunteer, valve)
      expect page.int_at("items.size") == 3
      for at in 0..3 {
        for field in ["from", "to", "from_in", "to_in", "moved_at"] {
          expect page.json_at("items.{at}.{field}") == whole.json_at("items.{at}.{field}")
        }

        for field in ["swap_id", "note", "proposed_by"] {
          shown = whole.json_at("items.{at}.{field}")
          expect shown != "null"
          expect page.json_at("items.{at}.{field}") == if at == own { shown } else { "null" }
        }
      }
    }
  })
}
