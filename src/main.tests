// One day at the museum, which goes through the edges of several routes in turn.
import json
import server/scenarios { Reply, TestClient, anonymous }
import ./layout { Place }
import ./museum {
  admin, approve, correct, created, in_slot, is_refusal, new_machine, new_part, new_person,
  new_slot, place_of, with_server,
}
import ./plain_plan

with scenarios

// The loom has the valve slots L1 and L2, and the press has P1. Valve A is at home in L1, and valve
// B in P1.
data Day {
  cora: TestClient,
  vic: TestClient,
  wes: TestClient,
  loom: Int,
  press: Int,
  l1: Int,
  l2: Int,
  p1: Int,
  a: Int,
  b: Int,
}

fn new_day() -> Day {
  (loom, press) = (new_machine("Loom"), new_machine("Press"))
  (l1, l2, p1) = (new_slot(loom, "L1"), new_slot(loom, "L2"), new_slot(press, "P1"))
  Day {
    cora: new_person("Cora", "curator"),
    vic: new_person("Vic", "volunteer"),
    wes: new_person("Wes", "volunteer"),
    loom,
    press,
    l1,
    l2,
    p1,
    a: new_part(l1, in_slot(l1)),
    b: new_part(p1, in_slot(p1)),
  }
}

fn id_of(person: TestClient) -> Int { person.get("/me").int_at("id") }

fn ids_in(page: Reply) -> List<Int> {
  List.filled_by(page.int_at("items.size"), at => page.int_at("items.{at}.id"))
}

fn Day.register(self, part_type: Str, home: Int?, place: Place) -> Reply {
  body = json.object()
    .put("name", "a part")
    .put("part_type", part_type)
    .put("home_slot_id", home)
    .put("place", place)
  @cora.post("/parts", body.finish())
}

// The press is lent.
fn Day.judges_a_new_parts_home_before_its_place(self) {
  nowhere = in_slot(99)
  expect is_refusal(@register("belt", @p1, nowhere), 422, "wrong_type")
  expect is_refusal(@register("valve", @p1, nowhere), 409, "on_loan")
  expect is_refusal(@register("valve", @l1, nowhere), 409, "home_taken")
  expect is_refusal(@register("valve", @l2, nowhere), 422, "unknown_slot")
  expect ids_in(@cora.get("/parts")) == [@a, @b]
}

fn Day.ignores_an_unknown_or_empty_filter(self, loan_of_press: Int) {
  expect ids_in(@cora.get("/loans?machine_id={@loom}")).is_empty()
  expect ids_in(@cora.get("/loans?machine={@loom}")) == [loan_of_press]
  expect ids_in(@cora.get("/parts?shelf=")) == [@a, @b]
  expect @cora.get("/parts?shelf=%20").status() == 400
}

fn Day.goes_by_exact_spelling(self) {
  for name in ["loom", "Loom "] {
    _ = created(@cora.post("/machines", json.object().put("name", name).finish()))
  }

  _ = created(@cora.post("/machines/{@loom}/slots", `{"name":"\u200b","part_type":"valve"}`))
  for part_type in ["Valve", "valve "] {
    expect is_refusal(@register(part_type, none, in_slot(@l2)), 422, "wrong_type")
  }
}

// Returns the id of Vic's swap.
fn Day.keeps_a_key_to_one_person_and_one_request(self) -> Int {
  (vic, wes) =
    (@vic.with_header("idempotency-key", "k1"), @wes.with_header("idempotency-key", "k1"))
  id = created(museum.propose(vic, [(@a, :shelf("Bench"))]))
  expect is_refusal(museum.propose(vic, [(@a, :shelf("Store"))]), 409, "key_reused")
  expect ids_in(@vic.get("/swaps")) == [id]

  other = museum.propose(wes, [(@a, :shelf("Bench"))])
  expect created(other) != id and other.int_at("proposed_by") == id_of(@wes)
  id
}

fn Day.keeps_a_revoked_volunteers_proposal(self, swap: Int) {
  vic = id_of(@vic)
  expect admin().delete("/accounts/{vic}/token").status() == 204
  expect @vic.post("/swaps/{swap}/withdraw", "").status() == 401

  approval = approve(@cora, swap)
  expect approval.status() == 200 and approval.int_at("proposed_by") == vic
  expect place_of(@a) == :shelf("Bench")
}

fn Day.judges_a_recall_whose_part_is_back_already(self) {
  filed = museum.recall(@cora, @loom)
  expect plain_plan.moves_in(filed) == [(@a, some(@l1))]
  swap = created(museum.propose(@cora, [(@a, in_slot(@l1))]))
  expect approve(@cora, swap).status() == 200

  _ = created(correct(@cora, @a, none))
  expect is_refusal(approve(@cora, created(filed)), 409, "home_changed")

  _ = created(correct(@cora, @a, @l1))
  approval = approve(@cora, created(filed))
  expect approval.status() == 200 and approval.int_at("moves.size") == 1
  expect approval.int_at("moves.0.from.slot") == @l1 and approval.int_at("moves.0.to.slot") == @l1
  expect @cora.get("/parts/{@a}/history").int_at("items.size") == 2
}

// Each step starts from what the ones before it have left.
test "odd requests get the answers that README.md and NOTES.md give" {
  with_server(() => {
    day = new_day()
    loan = created(museum.lend(day.cora, day.press))
    day.judges_a_new_parts_home_before_its_place()
    day.ignores_an_unknown_or_empty_filter(loan)
    expect day.cora.post("/loans/{loan}/return", "").status() == 200

    day.goes_by_exact_spelling()
    swap = day.keeps_a_key_to_one_person_and_one_request()
    day.keeps_a_revoked_volunteers_proposal(swap)
    day.judges_a_recall_whose_part_is_back_already()
    expect anonymous().get("/healthz").status() == 200
  })
}
