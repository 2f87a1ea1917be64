import json
import tasks
import server/scenarios { Reply, TestClient, kill, start }
import server/test_db
import ./museum {
  Hall, admin, approve, created, in_slot, is_refusal, lend, new_machine, new_part, new_person,
  new_slot, place_of, plan_of, recall, with_hall, with_server,
}
import ./plain_plan { Collection }
import ./plain_sql { overtaken, run_sql, saved_rows }

with scenarios

// Three machines, whose slots and parts go by their names. Any other place is a shelf.
data Gallery {
  cora: TestClient,
  vic: TestClient,
  loom: Int,
  press: Int,
  lathe: Int,
  slots: Map<Text, Int> = Map(),
  parts: Map<Text, Int> = Map(),
}

fn new_gallery() -> Gallery {
  var gallery = Gallery {
    cora: new_person("cora", "curator"),
    vic: new_person("vic", "volunteer"),
    loom: new_machine("Loom"),
    press: new_machine("Press"),
    lathe: new_machine("Lathe"),
  }

  for name in ["L1", "L2", "L3", "L4", "L5"] { gallery.slots[name] = new_slot(gallery.loom, name) }
  gallery.slots["L6"] = new_slot(gallery.loom, "L6", "belt")
  for name in ["P1", "P2"] { gallery.slots[name] = new_slot(gallery.press, name) }
  gallery.slots["P3"] = new_slot(gallery.press, "P3", "belt")
  gallery.slots["T1"] = new_slot(gallery.lathe, "T1")

  gallery.register("S", "valve", none, "L3")
  gallery.register("U", "valve", none, "L4")
  gallery.register("A", "valve", "L1", "P1")
  gallery.register("B", "valve", "L2", "L1")
  gallery.register("C", "valve", "L3", "P2")
  gallery.register("D", "valve", "L4", "Bench")
  gallery.register("E", "belt", "L6", "P3")
  gallery.register("X", "valve", "P1", "L2")
  gallery.register("Y", "valve", "T1", "L5")
  gallery
}

fn Gallery.place(self, name: Str) -> Place { @slots.get(name).map(in_slot) else :shelf(name) }

fn Gallery.register(edit self, name: Str, part_type: Str, home: Str?, place: Str) {
  body = json.object()
    .put("name", name)
    .put("part_type", part_type)
    .put("home_slot_id", home.map(slot => @slots[slot]))
    .put("place", @place(place))
  @parts[name] = created(@cora.post("/parts", body.finish()))
}

// Makes the moves by a plain swap.
fn Gallery.move(self, moves: [(Str, Str)]) {
  proposal = museum.propose(@cora, moves.map(((part, to)) => (@parts[part], @place(to))))
  expect approve(@cora, created(proposal)).json_at("recall_of") == "null"
}

fn Gallery.missing(self, machine: Int) -> Text {
  @cora.get("/machines/{machine}/missing").json_at("items")
}

fn are_empty(plan: Reply, lists: [Str]) -> Bool { lists.all(list => plan.json_at(list) == "[]") }

// A part, and the places that it goes from and to.
type Step = (Text, Text, Text)

fn Gallery.expect_moves(self, reply: Reply, steps: [Step]) {
  expect reply.int_at("moves.size") == steps.size
  for at, (part, from, to) in steps {
    expect reply.int_at("moves.{at}.part_id") == @parts[part]
    expect reply.json_at("moves.{at}.from") == json.encode(@place(from))
    expect reply.json_at("moves.{at}.to") == json.encode(@place(to))
  }
}

const loom_recall: List<Step> = [
  ("S", "L3", "P2"),
  ("U", "L4", "Store"),
  ("A", "P1", "L1"),
  ("B", "L1", "L2"),
  ("C", "P2", "L3"),
  ("D", "Bench", "L4"),
  ("E", "P3", "L6"),
  ("X", "L2", "P1"),
]

fn swaps_saved() -> Int { test_db.rows("select id from swap").size }

fn Gallery.shows_the_plan(self) {
  before = saved_rows()
  plan = plan_of(@cora, @loom)
  @expect_moves(plan, loom_recall)
  for at, step in loom_recall { expect plan.text_at("moves.{at}.part_name") == step.0 }
  expect plan.json_at("moves.2.from_in")
    == `{"machine_id":2,"machine_name":"Press","slot_name":"P1"}`
  expect plan.json_at("moves.2.to_in") == `{"machine_id":1,"machine_name":"Loom","slot_name":"L1"}`
  expect plan.json_at("moves.5.from_in") == "null" and plan.json_at("moves.1.to_in") == "null"
  expect plan.json_at("blocked") == "[]"
  expect plan.json_at("emptied")
    == `[{"slot_id":9,"slot_name":"P3","machine_id":2,"machine_name":"Press"}]`
  expect plan.json_at("borrowed") == "[{@cora.get("/parts/{@parts["Y"]}").body}]"
  expect saved_rows() == before and swaps_saved() == 0
}

fn Gallery.refuses_bad_requests(self) {
  expect plan_of(@vic, @loom).status() == 403 and recall(@vic, @loom).status() == 403
  expect plan_of(@cora, 99).status() == 404 and recall(@cora, 99).status() == 404
  path = "/machines/{@loom}/recall"
  expect @cora.get(path).status() == 400 and @cora.post(path, "\{}").status() == 400
  for shelf in ["", "  "] {
    expect plan_of(@cora, @loom, shelf).status() == 400
    expect recall(@cora, @loom, shelf).status() == 400
  }

  forged = `{"moves":[{"part_id":1,"to":{"shelf":"Bench"}}],"recall_of":1}`
  expect @cora.post("/swaps", forged).status() == 400
  expect swaps_saved() == 0
}

// Returns the recall's id.
fn Gallery.files_it_once(self) -> Int {
  before = saved_rows(except_tables: ["swap", "swap_move"])
  keyed = @cora.with_header("idempotency-key", "k")
  (path, body) = ("/machines/{@loom}/recall", `{"shelf":"Store","note":"For the Mill"}`)
  (filed, again) = (keyed.post(path, body), keyed.post(path, body))
  id = created(filed)
  expect again.status() == 201 and again.body == filed.body
  expect filed.text_at("status") == "proposed" and filed.text_at("note") == "For the Mill"
  expect filed.int_at("proposed_by") == @cora.get("/me").int_at("id")
  expect filed.int_at("recall_of") == @loom and filed.int_at("moves.size") == 8
  for at, (part, _, to) in loom_recall {
    expect filed.json_at("moves.{at}")
      == json.object().put("part_id", @parts[part]).put("to", @place(to)).finish()
  }

  expect saved_rows(except_tables: ["swap", "swap_move"]) == before
  kill()
  start([])

  list = @cora.get("/swaps")
  expect list.int_at("items.size") == 1 and list.int_at("items.0.recall_of") == @loom
  expect @cora.get("/swaps/{id}").body == filed.body
  expect @vic.get("/swaps/{id}").status() == 404
  id
}

fn Gallery.approves_it_only_if_whole(edit self, id: Int) {
  @register("F", "valve", "L5", "Bench")
  @register("G", "belt", none, "L6")
  expect is_refusal(approve(@cora, id), 409, "slot_taken")
  @move([("G", "Bench")])

  before = saved_rows()
  expect is_refusal(approve(@cora, id), 409, "parts_missing")
  expect @cora.get("/swaps/{id}").text_at("status") == "proposed"
  expect saved_rows() == before and place_of(@parts["A"]) == @place("P1")

  _ = created(museum.correct(@cora, @parts["F"], none))
  approval = approve(@cora, id)
  expect approval.status() == 200 and approval.int_at("recall_of") == @loom
  @expect_moves(approval, loom_recall)
  expect @missing(@loom) == "[]" and @missing(@press) == "[]"
}

fn Gallery.leaves_a_lent_machine_alone(self) {
  loan = created(lend(@cora, @loom))
  whole = plan_of(@cora, @loom)
  expect whole.int_at("borrowed.size") == 1 and whole.int_at("borrowed.0.id") == @parts["Y"]
  expect are_empty(whole, ["moves", "blocked", "emptied"])
  expect is_refusal(recall(@cora, @loom), 409, "nothing_missing")

  stuck = plan_of(@cora, @lathe)
  expect stuck.int_at("blocked.size") == 1 and stuck.int_at("blocked.0.id") == @parts["Y"]
  expect stuck.json_at("blocked.0.found_in")
    == `{"machine_id":1,"machine_name":"Loom","slot_name":"L5"}`
  expect stuck.json_at("blocked") == @missing(@lathe)
  expect are_empty(stuck, ["moves", "emptied", "borrowed"])
  expect is_refusal(recall(@cora, @lathe), 409, "on_loan")
  expect @cora.post("/loans/{loan}/return", "").status() == 200
}

fn Gallery.sends_a_displaced_part_home_if_it_can(self) {
  @move([("A", "P2"), ("S", "T1"), ("Y", "L1"), ("B", "L3"), ("C", "L2")])
  taken = plan_of(@cora, @loom)
  @expect_moves(taken, [("A", "P2", "L1"), ("Y", "L1", "P2")])
  expect are_empty(taken, ["blocked", "emptied", "borrowed"])

  @move([("S", "Bench")])
  free = plan_of(@cora, @loom)
  @expect_moves(free, [("A", "P2", "L1"), ("Y", "L1", "T1")])
  expect free.int_at("emptied.size") == 1 and free.text_at("emptied.0.slot_name") == "P2"
}

// Machine 4. Each of its slots holds a spare, and has its original on a shelf. test/two_servers.py
// registers one by the routes, which would be slow here.
const organ: Sql = """
  with machine as (insert into machine (name) values ('Organ') returning id),
    slots as (
      insert into slot (machine_id, name, part_type)
      select id, n, 'reed' from machine, generate_series(1, 251) n returning id)
  insert into part (name, part_type, home_slot_id, slot_id, shelf)
  select 'spare', 'reed', null, id, null from slots
  union all select 'original', 'reed', id, null, 'Bench' from slots
  """

fn Gallery.files_up_to_500_moves(self) {
  run_sql([organ])
  plan = json.parse(plan_of(@cora, 4).body)
  moves = plan.at("moves").items().list()
  spares = moves.filter(move => move.at("part_name").text() == "spare")
  expect moves.size == 502 and spares.size == 251
  expect spares.all(move => move.at("to").at("shelf").text() == "Store")
  expect is_refusal(recall(@cora, 4), 409, "too_many_moves")

  to_bench = spares[..2].map(move => (move.at("part_id").int(), Place.shelf("Bench")))
  expect approve(@cora, created(museum.propose(@cora, to_bench))).status() == 200
  filed = recall(@cora, 4)
  expect filed.int_at("moves.size") == 500
  expect approve(@cora, created(filed)).status() == 200 and lend(@cora, 4).status() == 201
}

fn Gallery.judges_each_recall_afresh(self) {
  (first, second) = (created(recall(@cora, @loom)), created(recall(@cora, @loom)))
  expect first != second
  replies = tasks.map_index(2, _ => approve(@cora, first))
  expect replies.any(reply => reply.status() == 200)
  expect replies.any(reply => is_refusal(reply, 409, "swap_closed"))

  @move([("C", "Bench")])
  expect is_refusal(approve(@cora, second), 409, "parts_missing")
  expect @cora.post("/swaps/{second}/withdraw", "").status() == 200
}

// Each step starts from what the ones before it have left.
test "a machine's originals are recalled" {
  with_server(() => {
    var gallery = new_gallery()
    gallery.shows_the_plan()
    gallery.refuses_bad_requests()
    id = gallery.files_it_once()
    gallery.approves_it_only_if_whole(id)
    gallery.leaves_a_lent_machine_alone()
    gallery.sends_a_displaced_part_home_if_it_can()
    gallery.files_up_to_500_moves()
    gallery.judges_each_recall_afresh()
  })
}

test "a bad label or note is refused, even if it wouldn't be saved or there's no such machine" {
  with_hall(hall => {
    machine = each(hall.loom, 99)
    for shelf in [" \t\n", "\u{a0}\u{3000}", "a".repeat(201), "a\0b"] {
      expect plan_of(hall.cora, machine, shelf).status() == 400
      expect recall(hall.cora, machine, shelf).status() == 400
    }

    for note in ["a".repeat(2_001), "a\0b"] {
      body = json.object().put("shelf", "Store").put("note", note).finish()
      expect hall.cora.post("/machines/{machine}/recall", body).status() == 400
    }
  })
}

// The loom misses 501 originals, which are on a shelf.
const many_missing: Sql = """
  insert into slot (machine_id, name, part_type) select 1, n, 'reed' from generate_series(1, 501) n;
  insert into part (name, part_type, home_slot_id, shelf)
  select name, 'reed', id, 'Bench' from slot where part_type = 'reed'
  """

test "filing gets the first refusal that applies" {
  museum.with_rows([museum.hall_rows, many_missing], () => {
    hall = museum.stored_hall()
    expect is_refusal(recall(hall.cora, hall.press), 409, "nothing_missing")
    expect is_refusal(recall(hall.cora, hall.loom), 409, "too_many_moves")

    expect hall.swap([(hall.loom_valve, in_slot(new_slot(hall.press, "bypass")))]).status() == 200
    _ = created(hall.lend(hall.press))
    expect is_refusal(recall(hall.cora, hall.loom), 409, "on_loan")
    expect swaps_saved() == 1
  })
}

test "a recall is rejected or withdrawn like any swap, and stays a recall" {
  with_hall(hall => {
    _ = new_part(new_slot(hall.loom, "bypass"), :shelf("B"))
    id = created(recall(hall.cora, hall.loom))
    expect new_person("carl", "curator").post("/swaps/{id}/withdraw", "").status() == 404

    (action, status) = each(("reject", "rejected"), ("withdraw", "withdrawn"))
    closed = hall.cora.post("/swaps/{id}/{action}", "")
    expect closed.text_at("status") == status and closed.int_at("recall_of") == hall.loom
    expect is_refusal(hall.approve(id), 409, "swap_closed")
  })
}

test "an old recall takes a displaced part out of the home that it has gone back to" {
  with_hall(hall => {
    (loom, press) = (in_slot(hall.loom_slot), in_slot(hall.press_slot))
    shuffle = [(hall.loom_valve, Place.shelf("B")), (hall.press_valve, loom), (hall.spare, press)]
    expect hall.swap(shuffle).status() == 200
    id = created(recall(hall.cora, hall.loom))
    expect hall.swap([(hall.spare, :shelf("A")), (hall.press_valve, press)]).status() == 200

    expect hall.approve(id).status() == 200 and place_of(hall.press_valve) == :shelf("Store")
    expect hall.cora.get("/machines/{hall.press}/missing").int_at("items.0.id") == hall.press_valve
  })
}

test "a recall doesn't fetch a part that has stopped being its machine's original" {
  with_server(() => {
    cora = new_person("cora", "curator")
    (loom, press) = (new_machine("Loom"), new_machine("Press"))
    (l1, l2, p1) = (new_slot(loom, "L1"), new_slot(loom, "L2"), new_slot(press, "P1"))
    a = new_part(l1, in_slot(p1))
    filed = recall(cora, loom)
    expect plain_plan.moves_in(filed) == [(a, some(l1))]
    id = created(filed)

    for home in [some(p1), none] {
      _ = created(museum.correct(cora, a, home))
      expect is_refusal(approve(cora, id), 409, "home_changed")
      expect place_of(a) == in_slot(p1) and cora.get("/parts/{a}/history").json_at("items") == "[]"
      expect cora.get("/machines/{press}/missing").json_at("items") == "[]"
      expect cora.get("/swaps/{id}").body == filed.body
    }

    b = new_part(l1, :shelf("Store"))
    expect is_refusal(approve(cora, id), 409, "parts_missing")

    // Another slot of the same machine is no obstacle.
    _ = created(museum.correct(cora, b, none))
    _ = created(museum.correct(cora, a, l2))
    expect approve(cora, id).status() == 200 and place_of(a) == in_slot(l1)
    expect cora.get("/machines/{loom}/missing").json_at("items") == "[]"
  })
}

fn register_all(collection: Collection) {
  for machine in 1..=plain_plan.machine_count { expect new_machine("M{machine}") == machine }
  for slot in collection.slots {
    expect new_slot(slot.machine, "S{slot.id}", slot.takes) == slot.id
  }

  for part in collection.parts {
    expect new_part(part.home, part.slot.map(in_slot) else :shelf("Bench"), part.kind) == part.id
  }

  for machine in collection.lent { _ = created(lend(admin(), machine)) }
}

// The server plans from only some of the rows, and the model from all of them.
test "in a scattered collection, each recall does just what the model and its plan said" {
  set_time_limit(5m)
  var collection = plain_plan.random_collection(u32(each(0..12)))
  with_server(() => {
    register_all(collection)
    for machine in 1..=plain_plan.machine_count {
      plan = collection.plan(machine)
      expect plain_plan.plan_in(plan_of(admin(), machine)) == plan

      filed = recall(admin(), machine)
      if plan.refusal() is some(code) {
        expect is_refusal(filed, 409, code)
        continue
      }

      expect plain_plan.moves_in(filed) == plan.moves
      expect approve(admin(), created(filed)).status() == 200
      for (part, to) in plan.moves { collection.parts[part - 1].slot = to }
      expect collection.missing(machine).is_empty()
      expect test_db.rows("select slot_id from part order by id").map(row => row[0]?.to_int())
        == collection.parts.map(part => part.slot)
    }
  })
}

// Files a recall of the loom, which would fetch a second original from a shelf.
fn file_for_loom(hall: Hall) -> Int {
  _ = new_part(new_slot(hall.loom, "bypass"), :shelf("B"))
  created(recall(hall.cora, hall.loom))
}

// Postgres notices more conflicts among rows that are stored close together. These come between the
// recall's rows and its rival's, as they would in use.
const many_rows: [Sql] = [
  "insert into machine (name) select 'Organ ' || n from generate_series(1, 1000) n",
  """
    insert into slot (machine_id, name, part_type)
    select id, n, 'reed' from machine, generate_series(1, 2) n where id > 2
    """,
  """
    insert into part (name, part_type, home_slot_id, slot_id)
    select name, 'reed', id, id from slot where part_type = 'reed'
    """,
  """
    with added as (
      insert into swap (note, proposed_by) select '', 3 from generate_series(1, 2000) returning id)
    insert into swap_move (swap_id, position, part_id, to_shelf) select id, 0, 9, 'B' from added
    """,
  "analyze machine, slot, part, swap, swap_move",
]

// The approval begins, and waits for the swap's moves while `rival` runs.
fn Hall.approve_during(self, swap: Int, rival: concurrent fn()) -> Reply {
  lock: Sql = "select 1 from swap_move where swap_id = {swap} for update"
  overtaken(
    lock,
    () => @approve(swap),
    () => {
      rival()
      expect @cora.get("/swaps/{swap}").text_at("status") == "proposed"
    },
  )
}

test "a recall isn't approved if its machine lost an original after the approval began" {
  with_hall(hall => {
    id = file_for_loom(hall)
    run_sql(many_rows)
    (drain, vent) = (new_slot(hall.loom, "drain"), new_slot(hall.loom, "vent"))
    (valve, spare) = (new_part(vent, in_slot(vent)), new_part(none, :shelf("A")))

    // None of these touches a part or a slot that the recall names.
    rival = each("swap", "registration", "correction")
    approval = hall.approve_during(id, () => match rival {
      "swap" => expect hall.swap([(valve, :shelf("B"))]).status() == 200
      "registration" => _ = new_part(drain, :shelf("B"))
      else => _ = created(museum.correct(hall.cora, spare, drain))
    })

    expect is_refusal(approval, 409, "parts_missing")
  })
}

test "a recall isn't approved if its part's home was corrected after the approval began" {
  with_hall(hall => {
    expect hall.swap([(hall.loom_valve, :shelf("B"))]).status() == 200
    id = created(recall(hall.cora, hall.loom))
    run_sql(many_rows)
    home = each(some(new_slot(hall.press, "bypass")), none)

    approval = hall.approve_during(id, () => {
      _ = created(museum.correct(hall.cora, hall.loom_valve, home))
    })

    expect is_refusal(approval, 409, "home_changed") and place_of(hall.loom_valve) == :shelf("B")
  })
}

test "when a recall's approval races a correction, the part doesn't move once that's made" {
  with_hall(hall => {
    bypass = new_slot(hall.press, "bypass")
    expect hall.swap([(hall.loom_valve, in_slot(bypass))]).status() == 200
    id = created(recall(hall.cora, hall.loom))
    (approval, as_corrected) = simulate(
      only: [],
      () => tasks.all(
        () => hall.approve(id),
        () => {
          _ = created(museum.correct(hall.cora, hall.loom_valve, bypass))
          place_of(hall.loom_valve)
        },
      ),
    )

    expect place_of(hall.loom_valve) == as_corrected
    if approval.status() == 200 {
      expect as_corrected == in_slot(hall.loom_slot)
    } else {
      expect is_refusal(approval, 409, "home_changed") and as_corrected == in_slot(bypass)
    }
  })
}

test "when a recall's approval races a loan of the machine that has its part, only one gets it" {
  with_hall(hall => {
    bypass = in_slot(new_slot(hall.press, "bypass"))
    expect hall.swap([(hall.loom_valve, bypass)]).status() == 200
    id = created(recall(hall.cora, hall.loom))
    (approval, as_lent) = simulate(
      only: [],
      () => tasks.all(
        () => hall.approve(id),
        () => {
          _ = created(hall.lend(hall.press))
          place_of(hall.loom_valve)
        },
      ),
    )

    expect place_of(hall.loom_valve) == as_lent
    if approval.status() == 200 {
      expect as_lent == in_slot(hall.loom_slot)
    } else {
      expect is_refusal(approval, 409, "on_loan") and as_lent == bypass
    }
  })
}

test "a recall that's filed during a swap has the plan from before that, or from after it" {
  with_hall(hall => {
    expect hall.swap([(hall.loom_valve, :shelf("B"))]).status() == 200
    id = hall.propose([(hall.spare, in_slot(hall.loom_slot))])
    (filed, approval) = simulate(
      only: [],
      () => tasks.all(() => recall(hall.cora, hall.loom), () => hall.approve(id)),
    )

    before: List<(Int, Int?)> = [(hall.loom_valve, hall.loom_slot)]
    after: List<(Int, Int?)> = [(hall.spare, none), (hall.loom_valve, hall.loom_slot)]
    expect approval.status() == 200
    expect plain_plan.moves_in(filed) == before or plain_plan.moves_in(filed) == after
  })
}

test "whatever fails while a recall is filed, a retry leaves just one, with its moves" {
  set_time_limit(5m)
  with_hall(hall => {
    part = new_part(new_slot(hall.loom, "bypass"), :shelf("B"))
    cora = hall.cora.with_header("idempotency-key", "k")
    reply = simulate(() => recall(cora, hall.loom))

    id = created(recall(cora, hall.loom))
    if reply.end is :status(201) { expect reply.int_at("id") == id }
    expect test_db.rows(
      "select id, recall_of, part_id from swap left join swap_move on swap_id = id"
    ) == [[some("{id}"), some("{hall.loom}"), some("{part}")]]
  })
}

test "whatever fails, a recall that would leave an original missing moves nothing" {
  set_time_limit(5m)
  with_hall(hall => {
    id = file_for_loom(hall)
    expect hall.swap([(hall.loom_valve, :shelf("B"))]).status() == 200
    before = saved_rows()
    reply = simulate(() => hall.approve(id))
    expect reply.end is not :status(200)
    expect saved_rows() == before and hall.cora.get("/swaps/{id}").text_at("status") == "proposed"
  })
}
