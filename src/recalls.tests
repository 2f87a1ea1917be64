import json
import server/scenarios { Reply, TestClient }
import server/test_db
import ./museum { created, in_slot, new_machine, new_person, new_slot, with_hall, with_server }

with scenarios

fn plan_of(by: TestClient, machine: Int) -> Reply {
  by.get("/machines/{machine}/recall?shelf=Store")
}

// Three machines, whose slots and parts go by their names. Any other place is a shelf.
data Gallery {
  cora: TestClient,
  vic: TestClient,
  loom: Int,
  press: Int,
  lathe: Int,
  slots: Map<Text, Int> = Map(),
  parts: Map<Text, Int> = Map(),
}

fn new_gallery() -> Gallery {
  var gallery = Gallery {
    cora: new_person("cora", "curator"),
    vic: new_person("vic", "volunteer"),
    loom: new_machine("Loom"),
    press: new_machine("Press"),
    lathe: new_machine("Lathe"),
  }

  for name in ["L1", "L2", "L3", "L4", "L5"] { gallery.slots[name] = new_slot(gallery.loom, name) }
  gallery.slots["L6"] = new_slot(gallery.loom, "L6", "belt")
  for name in ["P1", "P2"] { gallery.slots[name] = new_slot(gallery.press, name) }
  gallery.slots["P3"] = new_slot(gallery.press, "P3", "belt")
  gallery.slots["T1"] = new_slot(gallery.lathe, "T1")

  gallery.register("S", "valve", none, "L3")
  gallery.register("U", "valve", none, "L4")
  gallery.register("A", "valve", "L1", "P1")
  gallery.register("B", "valve", "L2", "L1")
  gallery.register("C", "valve", "L3", "P2")
  gallery.register("D", "valve", "L4", "Bench")
  gallery.register("E", "belt", "L6", "P3")
  gallery.register("X", "valve", "P1", "L2")
  gallery.register("Y", "valve", "T1", "L5")
  gallery
}

fn Gallery.place(self, name: Str) -> Place { @slots.get(name).map(in_slot) else :shelf(name) }

fn Gallery.register(edit self, name: Str, part_type: Str, home: Str?, place: Str) {
  body = json.object()
    .put("name", name)
    .put("part_type", part_type)
    .put("home_slot_id", home.map(slot => @slots[slot]))
    .put("place", @place(place))
  @parts[name] = created(@cora.post("/parts", body.finish()))
}

// A part, and the places that it goes from and to.
type Step = (Text, Text, Text)

fn Gallery.expect_moves(self, reply: Reply, steps: [Step]) {
  expect reply.int_at("moves.size") == steps.size
  for at, (part, from, to) in steps {
    expect reply.int_at("moves.{at}.part_id") == @parts[part]
    expect reply.json_at("moves.{at}.from") == json.encode(@place(from))
    expect reply.json_at("moves.{at}.to") == json.encode(@place(to))
  }
}

const loom_recall: List<Step> = [
  ("S", "L3", "P2"),
  ("U", "L4", "Store"),
  ("A", "P1", "L1"),
  ("B", "L1", "L2"),
  ("C", "P2", "L3"),
  ("D", "Bench", "L4"),
  ("E", "P3", "L6"),
  ("X", "L2", "P1"),
]

fn all_parts() -> List<List<Text?>> { test_db.rows("select * from part order by id") }

fn swaps_saved() -> Int { test_db.rows("select id from swap").size }

fn Gallery.shows_the_plan(self) {
  before = all_parts()
  plan = plan_of(@cora, @loom)
  @expect_moves(plan, loom_recall)
  for at, step in loom_recall { expect plan.text_at("moves.{at}.part_name") == step.0 }
  expect plan.json_at("moves.2.from_in")
    == `{"machine_id":2,"machine_name":"Press","slot_name":"P1"}`
  expect plan.json_at("moves.2.to_in") == `{"machine_id":1,"machine_name":"Loom","slot_name":"L1"}`
  expect plan.json_at("moves.5.from_in") == "null" and plan.json_at("moves.1.to_in") == "null"
  expect plan.json_at("blocked") == "[]"
  expect plan.json_at("emptied")
    == `[{"slot_id":9,"slot_name":"P3","machine_id":2,"machine_name":"Press"}]`
  expect plan.json_at("borrowed") == "[{@cora.get("/parts/{@parts["Y"]}").body}]"
  expect all_parts() == before and swaps_saved() == 0
}

fn Gallery.refuses_bad_requests(self) {
  expect plan_of(@vic, @loom).status() == 403
  expect plan_of(@cora, 99).status() == 404
  for query in ["", "?shelf=", "?shelf=%20%20"] {
    expect @cora.get("/machines/{@loom}/recall{query}").status() == 400
  }
}

// These are the ticket's cases, in order.
test "a machine's originals are recalled" {
  with_server(() => {
    gallery = new_gallery()
    gallery.shows_the_plan()
    gallery.refuses_bad_requests()
  })
}

test "a bad label is refused, even if nothing would be shelved or there's no such machine" {
  with_hall(hall => {
    path = "/machines/{each(hall.loom, 99)}/recall"
    for label in [" \t\n", "\u{a0}\u{3000}", "a".repeat(201), "a\0b"] {
      expect hall.cora.get("{path}?shelf={label.percent_encode()}").status() == 400
    }
  })
}
