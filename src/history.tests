import json
import sql
import tasks
import server/scenarios { Reply, TestClient, anonymous, kill, move_clock, start }
import ./museum { Hall, approve, created, in_slot, is_refusal, new_person, with_hall, with_server }

with scenarios

fn history(by: TestClient, part: Int, query: Str = "") -> Reply {
  by.get("/parts/{part}/history{query}")
}

// The page's entries lead through just these places, in order.
fn expect_trail(page: Reply, places: [Place]) {
  expect page.int_at("items.size") == places.size - 1
  for at in 0..places.size - 1 {
    expect page.json_at("items.{at}.from") == json.encode(places[at])
    expect page.json_at("items.{at}.to") == json.encode(places[at + 1])
  }
}

// The loom has the slot L1, and the press has P1, which starts empty. Valve A is at home in L1, and
// S is a spare.
data Workshop { cora: TestClient, vic: TestClient, loom: Int, l1: Int, p1: Int, a: Int, s: Int }

fn new_workshop() -> Workshop {
  loom = museum.new_machine("Loom")
  l1 = museum.new_slot(loom, "L1")
  Workshop {
    cora: new_person("cora", "curator"),
    vic: new_person("vic", "volunteer"),
    loom,
    l1,
    p1: museum.new_slot(museum.new_machine("Press"), "P1"),
    a: museum.new_part(l1, in_slot(l1)),
    s: museum.new_part(none, :shelf("Store")),
  }
}

fn Workshop.propose_a(self, to: Place) -> Int { created(museum.propose(@vic, [(@a, to)])) }

fn Workshop.begins_empty(self) {
  for person in [@cora, @vic] { expect history(person, @a).body == `{"items":[]}` }
  expect history(anonymous(), @a).status() == 401
  expect history(@cora, 99).status() == 404
  expect history(@cora, @a, "?limit=0").status() == 400
}

fn Workshop.lists_an_approved_swap(self) {
  moves = `[{"part_id":1,"to":{"shelf":"Bench"}},{"part_id":2,"to":{"slot":1}}]`
  id = created(@vic.post("/swaps", `{"note":"It leaks.","moves":` + moves + "}"))
  expect history(@cora, @a).json_at("items") == "[]"

  swap = approve(@cora, id)
  for person in [@cora, @vic] {
    page = history(person, @a)
    expect_trail(page, [in_slot(@l1), :shelf("Bench")])
    expect page.int_at("items.0.swap_id") == id and page.text_at("items.0.note") == "It leaks."
    expect page.int_at("items.0.proposed_by") == @vic.get("/me").int_at("id")
    expect page.text_at("items.0.moved_at") == swap.text_at("closed_at")
    expect page.json_at("items.0.from_in")
      == `{"machine_id":1,"machine_name":"Loom","slot_name":"L1"}`
    expect page.json_at("items.0.to_in") == "null"
  }

  expect_trail(history(@cora, @s), [:shelf("Store"), in_slot(@l1)])
}

fn Workshop.goes_by_approval(self) {
  (first, second) = (@propose_a(in_slot(@p1)), @propose_a(:shelf("Cleaning")))
  for id in [second, first] { expect approve(@cora, id).status() == 200 }

  page = history(@cora, @a)
  expect_trail(page, [in_slot(@l1), :shelf("Bench"), :shelf("Cleaning"), in_slot(@p1)])
  expect page.json_at("items.1.note") == `""` and page.json_at("items.2.note") == `""`
}

fn Workshop.lists_nothing_else(self) {
  before = history(@cora, @a).body
  ids = List.filled_by(3, _ => @propose_a(:shelf("Store")))
  expect @cora.post("/swaps/{ids[0]}/reject", "").status() == 200
  expect @vic.post("/swaps/{ids[1]}/withdraw", "").status() == 200
  expect is_refusal(approve(@cora, @propose_a(in_slot(@l1))), 409, "slot_taken")
  expect approve(@cora, @propose_a(in_slot(@p1))).status() == 200
  for home in [none, some(@l1)] { _ = created(museum.correct(@cora, @a, home)) }
  expect history(@cora, @a).body == before
}

fn Workshop.lists_a_recall(self) {
  recall = @cora.post("/machines/{@loom}/recall", `{"shelf":"Store","note":"Back together"}`)
  expect approve(@cora, created(recall)).status() == 200

  (l1, p1) = (in_slot(@l1), in_slot(@p1))
  (of_a, of_s) = (history(@cora, @a), history(@cora, @s))
  expect_trail(of_a, [l1, :shelf("Bench"), :shelf("Cleaning"), p1, l1])
  expect_trail(of_s, [:shelf("Store"), l1, p1])
  for (page, at) in [(of_a, 3), (of_s, 1)] {
    expect page.text_at("items.{at}.note") == "Back together"
    expect page.int_at("items.{at}.proposed_by") == @cora.get("/me").int_at("id")
  }

  _ = created(museum.lend(@cora, @loom))
  expect history(@cora, @a).body == of_a.body and history(@cora, @s).body == of_s.body
  kill()
  start([])
  expect history(@cora, @a).body == of_a.body and history(@cora, @s).body == of_s.body
}

fn Workshop.is_paged(self) {
  first = history(@cora, @a, "?limit=2")
  expect_trail(first, [in_slot(@l1), :shelf("Bench"), :shelf("Cleaning")])
  rest = history(@cora, @a, "?limit=2&after={first.text_at("next")}")
  expect_trail(rest, [:shelf("Cleaning"), in_slot(@p1), in_slot(@l1)])
  expect not rest.body.contains(`"next"`)
}

// Each step starts from what the ones before it have left.
test "a part's history shows where it has been" {
  with_server(() => {
    workshop = new_workshop()
    workshop.begins_empty()
    workshop.lists_an_approved_swap()
    workshop.goes_by_approval()
    workshop.lists_nothing_else()
    workshop.lists_a_recall()
    workshop.is_paged()
  })
}

test "a volunteer sees every move, but only their own swaps' ids, notes and proposer" {
  with_hall(hall => {
    (wes, valve) = (new_person("wes", "volunteer"), hall.loom_valve)
    expect hall.swap(hall.exchange()).status() == 200
    expect hall.approve(created(museum.propose(wes, [(valve, :shelf("B"))]))).status() == 200
    expect hall.approve(created(museum.recall(hall.cora, hall.loom))).status() == 200

    whole = history(hall.cora, valve)
    expect history(museum.admin(), valve).body == whole.body
    for own, volunteer in [hall.vic, wes] {
      page = history(volunteer, valve)
      expect page.int_at("items.size") == 3
      for at in 0..3 {
        for field in ["from", "to", "from_in", "to_in", "moved_at"] {
          expect page.json_at("items.{at}.{field}") == whole.json_at("items.{at}.{field}")
        }

        for field in ["swap_id", "note", "proposed_by"] {
          shown = whole.json_at("items.{at}.{field}")
          expect shown != "null"
          expect page.json_at("items.{at}.{field}") == if at == own { shown } else { "null" }
        }
      }
    }
  })
}

fn swaps_in(page: Reply) -> List<Int> {
  List.filled_by(page.int_at("items.size"), at => page.int_at("items.{at}.swap_id"))
}

fn expect_no_gaps(part: Int, first_place: Place) {
  page = history(museum.admin(), part)
  var place = json.encode(first_place)
  for at in 0..page.int_at("items.size") {
    expect page.json_at("items.{at}.from") == place
    place = page.json_at("items.{at}.to")
  }

  expect place == json.encode(museum.place_of(part))
}

test "a history keeps its order when the clock is set back, even between two pages" {
  with_hall(hall => {
    shelves: [Text] = ["B", "A", "C", "A"]
    ids = shelves.reversed().map(shelf => hall.propose([(hall.spare, :shelf(shelf))])).reversed()
    for id in ids[..2] { expect hall.approve(id).status() == 200 }
    first = history(hall.vic, hall.spare, "?limit=1")

    move_clock(-1h)
    for id in ids[2..] { expect hall.approve(id).status() == 200 }
    rest = history(hall.vic, hall.spare, "?after={first.text_at("next")}")
    expect rest.text_at("items.1.moved_at") < first.text_at("items.0.moved_at")
    expect swaps_in(first) + swaps_in(rest) == ids
  })
}

test "swaps of one part that are approved at once leave no gap, even for a reader meanwhile" {
  set_time_limit(5m)
  with_hall(hall => {
    shelves: [Text] = ["B", "C"]
    ids = shelves.map(shelf => hall.propose([(hall.spare, :shelf(shelf))]))
    (_, _, meanwhile) = simulate(
      only: [],
      () => tasks.all(
        () => hall.approve(ids[0]),
        () => hall.approve(ids[1]),
        () => swaps_in(history(hall.vic, hall.spare)),
      ),
    )

    listed = swaps_in(history(hall.vic, hall.spare))
    expect listed.sorted() == ids and listed[..meanwhile.size] == meanwhile
    expect_no_gaps(hall.spare, :shelf("A"))
  })
}

test "whatever fails during an approval, its move is listed once if it was made, and else not" {
  set_time_limit(5m)
  with_hall(hall => {
    id = hall.propose([(hall.spare, :shelf("B"))])
    _ = simulate(() => hall.approve(id))
    expect_no_gaps(hall.spare, :shelf("A"))

    _ = hall.approve(id)
    expect_trail(history(hall.vic, hall.spare), [:shelf("A"), :shelf("B")])
  })
}

// ## Databases from before histories

// The transactions by which an older build moved a part to a shelf, at this minute by its clock.
fn old_swap(id: Int, part: Int, shelf: Str, minute: Int) -> List<Sql> {
  [
    """
      with added as (insert into swap (id, note, proposed_by) values ({id}, 'Long ago', 3))
      insert into swap_move (swap_id, position, part_id, to_shelf) values ({id}, 0, {part}, {shelf})
      """,
    """
      with closed as (
          update swap set status = 'approved', closed_by = 2,
            closed_at = to_timestamp({minute}::int * 60)
          where id = {id}),
        recorded as (
          update swap_move set (from_slot_id, from_shelf) =
            (select slot_id, shelf from part where id = part_id)
          where swap_id = {id})
      update part set slot_id = null, shelf = {shelf} where id = {part}
      """,
  ]
}

fn with_old_hall(inserts: [Sql], scene: fn(Hall)) {
  rows: List<Sql> = [museum.hall_rows]
  museum.with_old_rows(:before_histories, rows + inserts, () => scene(museum.stored_hall()))
}

test "swaps from before histories are listed, and new ones follow them" {
  waiting: List<Sql> = [old_swap(100, 2, "D", 0)[0]]
  approved = old_swap(103, 2, "B", 1) + old_swap(102, 2, "B", 2) + old_swap(101, 2, "C", 3)
  with_old_hall(waiting + approved, hall => {
    page = history(hall.vic, hall.loom_valve)
    expect_trail(page, [in_slot(hall.loom_slot), :shelf("B"), :shelf("C")])
    expect page.text_at("items.0.note") == "Long ago"
    expect page.text_at("items.0.moved_at") == hall.vic.get("/swaps/103").text_at("closed_at")

    expect hall.approve(100).status() == 200
    first = history(hall.vic, hall.loom_valve, "?limit=1")
    rest = history(hall.vic, hall.loom_valve, "?after={first.text_at("next")}")
    expect swaps_in(first) + swaps_in(rest) == [103, 101, 100]
  })
}

type Shelf = a | b | c | d
type Minute = u8 where it < 6
data OldMove { is_of_spare: Bool, to: Shelf, minute: Minute }
type OldMoves = List<OldMove> where it.size <= 16

// The swaps were approved in the order of the list, and proposed in the opposite one.
fn check_upgrade(moves: [OldMove]) {
  var inserts = List<Sql>()
  for at, move in moves {
    part = if move.is_of_spare { 1 } else { 2 }
    inserts += old_swap(200 - at, part, move.to.name.upper_ascii(), move.minute)
  }

  with_old_hall(inserts, hall => {
    for (part, first_place) in [(hall.spare, Place.shelf("A")), (hall.loom_valve, in_slot(1))] {
      var place = first_place, made = List<Int>(), arrivals = Map<Shelf, Int>(), is_clear = true
      for at, move in moves {
        to = Place.shelf(move.to.name.upper_ascii())
        if move.is_of_spare != (part == hall.spare) or to == place { continue }
        if arrivals.get(move.to) is some(minute) and minute >= move.minute { is_clear = false }
        arrivals[move.to] = move.minute
        place = to
        made.push(200 - at)
      }

      listed = swaps_in(history(hall.cora, part))
      expect listed.sorted() == made.sorted()
      expect_no_gaps(part, first_place)

      // The true order is found if the clock has each place's own arrivals in order.
      if is_clear { expect listed == made }
    }
  })
}

test "old moves leave no gap, whatever the clock said" (moves: OldMoves) {
  set_time_limit(5m)
  check_upgrade(moves)
}

test "an old round trip is kept, though its times tie or run backward" {
  trips: List<List<(Shelf, Minute)>> = [
    [(:b, 1), (:a, 0)],
    [(:b, 0), (:c, 0), (:b, 0), (:d, 0)],
    [(:b, 2), (:c, 0), (:b, 1), (:d, 3)],
    [(:b, 5), (:a, 4), (:b, 3), (:c, 2), (:d, 1), (:c, 0)],
  ]
  check_upgrade(each(trips).map(((to, minute)) => OldMove { is_of_spare: true, to, minute }))
}

test "a move that an older build makes halfway through the upgrade comes after the old ones" {
  before: List<Sql> = [museum.hall_rows, "alter table swap_move disable trigger number_move"]
  halfway: List<Sql> = ["alter table swap_move enable trigger number_move"]
  tangled = old_swap(102, 1, "B", 2) + old_swap(101, 1, "A", 1)
  inserts = before + tangled + halfway + old_swap(100, 1, "C", 0)
  museum.with_old_rows(:numbering_only_new_moves, inserts, () => {
    expect swaps_in(history(museum.admin(), 1)) == [102, 101, 100]
  })
}
