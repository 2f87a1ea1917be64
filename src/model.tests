// Runs generated days at the museum on the server and on a plain model of the spec, and compares
// every reply and what each leaves behind. The model calls none of the server's code.
import json
import random
import server/scenarios { Reply }
import ./museum { admin, in_slot }
import ./plain_plan { Collection }

with scenarios

table Machine | id: Int {
  loom        | 1
  press       | 2
}

table Slot    | id: Int | machine: Machine | takes: Str {
  loom_left   | 1       | :loom            | "valve"
  loom_right  | 2       | :loom            | "valve"
  loom_drive  | 3       | :loom            | "belt"
  press_left  | 4       | :press           | "valve"
  press_right | 5       | :press           | "valve"
}

table Part    | id: Int | kind: Str | first_home: Slot? {
  loom_valve  | 1       | "valve"   | :loom_left
  loom_belt   | 2       | "belt"    | :loom_drive
  press_valve | 3       | "valve"   | :press_left
  spare_valve | 4       | "valve"   | none
}

// A place of none is the shelf.
type Move = (Part, Slot?)
data Moves { first: Move, second: Move?, third: Move? }

fn Moves.list(self) -> List<Move> { [some(@first), @second, @third].filter_map(move => move) }

type Action =
  | propose(Moves)
  | approve_oldest
  | swap_now(Moves)
  | exchange(Part, Part)
  | send_home(Machine)
  | lend(Machine)
  | bring_back(Machine)
  | correct(Part, Slot?)
  | file_recall(Machine)
  | recall_now(Machine)

type Actions = List<Action> where it.size <= 14

type Model {
  places: List<Slot?> = Part.all.map(part => part.first_home),
  homes: List<List<Slot?>> = Part.all.map(part => [part.first_home]),  // All that each has had.
  loans: Map<Machine, Int> = Map(),
  waiting: List<(Int, List<Move>)> = [],
  recalls: Map<Int, Machine> = Map(),  // The swaps that are recalls.
  trips: List<Trip> = [],
}

data Trip { part: Part, from: Slot?, to: Slot?, swap: Int }

fn Model.home(self, part: Part) -> Slot? {
  homes = @homes[Int(part)]
  homes[homes.size - 1]
}

fn Model.originals(self, machine: Machine) -> List<Part> {
  Part.all.filter(part => @home(part)?.machine == machine)
}

fn Model.missing(self, machine: Machine) -> List<Part> {
  @originals(machine).filter(part => @places[Int(part)]?.machine != machine)
}

fn holders(places: [Slot?], slot: Slot) -> List<Part> {
  Part.all.filter(part => places[Int(part)] == slot)
}

fn is_sensible(moves: [Move]) -> Bool {
  moves.all(
    ((part, to)) => moves.count(other => other.0 == part) == 1 and match to {
      some(slot) => slot.takes == part.kind and moves.count(other => other.1 == slot) == 1
      none => true
    }
  )
}

fn place_json(place: Slot?) -> Text {
  match place {
    some(slot) => "\{\"slot\":{slot.id}}"
    none => `{"shelf":"A"}`
  }
}

fn send(moves: [Move]) -> Reply {
  museum.propose(
    admin(),
    moves.map(
      ((part, to)) => (
        part.id,
        match to {
          some(slot) => in_slot(slot.id)
          none => :shelf("A")
        },
      )
    ),
  )
}

// Returns the swap's id, unless it's refused.
fn propose(moves: [Move]) -> Int? {
  reply = send(moves)
  expect reply.status() == if is_sensible(moves) { 201 } else { 422 }
  if is_sensible(moves) { reply.int_at("id") } else { none }
}

// A swap that's refused goes to the back of the line.
fn Model.approve(edit self, id: Int, moves: [Move]) {
  var after = copy @places
  for (part, to) in moves { after[Int(part)] = to }
  is_possible = Slot.all.all(slot => {
    holders(after, slot).size <= 1
      and (not @loans.has(slot.machine) or holders(after, slot) == holders(@places, slot))
  })

  leaves_missing = @recalls.get(id) is some(machine)
    and @originals(machine).any(part => after[Int(part)]?.machine != machine)
  fetches_stranger = @recalls.get(id) is some(machine)
    and moves.any(((part, to)) => to?.machine == machine and not @originals(machine).has(part))
  is_allowed = is_possible and not leaves_missing and not fetches_stranger

  reply = museum.approve(admin(), id)
  expect reply.status() == if is_allowed { 200 } else { 409 }
  expect museum.is_refusal(reply, 409, "parts_missing") == (is_possible and leaves_missing)
  expect museum.is_refusal(reply, 409, "home_changed")
    == (is_possible and not leaves_missing and fetches_stranger)

  swap = admin().get("/swaps/{id}")
  expect swap.json_at("recall_of")
    == (@recalls.get(id).map(recalled => "{recalled.id}") else "null")
  expect swap.text_at("status") == if is_allowed { "approved" } else { "proposed" }
  expect swap.int_at("moves.size") == moves.size
  for at, (part, to) in moves {
    expect swap.int_at("moves.{at}.part_id") == part.id
    expect swap.json_at("moves.{at}.to") == place_json(to)
    if is_allowed {
      from = @places[Int(part)]
      expect swap.json_at("moves.{at}.from") == place_json(from)
      if from != to { @trips.push(Trip { part, from, to, swap: id }) }
    }
  }

  if is_allowed { @places = after } else { @waiting.push((id, copy moves)) }
  for (part, _) in moves { @compare_history(part) }
}

fn names_json(place: Slot?) -> Text {
  slot = place else return "null"
  json.object()
    .put("machine_id", slot.machine.id)
    .put("machine_name", slot.machine.name)
    .put("slot_name", slot.name)
    .finish()
}

fn Model.compare_history(self, part: Part) {
  page = json.parse(admin().get("/parts/{part.id}/history").body)
  entries = page.at("items").items().list()
  trips = @trips.filter(trip => trip.part == part)
  expect entries.size == trips.size
  for at, trip in trips {
    entry = entries[at]
    expect entry.at("swap_id").int() == trip.swap
    for (end, place) in [("from", trip.from), ("to", trip.to)] {
      expect entry.at(end).json() == place_json(place)
      expect entry.at("{end}_in").json() == names_json(place)
    }
  }
}

fn Model.swap_now(edit self, moves: [Move]) {
  if propose(moves) is some(id) { @approve(id, moves) }
}

fn Model.collection(self) -> Collection {
  Collection {
    slots: Slot.all.map(slot => plain_plan.Slot {
      id: slot.id,
      machine: slot.machine.id,
      takes: slot.takes,
    }),
    parts: Part.all.map(part => plain_plan.Part {
      id: part.id,
      kind: part.kind,
      home: @home(part)?.id,
      slot: @places[Int(part)]?.id,
    }),
    lent: @loans.map((machine, _) => machine.id),
  }
}

// Returns the swap's id and its moves, unless it's refused.
fn Model.file_recall(edit self, machine: Machine) -> (Int, List<Move>)? {
  plan = @collection().plan(machine.id)
  expect plain_plan.plan_in(museum.plan_of(admin(), machine.id, "A")) == plan

  reply = museum.recall(admin(), machine.id, "A")
  if plan.refusal() is some(code) {
    expect museum.is_refusal(reply, 409, code)
    return none
  }

  id = museum.created(reply)
  @recalls[id] = machine
  (id, plan.moves.map(((part, to)) => (Part.all[part - 1], to.map(slot => Slot.all[slot - 1]))))
}

// Returns the status and the code of the first refusal that applies.
fn Model.refusal_to_correct(self, part: Part, home: Slot?) -> (Int, Text)? {
  if home is some(slot) and slot.takes != part.kind { return (422, "wrong_type") }
  if home == @home(part) { return (409, "same_home") }
  for lent, _ in @loans {
    if @home(part)?.machine == lent or home?.machine == lent { return (409, "on_loan") }
  }

  if home is not none and Part.all.any(other => @home(other) == home) { return (409, "home_taken") }
  none
}

fn id_json(slot: Slot?) -> Text { slot.map(known => "{known.id}") else "null" }

fn Model.correct(edit self, part: Part, home: Slot?) {
  reply = museum.correct(admin(), part.id, home?.id)
  if @refusal_to_correct(part, home) is some((status, code)) {
    expect museum.is_refusal(reply, status, code)
  } else {
    expect reply.status() == 201
    @homes[Int(part)].push(home)
  }

  (record, homes) = (admin().get("/parts/{part.id}/corrections"), @homes[Int(part)])
  expect record.int_at("items.size") == homes.size - 1
  for at in 0..homes.size - 1 {
    expect record.json_at("items.{at}.old_home_slot_id") == id_json(homes[at])
    expect record.json_at("items.{at}.new_home_slot_id") == id_json(homes[at + 1])
  }
}

fn Model.take_action(edit self, action: Action) {
  match action {
    :propose(moves) => if propose(moves.list()) is some(id) { @waiting.push((id, moves.list())) }
    :approve_oldest => if not @waiting.is_empty() {
      (id, moves) = @waiting.remove(0)
      @approve(id, moves)
    }
    :swap_now(moves) => @swap_now(moves.list())
    :exchange(a, b) => @swap_now([(a, @places[Int(b)]), (b, @places[Int(a)])])
    :send_home(machine) => if not @originals(machine).is_empty() {
      @swap_now(@originals(machine).map(part => (part, @home(part))))
    }
    :correct(part, home) => @correct(part, home)
    :file_recall(machine) => if @file_recall(machine) is some(filed) { @waiting.push(filed) }
    :recall_now(machine) => if @file_recall(machine) is some((id, moves)) {
      @approve(id, moves)
      expect @missing(machine).is_empty()
    }
    :lend(machine) => {
      reply = museum.lend(admin(), machine.id)
      is_clear = @missing(machine).is_empty() and not @loans.has(machine)
      expect reply.status() == if is_clear { 201 } else { 409 }
      if is_clear { @loans[machine] = reply.int_at("id") }
    }
    :bring_back(machine) => if @loans.swap_remove(machine) is some(id) {
      expect admin().post("/loans/{id}/return", "").status() == 200
    }
  }
}

fn Model.compare_with_server(self) {
  parts = admin().get("/parts")
  for at, place in @places {
    expect parts.json_at("items.{at}.place") == place_json(place)
    expect parts.json_at("items.{at}.home_slot_id") == id_json(@home(Part.all[at]))
  }

  for machine in Machine.all {
    reply = admin().get("/machines/{machine.id}/missing")
    listed = List.filled_by(reply.int_at("items.size"), at => reply.int_at("items.{at}.id"))
    expect listed == @missing(machine).map(part => part.id)
    if @loans.has(machine) { expect listed.is_empty() }
    for at, part in @missing(machine) {
      place = @places[Int(part)]
      expect reply.json_at("items.{at}.place") == place_json(place)
      if place is some(slot) {
        expect reply.int_at("items.{at}.found_in.machine_id") == slot.machine.id
        expect reply.text_at("items.{at}.found_in.slot_name") == slot.name
      } else {
        expect reply.json_at("items.{at}.found_in") == "null"
      }
    }
  }
}

fn register_collection() {
  for machine in Machine.all { expect museum.new_machine(machine.name) == machine.id }
  for slot in Slot.all {
    expect museum.new_slot(slot.machine.id, slot.name, slot.takes) == slot.id
  }

  for part in Part.all {
    home = part.first_home?.id
    expect museum.new_part(home, home.map(in_slot) else :shelf("A"), part.kind) == part.id
  }
}

fn play(actions: [Action]) {
  museum.with_server(() => {
    register_collection()
    var model = Model {}
    for action in actions {
      model.take_action(action)
      model.compare_with_server()
    }

    for part in Part.all { model.compare_history(part) }
  })
}

test "the server agrees with a plain model of the spec" (actions: Actions) {
  set_time_limit(5m)
  play(actions)
}

fn just(part: Part, to: Slot?) -> Moves { Moves { first: (part, to), second: none, third: none } }

// The loom's recall fetches one original from the press and one from the shelf. The part that's in
// their way is the press's, a spare, or another of the loom's own.
type Displaced = borrowed | spare | original

type Change = correct(Part, Slot?) | move(Part, Slot?)
type Changes = List<Change> where it.size <= 5

// A generated day seldom changes the very parts that a waiting recall names.
test "a recall is judged by the homes and places at its approval" (
  displaced: Displaced,
  changes: Changes,
) {
  set_time_limit(5m)
  var actions: List<Action> = [
    :swap_now(Moves {
      first: (:loom_valve, :press_right),
      second: (:loom_belt, none),
      third: (if displaced == :borrowed { :press_valve } else { :spare_valve }, :loom_left),
    }),
  ]
  if displaced == :original { actions.push(:correct(:spare_valve, :loom_right)) }
  actions.push(:file_recall(:loom))
  for change in changes {
    actions.push(match change {
      :correct(part, home) => :correct(part, home)
      :move(part, to) => :swap_now(just(part, to))
    })
  }

  actions.push(:approve_oldest)
  play(actions)
}

fn pick<T: Copy + Owned>(edit rng: random.Rng, choices: [T]) -> T {
  choices[rng.below(choices.size)]
}

fn random_move(edit rng: random.Rng) -> Move {
  (pick(edit rng, Part.all), Slot.all.get(rng.below(Slot.all.size + 2)))
}

fn random_action(edit rng: random.Rng) -> Action {
  second = if rng.below(2) == 0 { some(random_move(edit rng)) } else { none }
  moves = Moves { first: random_move(edit rng), second, third: none }
  machine = pick(edit rng, Machine.all)
  match rng.below(9) {
    0 => :propose(moves)
    1 => :approve_oldest
    2 | 3 | 4 => :swap_now(moves)
    5 => :exchange(pick(edit rng, Part.all), pick(edit rng, Part.all))
    6 => :send_home(machine)
    7 => :lend(machine)
    else => :bring_back(machine)
  }
}

// Generated lists are short, and seldom get as far as a swap that meets a loan.
test "the server agrees with the model through a long day" {
  set_time_limit(5m)
  var rng = random.new(1851), actions = List<Action>()
  for _ in 0..300 { actions.push(random_action(edit rng)) }
  play(actions)
}

test "the server agrees with the model through a long day with corrections" {
  set_time_limit(5m)
  var rng = random.new(1862), actions = List<Action>()
  for _ in 0..150 {
    actions.push(random_action(edit rng))
    (part, home) = random_move(edit rng)
    actions.push(:correct(part, home))
  }

  play(actions)
}

// Recalls wait while parts are moved, homes are corrected and machines are lent.
test "the server agrees with the model through a long day with recalls" {
  set_time_limit(5m)
  var rng = random.new(1873), actions = List<Action>()
  for _ in 0..300 {
    (part, slot) = random_move(edit rng)
    machine = pick(edit rng, Machine.all)
    actions.push(match rng.below(14) {
      0 | 1 | 2 | 3 => :swap_now(just(part, slot))
      4 => :exchange(part, pick(edit rng, Part.all))
      5 => :correct(part, slot)
      6 => :lend(machine)
      7 | 8 => :bring_back(machine)
      9 => :recall_now(machine)
      10 | 11 => :file_recall(machine)
      else => :approve_oldest
    })
  }

  play(actions)
}
