// A slow, plain model of a recall's plan, which follows the rules in NOTES.md. It calls none of the
// server's code.
import json
import random
import server/scenarios { Reply }

pub data Slot { id: Int, machine: Int, takes: Text }
pub data Part { id: Int, kind: Text, home: Int?, slot: Int? }  // With no slot, it's on a shelf.

// The slots and the parts are in order of id.
pub data Collection { slots: List<Slot>, parts: List<Part>, lent: List<Int> = [] }

// These are all ids. A move is a part and its new slot, or none for the shelf.
pub data Plan {
  moves: List<(Int, Int?)>,
  blocked: List<Int>,
  emptied: List<Int>,
  borrowed: List<Int>,
}

pub fn Collection.machine_of(self, slot: Int?) -> Int? {
  @slots.first_where(known => known.id == slot)?.machine
}

pub fn Collection.is_lent(self, slot: Int?) -> Bool {
  @machine_of(slot) is some(machine) and @lent.has(machine)
}

pub fn Collection.missing(self, machine: Int) -> List<Part> {
  @parts.filter(part => @machine_of(part.home) == machine and @machine_of(part.slot) != machine)
}

fn holds(parts: [Part], slot: Int?) -> Bool { parts.any(part => part.slot == slot) }

type Moves = Map<Int, Int?>

fn moved(parts: [Part], moves: Moves) -> List<Part> {
  parts.map(part => Part { ..copy part, slot: moves.get(part.id) else part.slot })
}

// The parts that have no move yet, and are in a slot that another is sent to.
fn displaced(parts: [Part], moves: Moves) -> List<Part> {
  parts.filter(part => {
    part.slot is not none and not moves.has(part.id) and moves.values().has(part.slot)
  })
}

pub fn Collection.plan(self, machine: Int) -> Plan {
  var moves = Moves(), blocked = List<Int>()
  for part in @missing(machine) {
    if @is_lent(part.slot) { blocked.push(part.id) } else { moves[part.id] = part.home }
  }

  for _ in @parts {
    for part in displaced(@parts, moves) {
      if @machine_of(part.home) == machine { moves[part.id] = part.home }
    }
  }

  for part in displaced(@parts, moves) {
    if part.home is not none and not holds(moved(@parts, moves), part.home) {
      moves[part.id] = part.home
    }
  }

  for part in displaced(@parts, moves) {
    vacated =
      @slots.filter(slot => holds(@parts, slot.id) and not holds(moved(@parts, moves), slot.id))
    moves[part.id] =
      vacated.first_where(slot => slot.machine != machine and slot.takes == part.kind)?.id
  }

  after = moved(@parts, moves)
  Plan {
    moves: after.filter(part => moves.has(part.id)).map(part => (part.id, part.slot)),
    blocked,
    emptied: @slots.map(slot => slot.id).filter(id => holds(@parts, id) and not holds(after, id)),
    borrowed: after
      .filter(part => part.home is not none and @machine_of(part.home) != machine)
      .filter(part => @machine_of(part.slot) == machine)
      .map(part => part.id),
  }
}

// The code that filing it is refused with, if any. The models' plans are never too long.
pub fn Plan.refusal(self) -> Text? {
  if not @blocked.is_empty() { return "on_loan" }
  if @moves.is_empty() { "nothing_missing" } else { none }
}

fn ids_in(list: json.Node, field: Str) -> List<Int> {
  list.items().map(item => item.at(field).int())
}

// Reads the moves of a plan or of a swap.
pub fn moves_in(reply: Reply) -> List<(Int, Int?)> {
  body = json.parse(reply.body)
  body.at("moves")
    .items()
    .map(move => (move.at("part_id").int(), move.at("to").at("slot").opt_int()))
}

pub fn plan_in(reply: Reply) -> Plan {
  body = json.parse(reply.body)
  Plan {
    moves: moves_in(reply),
    blocked: ids_in(body.at("blocked"), "id"),
    emptied: ids_in(body.at("emptied"), "slot_id"),
    borrowed: ids_in(body.at("borrowed"), "id"),
  }
}

pub const machine_count = 4

// Usually takes one of the slots of this kind, at random.
fn take_slot(edit rng: random.Rng, edit free: List<Slot>, kind: Str) -> Int? {
  if rng.below(5) == 0 { return none }
  rng.shuffle(edit free)
  free.swap_remove(try free.find_where(slot => slot.takes == kind)).id
}

fn random_kind(edit rng: random.Rng) -> Text {
  if rng.below(4) == 0 { "belt" } else { "valve" }
}

// Parts are scattered over the machines, and the last of those is lent if it's whole.
pub fn random_collection(seed: u32) -> Collection {
  var rng = random.new(seed)
  slots = List.filled_by(4 + rng.below(20), at => Slot {
    id: at + 1,
    machine: 1 + rng.below(machine_count),
    takes: random_kind(edit rng),
  })

  // Half of the time the last machine has no originals, so that it's often lent.
  last_owner = machine_count - rng.below(2)
  var homes = slots.filter(slot => slot.machine <= last_owner), places = copy slots
  parts = List.filled_by(slots.size + 2, at => {
    kind = random_kind(edit rng)
    (home, slot) = (take_slot(edit rng, edit homes, kind), take_slot(edit rng, edit places, kind))
    Part { id: at + 1, kind, home, slot }
  })

  var collection = Collection { slots, parts }
  if collection.missing(machine_count).is_empty() { collection.lent.push(machine_count) }
  collection
}
