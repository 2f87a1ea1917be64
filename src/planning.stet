// Works out the moves that bring a machine's missing originals back, given where the parts are.
import ./access { MachineId, PartId, SlotId }
import ./fields { Name }
import ./layout { Layout, Moves, Place }

part proofs/planning

// The collection as it stands, or the share of it that a recall could touch: the machine's
// originals, the parts that are in it, the parts that are in any of their homes, and each slot that
// is the place or the home of one of those.
pub data Survey {
  machine: MachineId,  // The one whose originals are recalled.
  layout: Layout,
  homes: Map<PartId, SlotId>,  // A spare has none.
  machines: Map<SlotId, MachineId>,
}

// Each of these is in order of id.
pub data Plan {
  moves: Moves,
  blocked: List<PartId>,   // Missing originals that are in a lent machine, and stay there.
  emptied: List<SlotId>,   // Slots that hold a part now, and wouldn't.
  borrowed: List<PartId>,  // Other machines' originals that would still be in this one.
}

// ## The rules

// What the database guarantees of any rows that are loaded.
spec fn Survey.is_sound(self) -> Bool {
  @places_are_sound() and @homes_are_sound() and @loans_are_sound()
}

// An installed part fits its slot, and has that to itself.
spec fn Survey.places_are_sound(self) -> Bool {
  every id, part in @layout.parts {
    if part.place is :slot(slot_id) {
      @fits(id, slot_id)
        and every other_id, other in @layout.parts { other_id == id or other.place != part.place }
    }
  }
}

// An original fits its home, and has that to itself.
spec fn Survey.homes_are_sound(self) -> Bool {
  every id, home in @homes {
    @fits(id, home) and every other_id, other in @homes { other_id == id or other != home }
  }
}

// A machine is lent with all of its slots, and all of its originals in them.
spec fn Survey.loans_are_sound(self) -> Bool {
  every slot_id, slot in @layout.slots {
    if slot.is_on_loan {
      (every other_id, other in @layout.slots {
        other.is_on_loan or @machines.get(other_id) != @machines.get(slot_id)
      })
        and every id, part in @layout.parts {
          if @homes.get(id) == slot_id { @machine_at(part.place) == @machines.get(slot_id) }
        }
    }
  }
}

spec fn Survey.fits(self, id: PartId, slot_id: SlotId) -> Bool {
  @machines.has(slot_id)
    and @layout.parts.get(id) is some(part)
    and @layout.slots.get(slot_id) is some(slot)
    and slot.part_type == part.part_type
}

spec fn Survey.allows(self, moves: Moves) -> Bool {
  @layout.all_fit(moves)
    and @layout.leaves_no_slot_shared(moves)
    and @layout.leaves_loans_alone(moves)
}

spec fn Survey.machine_at(self, place: Place) -> MachineId? {
  if place is :slot(id) { @machines.get(id) } else { none }
}

spec fn Survey.belongs_to(self, id: PartId, machine: MachineId) -> Bool {
  @homes.get(id) is some(home) and @machines.get(home) == machine
}

spec fn Survey.is_blocked(self, id: PartId) -> Bool {
  @belongs_to(id, @machine)
    and @layout.parts.get(id)?.place is some(:slot(slot_id))
    and @machines.get(slot_id) != @machine
    and @layout.slots.get(slot_id)?.is_on_loan == true
}

// ## The plan

pub fn Survey.plan(self, shelf: Name) -> Plan {
  // Its moves could be approved as things stand. So none is into, out of or within a lent machine.
  claim if @is_sound() { @layout.obstacle(result.moves) is none }

  // It never moves another machine's original that's in that machine.
  claim every id, part in @layout.parts {
    if @machine_at(part.place) is some(host) and host != @machine and @belongs_to(id, host) {
      not result.moves.has(id)
    }
  }

  // It leaves each of the machine's originals in the machine, unless that's listed as blocked.
  claim every id, part in @layout.parts {
    if @belongs_to(id, @machine) and not result.blocked.has(id) {
      @machine_at(result.moves.get(id) else part.place) == @machine
    }
  }

  // It sends nothing else to the machine, so its approval isn't refused for that.
  claim every id, to in result.moves {
    if @is_sound() and @machine_at(to) == @machine { @belongs_to(id, @machine) }
  }

  // An original is listed as blocked exactly when it's in another machine that's lent.
  claim every id: PartId { result.blocked.has(id) == @is_blocked(id) }

  var moves = @send_home(shelf)
  @refill(edit moves)

  Plan {
    moves: in_order(moves),
    blocked: @blocked(),
    emptied: @emptied_by(moves),
    borrowed: @part_ids().filter(id => @is_borrowed(id) and not moves.has(id)),
  }
}

fn Survey.part_ids(self) -> List<PartId> { @layout.parts.keys().sorted_by(id => id.value) }

fn Survey.blocked(self) -> List<PartId> {
  claim every id: PartId { result.has(id) == @is_blocked(id) }

  @part_ids().filter(id => @is_missing(id) and @is_in_lent_machine(id))
}

fn in_order(moves: Moves) -> Moves {
  claim every id: PartId { result.get(id) == moves.get(id) }
  claim every id: PartId { result.has(id) == moves.has(id) }

  Map.of(moves.keys().sorted_by(id => id.value), id => (id, copy moves[id]))
}

// ## Where a part is, and whose it is

fn Survey.slot_of(self, id: PartId) -> SlotId? { (try @layout.parts.get(id)).place.slot_id() }

fn Survey.host_of(self, id: PartId) -> MachineId? { @machines.get(try @slot_of(id)) }

fn Survey.owner_of(self, id: PartId) -> MachineId? { @machines.get(try @homes.get(id)) }

fn Survey.is_missing(self, id: PartId) -> Bool {
  @owner_of(id) == @machine and @host_of(id) != @machine
}

fn Survey.is_borrowed(self, id: PartId) -> Bool {
  @host_of(id) == @machine and @owner_of(id) is some(owner) and owner != @machine
}

fn Survey.is_in_lent_machine(self, id: PartId) -> Bool {
  @slot_of(id) is some(slot_id) and @is_lent(slot_id)
}

fn Survey.is_lent(self, id: SlotId) -> Bool { @layout.slots.get(id)?.is_on_loan == true }

// The part that's in each slot that has one.
type Holders = Map<SlotId, PartId>

fn Survey.holders(self) -> Holders {
  claim @are_holders(result)

  var holders = Holders()
  for id, part in @layout.parts {
    if part.place is :slot(slot_id) { holders[slot_id] = id }
  }

  holders
}

// ## The moves

// The machine's originals that go to their homes: each missing one that isn't blocked, any that one
// of those displaces, and so on.
fn Survey.homing_originals(self, holders: Holders) -> Set<PartId> {
  proved require @are_holders(holders)
  claim every id in result { @may_go_home(id) }
  claim every id, _ in @layout.parts {
    if @is_missing(id) and not @is_in_lent_machine(id) { result.has(id) }
  }

  claim every id in result {
    if @displaced_original(holders, id) is some(displaced) { result.has(displaced) }
  }

  claim every id in result { @is_missing(id) or @is_in_the_way(result, id) }

  var homing = Set<PartId>()
  var waiting = @layout.parts.keys().filter(id => @is_missing(id) and not @is_in_lent_machine(id))
  while waiting.pop() is some(id) {
    invariant every next in waiting { @may_go_home(next) }
    invariant every done in homing { @may_go_home(done) }
    invariant every next in waiting { @is_missing(next) or @is_in_the_way(homing, next) }
    invariant every done in homing { @is_missing(done) or @is_in_the_way(homing, done) }
    invariant every part, _ in @layout.parts {
      if @is_missing(part) and not @is_in_lent_machine(part) {
        homing.has(part) or waiting.has(part)
      }
    }

    invariant every done in homing {
      if @displaced_original(holders, done) is some(next) { homing.has(next) or waiting.has(next) }
    }

    if not homing.add(id) { continue }
    if @displaced_original(holders, id) is some(displaced) { waiting.push(displaced) }
  }

  homing
}

// The part that's in this one's home, if that's one of the machine's originals.
fn Survey.displaced_original(self, holders: Holders, id: PartId) -> PartId? {
  holder = try holders.get(try @homes.get(id))
  if @owner_of(holder) == @machine { holder } else { none }
}

// Sends the originals home. Each other part that they displace goes to its own home, if that's
// empty or is being vacated, and otherwise to the shelf.
fn Survey.send_home(self, shelf: Name) -> Moves {
  claim if @is_sound() { @allows(result) }
  claim every id, to in result {
    if @belongs_to(id, @machine) { @machine_at(to) == @machine } else { @host_of(id) == @machine }
  }

  claim every id, _ in @layout.parts {
    if @is_missing(id) and not @is_in_lent_machine(id) { result.has(id) }
  }

  claim every id, to in result {
    if @machine_at(to) == @machine { @belongs_to(id, @machine) }
  }

  // It empties none of the machine's slots.
  claim every id, _ in result {
    if @host_of(id) == @machine {
      any _, to in result { to.slot_id() == @slot_of(id) }
    }
  }

  holders = @holders()
  homing = @homing_originals(holders)
  var moves = Moves()
  for id in homing {
    invariant every part, to in moves { @is_sent_home(holders, homing, part, to) }
    invariant every part, _ in moves { homing.has(part) or @is_in_the_way(homing, part) }
    invariant every done in homing {
      if not _rest.has(done) { moves.has(done) and @clears(holders, homing, moves, done) }
    }

    home = @homes[id]
    moves[id] = :slot(home)
    displaced = holders.get(home) else continue
    if homing.has(displaced) { continue }
    own_home = @free_home(holders, homing, displaced)
    moves[displaced] = if own_home is some(slot_id) { :slot(slot_id) } else { :shelf(shelf) }
  }

  proof sending_home_is_allowed(self, holders, homing, moves)
  moves
}

// The part's home, if that's empty or one of the homing originals leaves it.
fn Survey.free_home(self, holders: Holders, homing: Set<PartId>, id: PartId) -> SlotId? {
  home = try @homes.get(id)
  if holders.get(home) is some(holder) and not homing.has(holder) { none } else { home }
}

// Sends parts to the slots that the moves would empty, and not to the shelf, to keep those machines
// running. Among the parts and the slots of one type, the lowest ids are paired first.
fn Survey.refill(self, edit moves: Moves) {
  claim if @is_sound() and @allows(old moves) { @allows(moves) }
  claim every id: PartId {
    moves.get(id) == (old moves).get(id) or (old moves).get(id) is some(:shelf(_))
  }

  claim every id: PartId { moves.has(id) == (old moves).has(id) }
  claim every id, to in moves {
    (old moves).get(id) == to or to is :slot(slot_id) and @is_emptied(old moves, slot_id)
  }

  shelved = moves.keys().filter(id => moves[id] is :shelf(_)).sorted_by(id => id.value)
  var queues = shelved.reversed().group_by(id => copy @layout.parts[id].part_type)
  prove every part_type, queue in queues {  // This saves the prover a long search.
    every id in queue {
      shelved.has(id) and @layout.parts.get(id)?.part_type == part_type
    }
  }

  emptied = @emptied_by(moves)
  for at, slot_id in emptied {
    invariant every part_type, queue in queues {
      every id in queue {
        (old moves).get(id) is some(:shelf(_)) and @layout.parts.get(id)?.part_type == part_type
      }
    }

    invariant every id: PartId {
      moves.get(id) == (old moves).get(id) or (old moves).get(id) is some(:shelf(_))
    }

    invariant every id, to in moves {
      (old moves).get(id) == to or to is :slot(entered) and emptied.has(entered)
    }

    invariant every id, _ in old moves { moves.has(id) }
    invariant every later in at..emptied.size {
      every _, to in moves { to != :slot(emptied[later]) }
    }

    invariant if @is_sound() and @allows(old moves) { @allows(moves) }

    edit queue = queues.get(@layout.slots[slot_id].part_type) else continue
    id = queue.pop() else continue
    spec before = moves
    moves[id] = :slot(slot_id)
    proof if @is_sound() and @allows(old moves) {
      refilling_is_allowed(self, before, moves, id, slot_id)
    }
  }
}

// The slots that a part leaves and none enters, in order of id.
fn Survey.emptied_by(self, moves: Moves) -> List<SlotId> {
  claim result.all_distinct(id => id)
  claim every slot_id: SlotId { result.has(slot_id) == @is_emptied(moves, slot_id) }

  var left = Set<SlotId>(), entered = Set<SlotId>()
  for id, to in moves {
    invariant every slot_id in left {
      any part, _ in moves { @slot_of(part) == slot_id }
    }

    invariant every slot_id in entered {
      any _, place in moves { place == :slot(slot_id) }
    }

    invariant every part, place in moves {
      if not _rest.has(part) {
        (if @slot_of(part) is some(slot_id) { left.has(slot_id) })
          and if place is :slot(slot_id) { entered.has(slot_id) }
      }
    }

    if @slot_of(id) is some(slot_id) { left.add(slot_id) }
    if to is :slot(slot_id) { entered.add(slot_id) }
  }

  left.difference(entered).keys().sorted_by(id => id.value)
}
