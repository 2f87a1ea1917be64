// Works out the moves that bring a machine's missing originals back, given where the parts are.
import ./access { MachineId, PartId, SlotId }
import ./fields { Name }
import ./layout { Layout, Moves }

// The collection as it stands, or the share of it that a recall could touch: the machine's
// originals, the parts that are in it, the parts that are in any of their homes, and each slot that
// is the place or the home of one of those.
pub data Survey {
  machine: MachineId,  // The one whose originals are recalled.
  layout: Layout,
  homes: Map<PartId, SlotId>,  // A spare has none.
  machines: Map<SlotId, MachineId>,
}

// Each of these is in order of id.
pub data Plan {
  moves: Moves,
  blocked: List<PartId>,   // Missing originals that are in a lent machine, and stay there.
  emptied: List<SlotId>,   // Slots that hold a part now, and wouldn't.
  borrowed: List<PartId>,  // Other machines' originals that would still be in this one.
}

pub fn Survey.plan(self, shelf: Name) -> Plan {
  moves = @moves(shelf)
  ids = @layout.parts.keys().sorted_by(id => id.value)
  Plan {
    moves: Map.of(ids.filter(id => moves.has(id)), id => (id, copy moves[id])),
    blocked: ids.filter(id => @is_missing(id) and @is_away(id)),
    emptied: @emptied_by(moves),
    borrowed: ids.filter(id => @is_borrowed(id) and not moves.has(id)),
  }
}

// ## Where a part is, and whose it is

fn Survey.slot_of(self, id: PartId) -> SlotId? { (try @layout.parts.get(id)).place.slot_id() }

fn Survey.host_of(self, id: PartId) -> MachineId? { @machines.get(try @slot_of(id)) }

fn Survey.owner_of(self, id: PartId) -> MachineId? { @machines.get(try @homes.get(id)) }

fn Survey.is_missing(self, id: PartId) -> Bool {
  @owner_of(id) == @machine and @host_of(id) != @machine
}

fn Survey.is_borrowed(self, id: PartId) -> Bool {
  @host_of(id) == @machine and @owner_of(id) is some(owner) and owner != @machine
}

// Whether the part is in a lent machine.
fn Survey.is_away(self, id: PartId) -> Bool {
  @slot_of(id) is some(slot_id) and @layout.slots[slot_id].is_on_loan
}

// The part that's in each slot that has one.
type Holders = Map<SlotId, PartId>

fn Survey.holders(self) -> Holders {
  var holders = Holders()
  for id, part in @layout.parts {
    if part.place is :slot(slot_id) { holders[slot_id] = id }
  }

  holders
}

// ## The moves

fn Survey.moves(self, shelf: Name) -> Moves {
  holders = @holders()
  homing = @homing_originals(holders)
  var moves = Moves()
  for id in homing { moves[id] = :slot(@homes[id]) }

  // Each other displaced part goes to its own home, if that's empty or is being vacated.
  var stranded = List<PartId>()
  for id in homing {
    displaced = holders.get(@homes[id]) else continue
    if homing.has(displaced) { continue }
    if @homes.get(displaced) is some(home)
        and (not holders.has(home) or homing.has(holders[home])) {
      moves[displaced] = :slot(home)
    } else {
      stranded.push(displaced)
    }
  }

  // The rest keep other machines running, where they fit. Each type's slots are listed from the
  // highest id down, so that the lowest is taken first.
  var vacancies = @emptied_by(moves).reversed().group_by(id => copy @layout.slots[id].part_type)
  for id in stranded.sorted_by(id => id.value) {
    vacancy = vacancies.get_or_insert(@layout.parts[id].part_type, []).pop()
    moves[id] = if vacancy is some(slot_id) { :slot(slot_id) } else { :shelf(shelf) }
  }

  moves
}

// The machine's originals that go to their homes: each missing one that isn't blocked, any that one
// of those displaces, and so on.
fn Survey.homing_originals(self, holders: Holders) -> Set<PartId> {
  var homing = Set<PartId>()
  var waiting = @layout.parts.keys().filter(id => @is_missing(id) and not @is_away(id))
  while waiting.pop() is some(id) {
    if not homing.add(id) { continue }
    if holders.get(@homes[id]) is some(displaced) and @owner_of(displaced) == @machine {
      waiting.push(displaced)
    }
  }

  homing
}

// The slots that a part leaves and none enters, in order of id.
fn Survey.emptied_by(self, moves: Moves) -> List<SlotId> {
  entered = Set.of(moves.filter_map((_, to) => to.slot_id()))
  left = moves.filter_map((id, _) => @slot_of(id))
  left.filter(id => not entered.has(id)).sorted_by(id => id.value)
}
