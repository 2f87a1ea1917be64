// Decides whether some moves can be made, given where the parts are. The moves happen all at once,
// so only their outcome is judged: two parts can change places, and the order never matters.
import json { Json }
import ./access { PartId, SlotId }
import ./fields { Name }

// In JSON, `{"slot": 7}` or `{"shelf": "B2"}`. A shelf is just a label, and holds any number.
pub type Place = slot(SlotId) | shelf(Name)
pub Place is Json

pub fn Place.slot_id(self) -> SlotId? {
  if self is :slot(id) { id } else { none }
}

pub fn Place.shelf_name(self) -> Name? {
  if self is :shelf(name) { name } else { none }
}

// Where each of some parts is to go.
pub type Moves = Map<PartId, Place>

pub data Part { part_type: Text, place: Place }
pub data Slot { part_type: Text, is_on_loan: Bool }

// The collection as it stands, or the share of it that some moves touch: their parts, the slots
// that those leave and enter, and the parts that are in those slots.
pub data Layout { parts: Map<PartId, Part>, slots: Map<SlotId, Slot> }

pub type Obstacle =
  | unknown_part(PartId)
  | unknown_slot(SlotId)
  | wrong_type(SlotId)
  | slot_named_twice(SlotId)
  | slot_taken(SlotId)
  | on_loan(SlotId)

// ## The rules

// Every part that's moved exists, and goes to a shelf or to a slot of its type.
pub spec fn Layout.all_fit(self, moves: Moves) -> Bool {
  every id, to in moves {
    @parts.get(id) is some(part) and match to {
      :slot(slot_id) => @slots.get(slot_id) is some(slot) and slot.part_type == part.part_type
      :shelf(_) => true
    }
  }
}

// Once the moves are made, no slot holds two parts, whether or not they were moved.
pub spec fn Layout.leaves_no_slot_shared(self, moves: Moves) -> Bool {
  every a, first in @parts {
    every b, second in @parts {
      if a != b and (moves.get(a) else first.place) is :slot(slot_id) {
        (moves.get(b) else second.place) != :slot(slot_id)
      }
    }
  }
}

// Each slot of a lent machine holds just what it did before.
pub spec fn Layout.leaves_loans_alone(self, moves: Moves) -> Bool {
  every slot_id, slot in @slots {
    every id, part in @parts {
      if slot.is_on_loan {
        (part.place == :slot(slot_id)) == ((moves.get(id) else part.place) == :slot(slot_id))
      }
    }
  }
}

// ## Judging moves

// Returns a reason why the moves can't be made now, or none if they can.
pub fn Layout.obstacle(self, moves: Moves) -> Obstacle? {
  claim (result is none)
    == (@all_fit(moves) and @leaves_no_slot_shared(moves) and @leaves_loans_alone(moves))

  @misfit(moves)
    else @disturbed_loan(moves).map(id => Obstacle.on_loan(id))
    else shared_slot(@places_after(moves)).map(id => Obstacle.slot_taken(id))
}

// Returns a reason why the moves could never be made, wherever the parts go in the meantime.
pub fn Layout.flaw(self, moves: Moves) -> Obstacle? {
  // Moves that could be made are never turned away.
  claim if @all_fit(moves) and @leaves_no_slot_shared(moves) { result is none }

  // They pass exactly when they all fit and send no two parts to one slot, even if that's taken.
  claim (result is none)
    == (@all_fit(moves) and every a, first in moves {
      every b, second in moves { a == b or first is :shelf(_) or first != second }
    })

  @misfit(moves) else shared_slot(moves).map(id => Obstacle.slot_named_twice(id))
}

fn Layout.misfit(self, moves: Moves) -> Obstacle? {
  claim (result is none) == @all_fit(moves)

  for id, to in moves {
    part = @parts.get(id) else return :unknown_part(id)
    :slot(slot_id) = to else continue
    if misfit_in(@slots, slot_id, part.part_type) is some(obstacle) { return obstacle }
  }

  none
}

// Returns a reason why this type of part can't be in the slot, or have it as its home.
pub fn misfit_in(slots: Map<SlotId, Slot>, id: SlotId, part_type: Str) -> Obstacle? {
  slot = slots.get(id) else return :unknown_slot(id)
  if slot.part_type != part_type { :wrong_type(id) } else { none }
}

// Returns a lent machine's slot that a part would leave or enter.
fn Layout.disturbed_loan(self, moves: Moves) -> SlotId? {
  claim (result is none) == @leaves_loans_alone(moves)

  for id, part in @parts {
    to = moves.get(id) else continue
    if to == part.place { continue }
    lent = lent_slot(@slots, part.place.slot_id()) else lent_slot(@slots, to.slot_id())
    if lent is not none { return lent }
  }

  none
}

// Returns the id if it's that of a lent machine's slot.
pub fn lent_slot(slots: Map<SlotId, Slot>, id: SlotId?) -> SlotId? {
  if (try slots.get(try id)).is_on_loan { id } else { none }
}

fn Layout.places_after(self, moves: Moves) -> Map<PartId, Place> {
  claim every id: PartId {
    result.get(id) == @parts.get(id).map(part => moves.get(id) else part.place)
  }

  var places = Map<PartId, Place>()
  for id, part in @parts { places[id] = moves.get(id) else part.place }
  places
}

// Returns a slot that's the place of two parts.
fn shared_slot(places: Map<PartId, Place>) -> SlotId? {
  claim (result is none) == every a, first in places {
    every b, second in places { a == b or first is :shelf(_) or first != second }
  }

  var holders = Map<SlotId, PartId>()
  for part, place in places {
    invariant every id, at in places {
      if not _rest.has(id) and at is :slot(slot) { holders.get(slot) == id }
    }

    invariant every slot, id in holders { not _rest.has(id) and places.get(id) == :slot(slot) }

    :slot(slot) = place else continue
    if holders.has(slot) { return slot }
    holders[slot] = part
  }

  none
}
