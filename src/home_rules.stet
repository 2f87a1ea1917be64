// Whether a slot can be a part's home. Registering a part and correcting its home both go by these,
// but each has its own order of refusals. A home of none is a spare's, and passes every check.
import error
import ./access { SlotId }
import ./layout { Slot }
import ./moving

// `home_slot_id` has to be sent, even as null, so that leaving it out can't make a part a spare.
pub fn require_sent(home_slot_id: SlotId??) -> SlotId? {
  claim if succeeds { home_slot_id == some(result) }

  error.check_field("home_slot_id", home_slot_id, "is needed, and is null for a spare")
}

// Fails unless the home is one of `slots`, and takes this type of part.
pub fn check_fits(slots: Map<SlotId, Slot>, home: SlotId?, part_type: Str) {
  claim succeeds == if home is some(id) { slots.get(id)?.part_type == part_type }

  id = home else return
  if layout.misfit_in(slots, id, part_type) is some(obstacle) { fail moving.refusal(obstacle) }
}

// A lent machine's originals stay the same until it returns, so it neither gains one nor loses one.
pub fn check_not_lent(slots: Map<SlotId, Slot>, home: SlotId?) {
  claim succeeds == if home is some(id) { slots.get(id)?.is_on_loan != true }

  if layout.lent_slot(slots, home) is some(id) { fail moving.refusal(:on_loan(id)) }
}

// The refusal for a slot that's another part's home.
pub fn taken() -> error.Error {
  error.conflict("that slot has an original part already", code: "home_taken")
}
