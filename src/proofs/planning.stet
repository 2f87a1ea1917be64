// The terms and lemmas that only the steps of planning.stet's proofs use.
part of planning

spec fn Survey.are_holders(self, holders: Holders) -> Bool {
  (every slot_id, id in holders { @slot_of(id) == slot_id }) and every _, part in @layout.parts {
    if part.place is :slot(slot_id) { holders.has(slot_id) }
  }
}

// The part is one of the machine's originals, and no loan keeps it from its home.
spec fn Survey.may_go_home(self, id: PartId) -> Bool {
  @belongs_to(id, @machine)
    and if @is_sound() { not @is_in_lent_machine(id) and not @is_lent(@homes[id]) }
}

// The part is in the home of one of these.
spec fn Survey.is_in_the_way(self, homing: Set<PartId>, id: PartId) -> Bool {
  @slot_of(id) is some(slot_id) and any other in homing { @homes.get(other) == slot_id }
}

// A homing original goes to its home. Any other part that moves is in the way of one, and goes to a
// shelf or to its own home, if that's free.
spec fn Survey.is_sent_home(
  self,
  holders: Holders,
  homing: Set<PartId>,
  id: PartId,
  to: Place,
) -> Bool {
  if homing.has(id) { return to is :slot(slot_id) and @homes.get(id) == slot_id }
  not @belongs_to(id, @machine)
    and @host_of(id) == @machine
    and (if @is_sound() { not @is_in_lent_machine(id) })
    and if to is :slot(slot_id) { @free_home(holders, homing, id) == slot_id }
}

// Whatever is in this part's home is moved.
spec fn Survey.clears(
  self,
  holders: Holders,
  homing: Set<PartId>,
  moves: Moves,
  id: PartId,
) -> Bool {
  if @homes.get(id) is some(home) and holders.get(home) is some(holder) {
    homing.has(holder) or moves.has(holder)
  }
}

proof fn sending_home_is_allowed(
  survey: Survey,
  holders: Holders,
  homing: Set<PartId>,
  moves: Moves,
) {
  require survey.are_holders(holders)
  require every id in homing {
    survey.may_go_home(id) and moves.has(id) and survey.clears(holders, homing, moves, id)
  }

  require every id, to in moves { survey.is_sent_home(holders, homing, id, to) }
  claim if survey.is_sound() { survey.allows(moves) }

  if not survey.is_sound() { return }
  prove every id, to in moves {
    if to is :slot(slot_id) { survey.homes.get(id) == slot_id }
  }

  prove every _, to in moves {
    if to is :slot(slot_id) and holders.get(slot_id) is some(holder) { moves.has(holder) }
  }

  prove every id, part in survey.layout.parts {
    if part.place is :slot(slot_id) { holders.get(slot_id) == id }
  }

  prove survey.layout.all_fit(moves)
  prove survey.layout.leaves_no_slot_shared(moves)
  prove survey.layout.leaves_loans_alone(moves)
}

// A part leaves the slot, and none enters it.
spec fn Survey.is_emptied(self, moves: Moves, slot_id: SlotId) -> Bool {
  (any id, _ in moves { @slot_of(id) == slot_id }) and every _, to in moves { to != :slot(slot_id) }
}

proof fn refilling_is_allowed(
  survey: Survey,
  before: Moves,
  after: Moves,
  id: PartId,
  slot_id: SlotId,
) {
  require survey.is_sound(), survey.allows(before), survey.is_emptied(before, slot_id)
  require survey.fits(id, slot_id), not survey.is_in_lent_machine(id)
  require after.get(id) == :slot(slot_id)
  require every other: PartId { other == id or after.get(other) == before.get(other) }
  claim survey.allows(after)

  prove survey.layout.all_fit(after)
}
