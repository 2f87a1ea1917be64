// The one way in which parts are moved: load what the moves touch, judge them, and save them.
import error
import sql { Row }
import server/db { Tx }
import ./access { Curator, PartId, PartRow, SlotId }
import ./fields { Name }
import ./layout { Layout, Moves, Obstacle, Place }

// Makes all of the moves, or fails and makes none.
pub fn make_moves(curator: Curator, edit tx: Tx, moves: Moves) {
  // Moves are only saved if nothing is in their way in the latest layout, and that was loaded for
  // those very moves.
  claim before save_places(_, _, saved) {
    last load_layout(_, judged) returned now
      and identical(judged, saved)
      and now.obstacle(saved) is none
  }

  // It saves just what it was asked to, once, and doesn't succeed without that.
  claim before save_places(_, _, saved) { identical(saved, moves) and not save_places called }
  claim if succeeds { save_places returned _ }

  // Moves that nothing is in the way of are never turned away.
  claim after load_layout returned now { now.obstacle(moves) is not none or save_places called }

  if load_layout(edit tx, moves).obstacle(moves) is some(obstacle) { fail refusal(obstacle) }
  save_places(curator, edit tx, moves)
}

// Adds a part, and returns its id, or none if its home is taken. It arrives loose, so that it can
// only get into a slot by a judged move.
pub fn add_loose(
  curator: Curator,
  edit tx: Tx,
  name: Str,
  part_type: Str,
  home: SlotId?,
) -> PartId? {
  tx.execute_one<PartId>("""
    insert into {access.parts_for(curator)} (name, part_type, home_slot_id, shelf)
    values ({name}, {part_type}, {home}, 'intake')
    on conflict (home_slot_id) do nothing returning id
    """)
}

// Fails if the moves could never be made, wherever the parts go in the meantime.
pub fn check_possible(edit tx: Tx, moves: Moves) {
  // It loads a layout for these very moves, and then fails only if they have a flaw.
  claim before load_layout(_, judged) { identical(judged, moves) }
  claim if succeeds { last load_layout returned now and now.flaw(moves) is none }
  claim if last load_layout returned now and now.flaw(moves) is none { succeeds }

  if load_layout(edit tx, moves).flaw(moves) is some(flaw) { fail refusal(flaw) }
}

// A place is stored in two columns, of which a constraint keeps exactly one filled.
pub fn stored_place(slot_id: SlotId?, shelf: Name?) -> Place {
  if slot_id is some(id) { return :slot(id) }
  :shelf(shelf else panic("a stored place has a slot or a shelf"))
}

fn load_layout(edit tx: Tx, moves: Moves) -> Layout {
  entered = moves.filter_map((_, to) => to.slot_id())
  parts = tx.all<PartRow>(
    "select * from {access.parts()} where id = any({moves.keys()}) or slot_id = any({entered})"
  )

  layout_of(parts, load_slots(edit tx, entered + parts.filter_map(part => part.slot_id)))
}

pub fn layout_of(parts: [PartRow], take slots: Map<SlotId, layout.Slot>) -> Layout {
  Layout {
    parts: Map.of(
      parts,
      row => (
        row.id,
        layout.Part { part_type: row.part_type, place: stored_place(row.slot_id, row.shelf) },
      ),
    ),
    slots,
  }
}

data SlotState is Row { id: SlotId, part_type: Text, is_on_loan: Bool }

// Leaves out any id that isn't a slot's.
pub fn load_slots(edit tx: Tx, ids: [SlotId]) -> Map<SlotId, layout.Slot> {
  rows = tx.all<SlotState>("""
    select slot.id, slot.part_type,
      slot.machine_id in (select machine_id from {access.lent_machines()}) as is_on_loan
    from {access.slots()} where slot.id = any({ids})
    """)
  Map.of(
    rows,
    row => (row.id, layout.Slot { part_type: row.part_type, is_on_loan: row.is_on_loan }),
  )
}

// It's one statement, since halfway through an exchange two parts would share a slot.
fn save_places(curator: Curator, edit tx: Tx, moves: Moves) {
  ids = moves.keys()
  slot_ids = moves.map((_, to) => to.slot_id())
  shelves = moves.map((_, to) => to.shelf_name())
  tx.execute("""
    update {access.parts_for(curator)} set (slot_id, shelf) = (
      select move.slot_id, move.shelf
      from unnest({ids}::bigint[], {slot_ids}::bigint[], {shelves}::text[])
        as move (part_id, slot_id, shelf)
      where move.part_id = part.id)
    where id = any({ids})
    """)
}

// A 422 means that the moves are wrong in themselves, and a 409 that they may work later.
pub fn refusal(obstacle: Obstacle) -> error.Error {
  match obstacle {
    :unknown_part(id) => error.new(422, "there's no part {id.value}", code: "unknown_part")
    :unknown_slot(id) => error.new(422, "there's no slot {id.value}", code: "unknown_slot")
    :wrong_type(id) =>
      error.new(422, "slot {id.value} takes another type of part", code: "wrong_type")
    :slot_named_twice(id) =>
      error.new(422, "two parts are sent to slot {id.value}", code: "slot_named_twice")
    :slot_taken(id) => error.conflict("slot {id.value} holds another part", code: "slot_taken")
    :on_loan(id) => error.conflict("slot {id.value} is in a lent machine", code: "on_loan")
  }
}
