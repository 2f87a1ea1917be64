// A curator corrects a part's home, on the record. The part stays where it is.
import error
import json { Json }
import sql { Row }
import server/db { Page, Tx }
import server/http { Created }
import server/row
import server/verbs { Verbs }
import ./access { AccountId, Bearer, CorrectionId, Curator, PartId, PartRow, SlotId }
import ./fields { Paging, Reason }
import ./home_rules
import ./layout
import ./moving

pub fn add_routes(edit router: http.Router<Bearer>) {
  router.query("GET /parts/:id/corrections", list_corrections)
  router.change("POST /parts/:id/corrections", correct_home)
}

// Here and below, a home of none makes the part a spare.
data Correction is Row {
  id: CorrectionId,
  part_id: PartId,
  old_home_slot_id: SlotId?,
  new_home_slot_id: SlotId?,
  reason: Text,
  corrected_by: AccountId,
  corrected_at: Moment,
}

Correction is Json { writes_null = true }

// The database only accepts a part's corrections in the order of their ids.
fn list_corrections(curator: Curator, edit tx: Tx, id: PartId, paging: Paging) -> Page<Correction> {
  part = error.found(tx.find<PartRow>(access.parts(), id))
  rows = access.corrections_for(curator).read_only().where("part_id = {part.id}")
  tx.page<Correction>(rows, "id", paging.page())
}

data NewCorrection is Json { home_slot_id: SlotId??, reason: Reason }

fn correct_home(
  curator: Curator,
  edit tx: Tx,
  id: PartId,
  new: NewCorrection,
) -> Created<Correction> {
  // It saves just what the curator sent, once, and only if the homes that it loaded for that allow
  // it.
  claim before save(_, _, part, saved, _) {
    last load_homes(_, loaded, judged) returned homes
      and loaded == id
      and judged == saved
      and identical(homes.part, part)
      and homes.allow(saved)
  }

  claim before save(_, _, _, saved, reason) {
    new.home_slot_id == some(saved) and reason == new.reason and not save called
  }

  // It doesn't succeed without saving, and never turns away a correction that's allowed.
  claim if succeeds { save returned _ }
  claim after load_homes(_, _, judged) returned homes { not homes.allow(judged) or save called }

  home = home_rules.require_sent(new.home_slot_id)
  now = load_homes(edit tx, id, home)
  now.check_change(home)
  Created(save(curator, edit tx, now.part, home, new.reason))
}

// What a correction is judged by. Where the part sits is no part of that.
data Homes {
  part: PartRow,
  slots: Map<SlotId, layout.Slot>,  // Its old home, and its new one if that exists.
  is_new_home_taken: Bool,
}

// Fails with 404 if there's no such part.
fn load_homes(edit tx: Tx, id: PartId, new_home: SlotId?) -> Homes {
  part = error.found(tx.find<PartRow>(access.parts(), id))
  slots = moving.load_slots(edit tx, [part.home_slot_id, new_home].filter_map(home => home))
  original = tx.one<PartId>("select id from {access.parts()} where home_slot_id = {new_home}")
  Homes { part, slots, is_new_home_taken: original is not none }
}

// The home changes, to none or to a free slot that the part fits, and neither home is lent.
spec fn Homes.allow(self, new_home: SlotId?) -> Bool {
  new_home != @part.home_slot_id
    and not @is_new_home_taken
    and (if new_home is some(id) { @slots.get(id)?.part_type == @part.part_type })
    and every id, slot in @slots {
      if slot.is_on_loan { @part.home_slot_id != id and new_home != id }
    }
}

// Fails with the first refusal that applies. Callers rely on their order.
fn Homes.check_change(self, new_home: SlotId?) {
  claim succeeds == @allow(new_home)

  // No slot of a lent machine gains an original or loses one.
  claim every id, slot in @slots {
    if succeeds and slot.is_on_loan { (@part.home_slot_id == id) == (new_home == id) }
  }

  home_rules.check_fits(@slots, new_home, @part.part_type)
  if new_home == @part.home_slot_id {
    fail error.conflict("that wouldn't change the part's home", code: "same_home")
  }

  home_rules.check_not_lent(@slots, @part.home_slot_id)
  home_rules.check_not_lent(@slots, new_home)
  if @is_new_home_taken { fail home_rules.taken() }
}

// The database refuses either of these statements without the other.
fn save(curator: Curator, edit tx: Tx, part: PartRow, home: SlotId?, reason: Str) -> Correction {
  correction = row.required(tx.execute_one<Correction>("""
    insert into {access.corrections_for(curator)}
      (part_id, old_home_slot_id, new_home_slot_id, reason, corrected_by)
    values ({part.id}, {part.home_slot_id}, {home}, {reason}, {curator.id}) returning *
    """))

  // If a registration has just taken the home, Postgres may report a duplicate, and not a conflict
  // that would have this transaction run again.
  _ = tx.execute_and_count("""
    update {access.parts_for(curator)}
    set home_slot_id = {home}, previous_home_slot_id = home_slot_id,
      last_correction_id = {correction.id}
    where id = {part.id}
    """) catch error.Error { cause: :duplicate(..), .. } {
    fail home_rules.taken()
  }

  correction
}
