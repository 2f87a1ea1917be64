// What a slot and its machine are called, for replies that say where a part is or has been.
import json { Json }
import sql { Row }
import server/db { Tx }
import ./access { MachineId, SlotId }
import ./layout { Place }

pub data NamedSlot is Json {
  slot_id: SlotId,
  slot_name: Text,
  machine_id: MachineId,
  machine_name: Text,
}

// How a reply names a slot beside a place, which has the slot's id already.
pub data FoundIn is Json { machine_id: MachineId, machine_name: Text, slot_name: Text }

pub fn NamedSlot.found_in(self) -> FoundIn {
  FoundIn { machine_id: @machine_id, machine_name: @machine_name, slot_name: @slot_name }
}

// ## Looking names up

// A NamedSlot as it's read, since a row can't hold an optional record. These are all null where a
// left join finds no slot.
pub data NameRow is Row {
  named_slot_id: SlotId?,  // A part's row has a `slot_id` of its own.
  slot_name: Text?,
  machine_id: MachineId?,
  machine_name: Text?,
}

pub fn NameRow.slot(self) -> NamedSlot? {
  NamedSlot {
    slot_id: try @named_slot_id,
    slot_name: try @slot_name,
    machine_id: try @machine_id,
    machine_name: try @machine_name,
  }
}

// Every slot has a machine, but a left join lets Postgres look that up last, for just the slots
// that a statement keeps.
pub fn rows() -> sql.Rows<NameRow> {
  """
    select slot.id as named_slot_id, slot.name as slot_name,
      slot.machine_id, machine.name as machine_name
    from {access.slots()} left join {access.machines()} on machine.id = slot.machine_id
    """
}

pub data SlotNames { by_id: Map<SlotId, NamedSlot> }

pub fn load(edit tx: Tx, ids: [SlotId]) -> SlotNames {
  found = tx.all<NameRow>("select * from {rows()} where named_slot_id = any({ids})")
  SlotNames { by_id: Map.of(found.filter_map(NameRow.slot), slot => (slot.slot_id, copy slot)) }
}

// Returns none for a shelf. A slot has to be one of those that were loaded.
pub fn SlotNames.found_in(self, place: Place) -> FoundIn? { @by_id[try place.slot_id()].found_in() }
