// Machines, and their slots. A slot is a place that takes one part of a certain type.
import error
import json { Json }
import sql { Row }
import server/db { Page, Tx }
import server/http { Created }
import server/row
import server/verbs { Verbs }
import ./access { Bearer, Curator, MachineId, Member, PartId, SlotId }
import ./fields { Name, Paging }

pub fn add_routes(edit router: http.Router<Bearer>) {
  router.read("GET /machines", list_machines)
  router.query("GET /machines/:id", show_machine)
  router.change("POST /machines", add_machine)
  router.query("GET /machines/:id/slots", list_slots)
  router.change("POST /machines/:id/slots", add_slot)
}

pub data Machine is Json, Row { id: MachineId, name: Text, is_on_loan: Bool }

fn machines() -> sql.Rows<Machine> {
  """
    select machine.*,
      machine.id in (select machine_id from {access.lent_machines()}) as is_on_loan
    from {access.machines()}
    """
}

// Fails with 404 if there's no such machine.
pub fn find(edit tx: Tx, id: MachineId) -> Machine { error.found(tx.find<Machine>(machines(), id)) }

fn list_machines(_: Member, paging: Paging) -> Page<Machine> {
  db.page<Machine>(machines(), "id", paging.page())
}

fn show_machine(_: Member, edit tx: Tx, id: MachineId) -> Machine { find(edit tx, id) }

data NewMachine is Json { name: Name }

fn add_machine(curator: Curator, edit tx: Tx, new: NewMachine) -> Created<Machine> {
  id = tx.execute_one<MachineId>("""
    insert into {access.machines_for(curator)} (name) values ({new.name})
    on conflict (name) do nothing returning id
    """)
    else fail error.conflict("another machine has that name", code: "name_taken")
  Created(find(edit tx, id))
}

data Slot is Row {
  id: SlotId,
  machine_id: MachineId,
  name: Text,
  part_type: Text,
  part_id: PartId?,  // What's in it now.
  original_part_id: PartId?,
}

Slot is Json { writes_null = true }

fn slots() -> sql.Rows<Slot> {
  """
    select slot.*,
      (select part.id from {access.parts()} where part.slot_id = slot.id) as part_id,
      (select part.id from {access.parts()} where part.home_slot_id = slot.id) as original_part_id
    from {access.slots()}
    """
}

fn list_slots(_: Member, edit tx: Tx, id: MachineId, paging: Paging) -> Page<Slot> {
  machine = find(edit tx, id)
  tx.page<Slot>(slots().where("machine_id = {machine.id}"), "id", paging.page())
}

data NewSlot is Json { name: Name, part_type: Name }

fn add_slot(curator: Curator, edit tx: Tx, id: MachineId, new: NewSlot) -> Created<Slot> {
  machine = find(edit tx, id)
  slot_id = tx.execute_one<SlotId>("""
    insert into {access.slots_for(curator)} (machine_id, name, part_type)
    values ({machine.id}, {new.name}, {new.part_type})
    on conflict (machine_id, name) do nothing returning id
    """)
    else fail error.conflict("the machine has a slot of that name", code: "name_taken")
  Created(row.required(tx.find<Slot>(slots(), slot_id)))
}
