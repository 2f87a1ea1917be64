// Helpers for tests that run the real server beside an empty database, on a simulated network and
// clock.
import json
import sql
import server/db { Schema }
import server/scenarios { Reply, TestClient, as_user }
import server/test_db
import ./database
import ./access { SlotId }
import ./layout { Place }
import ./main

const admin_token: Str = "the admin's token for tests"

pub fn with_server(scene: fn()) { with_rows([], scene) }

pub fn with_rows(inserts: [Sql], scene: fn()) {
  start_on(database.Migrations.steps, inserts, scene)
}

// A database as an older build left it, or as it is partway through the upgrade to histories.
pub type OldDatabase =
  | before_corrections
  | before_recalls
  | before_histories
  | numbering_only_new_moves
  | before_returned_by

// Adds the rows to an old database. The server runs the rest of the migrations as it starts.
pub fn with_old_rows(old_database: OldDatabase, inserts: [Sql], scene: fn()) {
  steps = database.Migrations.steps
  migrations = match old_database {
    :before_corrections => steps[..step_with("create table correction")]
    :before_recalls => steps[..step_with("alter table swap add recall_of")]
    :before_histories => steps[..step_with("create table made_move")]
    :numbering_only_new_moves => steps[..=step_with("create function number_move")]
    :before_returned_by => steps[..=step_with("create temporary table old_move")]
  }

  start_on(migrations, inserts, scene)
}

// Finds a migration by some of its SQL, since the library keeps a step's name private.
fn step_with(words: Str) -> Int {
  database.Migrations.steps.find_where(step => step.statement().with_placeholders().contains(words))
    else panic("no migration has those words")
}

fn start_on(migrations: [db.Step], inserts: [Sql], scene: fn()) {
  test_db.run(
    main.main,
    migrations,
    settings: ["ADMIN_TOKEN={admin_token}"],
    inserts: inserts,
    scene,
  )
}

pub fn with_token(name: Str, token: Str) -> TestClient {
  as_user(name).with_header("authorization", "Bearer {token}")
}

pub fn admin() -> TestClient { with_token("admin", admin_token) }

// Returns the id of what a request has created.
pub fn created(reply: Reply) -> Int {
  expect reply.status() == 201
  reply.int_at("id")
}

pub fn new_person(name: Str, role: Str) -> TestClient {
  id = created(
    admin().post("/accounts", json.object().put("name", name).put("role", role).finish())
  )
  with_token(name, admin().post("/accounts/{id}/token", "").text_at("token"))
}

pub fn new_machine(name: Str) -> Int {
  created(admin().post("/machines", json.object().put("name", name).finish()))
}

pub fn new_slot(machine: Int, name: Str, part_type: Str = "valve") -> Int {
  body = json.object().put("name", name).put("part_type", part_type).finish()
  created(admin().post("/machines/{machine}/slots", body))
}

// Whether the reply is a refusal with this status and code.
pub fn is_refusal(reply: Reply, status: Int, code: Str) -> Bool {
  reply.status() == status and reply.text_at("code") == code
}

pub fn in_slot(id: Int) -> Place { :slot(SlotId(id)) }

data PartBody { name: Text, part_type: Text, home_slot_id: Int?, place: Place }
PartBody is json.Json { writes_null = true }

pub fn register(home: Int?, place: Place, part_type: Str = "valve") -> Reply {
  body = PartBody { name: "a part", part_type, home_slot_id: home, place }
  admin().post("/parts", json.encode(body))
}

pub fn new_part(home: Int?, place: Place, part_type: Str = "valve") -> Int {
  created(register(home, place, part_type))
}

pub fn place_of(part: Int) -> Place {
  json.decode<Place>(admin().get("/parts/{part}").json_at("place"))
}

data CorrectionBody { home_slot_id: Int?, reason: Text }
CorrectionBody is json.Json { writes_null = true }

pub fn correct(by: TestClient, part: Int, home: Int?, reason: Str = "A slip") -> Reply {
  by.post("/parts/{part}/corrections", json.encode(CorrectionBody { home_slot_id: home, reason }))
}

data MoveBody is json.Json { part_id: Int, to: Place }

pub fn propose(by: TestClient, moves: [(Int, Place)]) -> Reply {
  list = moves.map(((part_id, to)) => MoveBody { part_id, to })
  by.post("/swaps", json.object().put("moves", list).finish())
}

pub fn approve(by: TestClient, swap: Int) -> Reply { by.post("/swaps/{swap}/approve", "") }

pub fn lend(by: TestClient, machine: Int, borrower: Str = "Mill") -> Reply {
  by.post("/loans", json.object().put("machine_id", machine).put("borrower", borrower).finish())
}

pub fn plan_of(by: TestClient, machine: Int, shelf: Str = "Store") -> Reply {
  by.get("/machines/{machine}/recall?shelf={shelf.percent_encode()}")
}

pub fn recall(by: TestClient, machine: Int, shelf: Str = "Store") -> Reply {
  by.post("/machines/{machine}/recall", json.object().put("shelf", shelf).finish())
}

// Two machines with one valve each, which is at home, and a spare valve on a shelf.
pub data Hall {
  cora: TestClient,  // a curator
  vic: TestClient,   // a volunteer
  loom: Int,
  loom_slot: Int,
  loom_valve: Int,
  press: Int,
  press_slot: Int,
  press_valve: Int,
  spare: Int,
}

pub fn new_hall() -> Hall {
  (loom, press) = (new_machine("Loom"), new_machine("Press"))
  (loom_slot, press_slot) = (new_slot(loom, "inlet"), new_slot(press, "outlet"))
  Hall {
    cora: new_person("cora", "curator"),
    vic: new_person("vic", "volunteer"),
    spare: new_part(none, :shelf("A")),
    loom,
    loom_slot,
    loom_valve: new_part(loom_slot, in_slot(loom_slot)),
    press,
    press_slot,
    press_valve: new_part(press_slot, in_slot(press_slot)),
  }
}

pub const hall_rows: Sql = """
  insert into account (name, role, token_hash)
  values ('cora', 'curator', sha256(repeat('c', 64)::bytea)),
    ('vic', 'volunteer', sha256(repeat('d', 64)::bytea));
  insert into machine (name) values ('Loom'), ('Press');
  insert into slot (machine_id, name, part_type) values (1, 'inlet', 'valve'), (2, 'outlet', 'valve');
  insert into part (name, part_type, home_slot_id, slot_id, shelf)
  values ('a part', 'valve', null, null, 'A'), ('a part', 'valve', 1, 1, null),
    ('a part', 'valve', 2, 2, null)
  """

// Starts a server that has what `new_hall` makes, without sending it any requests. A simulation
// repeats its whole test for each fault and each order, so it tries more of them this way.
pub fn with_hall(scene: fn(Hall)) { with_rows([hall_rows], () => scene(stored_hall())) }

// The hall that `hall_rows` makes.
pub fn stored_hall() -> Hall {
  Hall {
    cora: with_token("cora", "c".repeat(64)),
    vic: with_token("vic", "d".repeat(64)),
    spare: 1,
    loom: 1,
    loom_slot: 1,
    loom_valve: 2,
    press: 2,
    press_slot: 2,
    press_valve: 3,
  }
}

// In the hall, the volunteer proposes, and the curator approves and lends. To act as anyone else,
// call the plain function of the same name.

// Returns the swap's id.
pub fn Hall.propose(self, moves: [(Int, Place)]) -> Int { created(propose(@vic, moves)) }

pub fn Hall.approve(self, swap: Int) -> Reply { approve(@cora, swap) }

// Proposes the moves, and returns the reply to their approval.
pub fn Hall.swap(self, moves: [(Int, Place)]) -> Reply { @approve(@propose(moves)) }

// The moves by which the two machines' valves change places.
pub fn Hall.exchange(self) -> List<(Int, Place)> {
  [(@loom_valve, in_slot(@press_slot)), (@press_valve, in_slot(@loom_slot))]
}

pub fn Hall.lend(self, machine: Int, borrower: Str = "Mill") -> Reply {
  lend(@cora, machine, borrower)
}
