// The tables, and the rules that the database keeps whoever writes to it.
import server/db
import server/idempotency_sql

pub type Migrations {}

// At startup the server runs any of these that it hasn't run before. To change a table, add a step
// at the end, and never edit one that has run.
pub Migrations is db.Schema {
  steps = [
    // Another app has another id, so neither starts on the other's database.
    db.app_id("7358c977a65f292b"),
    idempotency_sql.create_table,
    db.step(
      "create_account",
      """
        create table account (
          id bigserial primary key,
          name text not null,
          role text not null check (role in ('volunteer', 'curator', 'admin')),
          token_hash bytea unique);
        insert into account (name, role) values ('admin', 'admin')
        """,
    ),
    db.step(
      "create_machine_and_slot",
      """
        create table machine (id bigserial primary key, name text not null unique);
        create table slot (
          id bigserial primary key,
          machine_id bigint not null references machine,
          name text not null,
          part_type text not null,
          unique (machine_id, name),
          unique (id, part_type));
        create index slot_by_machine on slot (machine_id, id)
        """,
    ),
  ]
}
