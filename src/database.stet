// The tables, and the rules that the database keeps whoever writes to it.
import sql
import server/db
import server/db_rules
import server/idempotency_sql

pub type Migrations {}

// At startup the server runs any of these that it hasn't run before. To change a table, add a step
// at the end, and never edit one that has run.
//
// `.ignorable()` says that a build from before the step still works correctly once it has run, so
// that a deploy may go back to that build. Nothing checks this, and it doesn't weaken the step: the
// database enforces such a rule like any other.
pub Migrations is db.Schema {
  steps = [
    // Another app has another id, so neither starts on the other's database.
    db.app_id("7358c977a65f292b"),
    idempotency_sql.create_table,
    db.step(
      "create_account",
      """
        create table account (
          id bigserial primary key,
          name text not null,
          role text not null check (role in ('volunteer', 'curator', 'admin')),
          token_hash bytea unique);
        insert into account (name, role) values ('admin', 'admin')
        """,
    ),
    db.step(
      "create_machine_and_slot",
      """
        create table machine (id bigserial primary key, name text not null unique);
        create table slot (
          id bigserial primary key,
          machine_id bigint not null references machine,
          name text not null,
          part_type text not null,
          unique (machine_id, name),
          unique (id, part_type));
        create index slot_by_machine on slot (machine_id, id)
        """,
    ),
    // A part is in a slot or on a shelf. The foreign keys include its type, so it fits both its
    // slot and its home. One slot holds one part, which is checked at the end of each statement, so
    // that parts can change places.
    db.step(
      "create_part",
      """
        create table part (
          id bigserial primary key,
          name text not null,
          part_type text not null,
          home_slot_id bigint constraint one_original_for_a_slot unique,
          slot_id bigint constraint one_part_in_a_slot unique deferrable,
          shelf text,
          constraint part_is_in_one_place check ((slot_id is null) <> (shelf is null)),
          constraint part_fits_its_slot foreign key (slot_id, part_type)
            references slot (id, part_type),
          constraint part_fits_its_home foreign key (home_slot_id, part_type)
            references slot (id, part_type))
        """,
    ),
    db_rules.on_update(
      "part_keeps_its_home",
      "part",
      "new.home_slot_id is not distinct from old.home_slot_id",
    ),
    db_rules.on_delete("part_is_never_forgotten", "part", "false"),
    db_rules.on_update("slot_stays_in_its_machine", "slot", "new.machine_id = old.machine_id"),
    db.step(
      "create_swap",
      """
        create table swap (
          id bigserial primary key,
          status text not null default 'proposed'
            check (status in ('proposed', 'approved', 'rejected', 'withdrawn')),
          note text not null,
          proposed_by bigint not null references account,
          proposed_at timestamptz not null default now());
        create index swap_by_proposer on swap (proposed_by, id);
        create index swap_by_status on swap (status, id);
        create table swap_move (
          swap_id bigint not null references swap,
          position integer not null,
          part_id bigint not null references part,
          to_slot_id bigint references slot,
          to_shelf text,
          primary key (swap_id, position),
          unique (swap_id, part_id),
          check ((to_slot_id is null) <> (to_shelf is null)))
        """,
    ),
    db.step(
      "close_swaps",
      """
        alter table swap
          add closed_by bigint references account,
          add closed_at timestamptz,
          add check ((status = 'proposed') = (closed_by is null)),
          add check ((status = 'proposed') = (closed_at is null));
        alter table swap_move
          add from_slot_id bigint references slot,
          add from_shelf text,
          add check (from_slot_id is null or from_shelf is null)
        """,
    ),
    db_rules.on_update("swap_is_closed_once", "swap", "old.status = 'proposed'"),
    db.step(
      "create_loan",
      """
        create table loan (
          id bigserial primary key,
          machine_id bigint not null references machine,
          borrower text not null,
          lent_by bigint not null references account,
          lent_at timestamptz not null default now(),
          returned_at timestamptz);
        create index loan_by_machine on loan (machine_id, id);
        create unique index one_loan_at_a_time on loan (machine_id) where returned_at is null
        """,
    ),

    // This is checked when a loan begins, and again whenever one of the machine's parts is written.
    db_rules.always(
      "lent_machine_has_its_originals",
      "loan",
      """
        returned_at is not null or not exists (
          select 1 from slot home join part on part.home_slot_id = home.id
          where home.machine_id = loan.machine_id and not exists (
            select 1 from slot here
            where here.id = part.slot_id and here.machine_id = loan.machine_id))
        """,
    ),

    // The first release ended here. The rules from here to `create_correction` only forbid what it
    // never did.

    // Every swap is approved by an update, and then each of its parts is where it was sent.
    db_rules.on_insert(
      "swap_begins_as_a_proposal",
      "swap",
      "new.status = 'proposed' and exists (select 1 from swap_move where swap_id = new.id)",
    ).ignorable(),
    db_rules.on_update(
      "approved_swap_has_been_made",
      "swap",
      """
        new.status <> 'approved' or not exists (
          select 1 from swap_move move join part on part.id = move.part_id
          where move.swap_id = new.id and (
            part.slot_id is distinct from move.to_slot_id
            or part.shelf is distinct from move.to_shelf
            or (move.from_slot_id is null and move.from_shelf is null)))
        """,
    ).ignorable(),

    // No part enters a lent machine, leaves it or moves inside it, whoever's part it is.
    db_rules.on_update(
      "lent_machine_keeps_its_parts",
      "part",
      """
        new.slot_id is not distinct from old.slot_id or not exists (
          select 1 from slot join loan on loan.machine_id = slot.machine_id
          where slot.id = old.slot_id and loan.returned_at is null
        ) and not exists (
          select 1 from slot join loan on loan.machine_id = slot.machine_id
          where slot.id = new.slot_id and loan.returned_at is null)
        """,
    ).ignorable(),
    db_rules.on_insert(
      "lent_machine_gains_no_part",
      "part",
      """
        not exists (
          select 1 from slot join loan on loan.machine_id = slot.machine_id
          where slot.id = new.slot_id and loan.returned_at is null)
        """,
    ).ignorable(),

    // A swap's record is final. A move is written once more, at approval, to say where its part
    // came from.
    db_rules.on_delete("swap_is_never_forgotten", "swap", "false").ignorable(),
    db_rules.on_update(
      "swap_stays_as_proposed",
      "swap",
      "(new.note, new.proposed_by, new.proposed_at) = (old.note, old.proposed_by, old.proposed_at)",
    ).ignorable(),
    db_rules.on_delete("move_is_never_forgotten", "swap_move", "false").ignorable(),
    db_rules.on_insert(
      "move_begins_as_a_proposal",
      "swap_move",
      """
        new.from_slot_id is null and new.from_shelf is null
        and exists (select 1 from swap where id = new.swap_id and status = 'proposed')
        """,
    ).ignorable(),
    db_rules.on_update(
      "move_only_gains_its_origin",
      "swap_move",
      """
        (new.swap_id, new.position, new.part_id, new.to_slot_id, new.to_shelf)
          is not distinct from (old.swap_id, old.position, old.part_id, old.to_slot_id, old.to_shelf)
        and old.from_slot_id is null and old.from_shelf is null
        and exists (select 1 from swap where id = new.swap_id and status = 'approved')
        """,
    ).ignorable(),

    // So is a loan's, which is written once more when the machine returns.
    db_rules.on_delete("loan_is_never_forgotten", "loan", "false").ignorable(),
    db_rules.on_update(
      "loan_only_ends_once",
      "loan",
      """
        old.returned_at is null and new.returned_at is not null
        and (new.id, new.machine_id, new.borrower, new.lent_by, new.lent_at)
          = (old.id, old.machine_id, old.borrower, old.lent_by, old.lent_at)
        """,
    ).ignorable(),

    // The database doesn't know who is calling, so these are about whoever the row names.
    db_rules.on_update(
      "swap_is_closed_by_who_may",
      "swap",
      """
        new.status = 'proposed'
        or new.status = 'withdrawn' and new.closed_by = new.proposed_by
        or new.status <> 'withdrawn' and exists (
          select 1 from account where id = new.closed_by and role in ('curator', 'admin'))
        """,
    ).ignorable(),
    db_rules.on_insert(
      "loan_is_made_by_a_curator",
      "loan",
      "exists (select 1 from account where id = new.lent_by and role in ('curator', 'admin'))",
    ).ignorable(),
    db_rules.on_update("account_keeps_its_role", "account", "new.role = old.role").ignorable(),

    // The rules go by ids, so no row may give up its id for another to take.
    db_rules.on_delete("account_is_never_forgotten", "account", "false").ignorable(),
    db_rules.on_delete("machine_is_never_forgotten", "machine", "false").ignorable(),
    db_rules.on_delete("slot_is_never_forgotten", "slot", "false").ignorable(),
    db_rules.on_update("account_keeps_its_id", "account", "new.id = old.id").ignorable(),
    db_rules.on_update("machine_keeps_its_id", "machine", "new.id = old.id").ignorable(),
    db_rules.on_update("slot_keeps_its_id", "slot", "new.id = old.id").ignorable(),
    db_rules.on_update("part_keeps_its_id", "part", "new.id = old.id").ignorable(),
    db_rules.on_update("swap_keeps_its_id", "swap", "new.id = old.id").ignorable(),

    // A home can be corrected. An older build never changes one, and goes by whichever is stored.
    db.step(
      "create_correction",
      """
        create table correction (
          id bigserial primary key,
          part_id bigint not null references part,
          old_home_slot_id bigint references slot,
          new_home_slot_id bigint references slot,
          reason text not null,
          corrected_by bigint not null references account,
          corrected_at timestamptz not null default now(),
          constraint correction_changes_the_home
            check (old_home_slot_id is distinct from new_home_slot_id),
          unique (part_id, id))
        """,
    ).ignorable(),

    // A part names its latest correction, and the home that it had before that. So each change of
    // home is paired with one record, and an old one can't be used again, or a first one made up.
    // The rules on parts have no subquery, which would slow every move.
    db.step(
      "add_last_correction",
      """
        alter table part
          add last_correction_id bigint,
          add previous_home_slot_id bigint,
          add constraint part_names_its_own_correction foreign key (id, last_correction_id)
            references correction (part_id, id)
        """,
    ).ignorable(),
    db_rules.on_insert("part_begins_uncorrected", "part", "new.last_correction_id is null")
      .ignorable(),
    db_rules.on_update(
      "home_only_changes_by_correction",
      "part",
      """
        (new.home_slot_id, new.previous_home_slot_id, new.last_correction_id)
          is not distinct from (old.home_slot_id, old.previous_home_slot_id, old.last_correction_id)
        or new.previous_home_slot_id is not distinct from old.home_slot_id
          and new.last_correction_id is not null
          and (old.last_correction_id is null or new.last_correction_id > old.last_correction_id)
        """,
    ).ignorable(),
    db_rules.on_insert(
      "correction_has_been_made",
      "correction",
      """
        exists (
          select 1 from part
          where id = new.part_id and last_correction_id = new.id
            and previous_home_slot_id is not distinct from new.old_home_slot_id
            and home_slot_id is not distinct from new.new_home_slot_id)
        """,
    ).ignorable(),
    db_rules.on_insert(
      "correction_leaves_loans_alone",
      "correction",
      """
        not exists (
          select 1 from slot join loan on loan.machine_id = slot.machine_id
          where slot.id = new.old_home_slot_id and loan.returned_at is null
        ) and not exists (
          select 1 from slot join loan on loan.machine_id = slot.machine_id
          where slot.id = new.new_home_slot_id and loan.returned_at is null)
        """,
    ).ignorable(),
    db_rules.on_insert(
      "correction_is_made_by_a_curator",
      "correction",
      "exists (select 1 from account where id = new.corrected_by and role in ('curator', 'admin'))",
    ).ignorable(),
    db_rules.on_update("correction_is_final", "correction", "false").ignorable(),
    db_rules.on_delete("correction_is_never_forgotten", "correction", "false").ignorable(),

    // This comes after the rules that replace it, so that homes are guarded all through an upgrade.
    db_rules.drop("part_keeps_its_home").ignorable(),

    // A swap may be the recall of a machine's originals. An older build takes it for a plain swap,
    // but can't approve it against these rules.
    db.step("add_recall_of", "alter table swap add recall_of bigint references machine")
      .ignorable(),
    db_rules.on_update(
      "swap_keeps_its_recall_of",
      "swap",
      "new.recall_of is not distinct from old.recall_of",
    ).ignorable(),
    db_rules.on_update(
      "approved_recall_leaves_none_missing",
      "swap",
      """
        new.status <> 'approved' or not exists (
          select 1 from slot home join part on part.home_slot_id = home.id
          where home.machine_id = new.recall_of and not exists (
            select 1 from slot here
            where here.id = part.slot_id and here.machine_id = new.recall_of))
        """,
    ).ignorable(),

    // Each move that took a part somewhere else has a number, which orders that part's history.
    // `closed_at` can't, since it's only what the clock said as the approval began.
    db.step(
      "create_made_move",
      """
        create table made_move (
          part_id bigint not null,
          number bigserial,
          swap_id bigint not null,
          primary key (part_id, number),
          constraint move_is_made_once unique (swap_id, part_id))
        """,
    ).ignorable(),

    // The database numbers moves itself, so an older build's approvals count too. It does so at the
    // commit, while the approval has the part's row locked, so no later move gets a lower number.
    db.step(
      "number_new_moves",
      """
        create function number_move() returns trigger language plpgsql as $$
        begin
          insert into made_move (part_id, swap_id) values (new.part_id, new.swap_id);
          return null;
        end $$;
        create constraint trigger number_move after update on swap_move
        deferrable initially deferred for each row
        when (
          old.from_slot_id is null and old.from_shelf is null
          and (new.from_slot_id is not null or new.from_shelf is not null)
          and (new.from_slot_id, new.from_shelf) is distinct from (new.to_slot_id, new.to_shelf))
        execute function number_move()
        """,
    ).ignorable(),
    db_rules.on_update("made_move_is_final", "made_move", "false").ignorable(),
    db_rules.on_delete("made_move_is_never_forgotten", "made_move", "false").ignorable(),
    db.step("number_old_moves", number_old_moves).ignorable(),

    // A home may have been corrected since the recall was filed.
    db_rules.on_update(
      "approved_recall_fetches_only_originals",
      "swap",
      """
        new.status <> 'approved' or new.recall_of is null or not exists (
          select 1 from swap_move move
          join slot target on target.id = move.to_slot_id
          join part on part.id = move.part_id
          where move.swap_id = new.id and target.machine_id = new.recall_of and not exists (
            select 1 from slot home
            where home.id = part.home_slot_id and home.machine_id = new.recall_of))
        """,
    ).ignorable(),

    // A loan names whoever ends it, unless it ended before this. `loan_only_ends_once` then keeps
    // that as it is.
    db.step("add_returned_by", "alter table loan add returned_by bigint references account")
      .ignorable(),
    db_rules.on_insert(
      "loan_begins_unreturned",
      "loan",
      "new.returned_at is null and new.returned_by is null",
    ).ignorable(),

    // This one isn't ignorable. An older build names nobody, so with this rule it can't end a loan.
    db_rules.on_update(
      "loan_is_ended_by_a_curator",
      "loan",
      """
        new.returned_at is null or exists (
          select 1 from account where id = new.returned_by and role in ('curator', 'admin'))
        """,
    ),
  ]
}

// Moves that were made before the trigger get numbers below zero, so that approvals can go on
// meanwhile. They go by `closed_at`, unless that leaves a gap in a part's history.
//
// Such a part is walked back from where its old moves left it, each time by the latest move that
// led there and hasn't been walked. At a dead end the walk retraces a step, and that move comes
// next in the history. This is Hierholzer's algorithm, so no round trip is left out.
const number_old_moves: Sql = """
  do $$
  declare
    tangled record;
    move record;
    here text;
    path bigint[];
    depth integer := 0;
    retraced bigint := 0;
  begin
    create temporary table old_move on commit drop as
    select swap_move.part_id, swap_move.swap_id,
      (from_slot_id, from_shelf)::text as origin,
      (to_slot_id, to_shelf)::text as target,
      coalesce(
        (select (later.from_slot_id, later.from_shelf)::text
          from made_move join swap_move later using (swap_id, part_id)
          where made_move.part_id = part.id order by number limit 1),
        (part.slot_id, part.shelf)::text) as last_place,
      row_number() over (order by swap.closed_at, swap.id) as by_time,
      null::bigint as by_walk,
      false as is_walked
    from swap_move
    join swap on swap.id = swap_move.swap_id
    join part on part.id = swap_move.part_id
    where swap.status = 'approved'
      and (from_slot_id, from_shelf) is distinct from (to_slot_id, to_shelf)
      and not exists (
        select 1 from made_move where made_move.swap_id = swap.id and made_move.part_id = part.id);
    create index on old_move (by_time);
    create index on old_move (part_id, target, by_time) where not is_walked;

    for tangled in
      select distinct part_id, last_place from (
        select *, lead(origin, 1, last_place) over (partition by part_id order by by_time) as next
        from old_move) moves
      where target <> next
    loop
      here := tangled.last_place;
      loop
        select * into move from old_move
        where part_id = tangled.part_id and target = here and not is_walked
        order by by_time desc limit 1;
        if found then
          update old_move set is_walked = true where by_time = move.by_time;
          depth := depth + 1;
          path[depth] := move.by_time;
          here := move.origin;
        else
          exit when depth = 0;
          retraced := retraced + 1;
          update old_move set by_walk = retraced where by_time = path[depth]
          returning target into here;
          depth := depth - 1;
        end if;
      end loop;
    end loop;

    insert into made_move (part_id, swap_id, number)
    select part_id, swap_id,
      -row_number() over (partition by part_id order by by_walk desc nulls last, by_time desc)
    from old_move;
  end $$
  """
