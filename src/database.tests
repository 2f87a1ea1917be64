// No route should be able to break the database's rules, so these tests write to it directly.
import sql
import server/scenarios
import server/test_db
import ./museum
import ./plain_sql { refusal }

with scenarios

// The loom has slots 1 and 2, which take valves, and 3, which takes a belt. The press has slot 4.
// Parts 1 and 2 are the loom's valves, and are at home. Part 3 is a spare valve.
const collection: Sql = """
  insert into machine (id, name) values (1, 'Loom'), (2, 'Press');
  insert into slot (id, machine_id, name, part_type)
  values (1, 1, 'a', 'valve'), (2, 1, 'b', 'valve'), (3, 1, 'c', 'belt'), (4, 2, 'a', 'valve');
  insert into part (id, name, part_type, home_slot_id, slot_id, shelf)
  values (1, 'V1', 'valve', 1, 1, null), (2, 'V2', 'valve', 2, 2, null),
    (3, 'V3', 'valve', null, null, 'A')
  """

fn expect_refused(rule: Str, statements: [Sql]) {
  expect (refusal(statements) else "it was saved").contains(rule)
}

test "a part is in one place, which it fits and has to itself" {
  museum.with_rows([collection], () => {
    expect_refused("part_is_in_one_place", ["update part set shelf = 'A' where id = 1"])
    expect_refused("part_is_in_one_place", ["update part set slot_id = null where id = 1"])
    expect_refused("part_fits_its_slot", ["update part set slot_id = 3 where id = 1"])
    expect_refused("part_fits_its_slot", ["update part set slot_id = 9 where id = 1"])
    expect_refused("one_part_in_a_slot", ["update part set slot_id = 2 where id = 1"])
    expect refusal(["update part set slot_id = 3 - slot_id where id in (1, 2)"]) is none
  })
}

test "a part's home is never forgotten, or changed without a correction" {
  rule = "home_only_changes_by_correction"
  museum.with_rows([collection], () => {
    expect_refused(rule, ["update part set home_slot_id = 4 where id = 1"])
    expect_refused(rule, ["update part set home_slot_id = null where id = 1"])
    expect_refused(rule, ["update part set home_slot_id = 4 where id = 3"])
    expect_refused("part_is_never_forgotten", ["delete from part where id = 1"])
    expect_refused("slot_stays_in_its_machine", ["update slot set machine_id = 2 where id = 2"])
  })
}

// Swap 1 would put the spare valve in place of the loom's first, and shelve that.
const proposal: Sql = """
  with added as (insert into swap (id, note, proposed_by) values (1, '', 1))
  insert into swap_move (swap_id, position, part_id, to_slot_id, to_shelf)
  values (1, 0, 3, 1, null), (1, 1, 1, null, 'B')
  """

// The steps of its approval.
const mark_approved: Sql = "update swap set status = 'approved', closed_by = 1, closed_at = now()"
const record_origins: Sql = """
  update swap_move set (from_slot_id, from_shelf) =
    (select slot_id, shelf from part where id = part_id)
  """
const shelve_valve: Sql = "update part set slot_id = null, shelf = 'B' where id = 1"
const fit_spare: Sql = "update part set slot_id = 1, shelf = null where id = 3"

const mark_rejected: Sql = "update swap set status = 'rejected', closed_by = 1, closed_at = now()"

fn approve_by_sql() {
  expect refusal([mark_approved, record_origins, shelve_valve, fit_spare]) is none
}

test "a swap is only approved along with all of its moves" {
  rule = "approved_swap_has_been_made"
  museum.with_rows([collection, proposal], () => {
    expect_refused(rule, [mark_approved, record_origins])
    expect_refused(rule, [mark_approved, record_origins, shelve_valve])
    expect_refused(rule, [mark_approved, shelve_valve, fit_spare])

    wrong_places: [Sql] = [
      "update part set shelf = 'C' where id = 1",
      "update part set slot_id = 4 where id = 3",
    ]
    for stray in wrong_places {
      expect_refused(rule, [mark_approved, record_origins, shelve_valve, fit_spare, stray])
    }

    approve_by_sql()
  })
}

test "a swap begins as a proposal that has moves" {
  rule = "swap_begins_as_a_proposal"
  museum.with_rows([collection], () => {
    expect_refused(rule, ["insert into swap (note, proposed_by) values ('', 1)"])
    expect_refused(rule, [
      """
        insert into swap (id, note, proposed_by, status, closed_by, closed_at)
        values (1, '', 1, 'approved', 1, now())
        """,
      "insert into swap_move (swap_id, position, part_id, to_shelf) values (1, 0, 1, 'B')",
    ])
  })
}

test "a closed swap is never opened again" {
  museum.with_rows([collection, proposal], () => {
    approve_by_sql()
    expect_refused("swap_is_closed_once", [
      "update swap set status = 'proposed', closed_by = null, closed_at = null",
    ])
  })
}

test "a swap's moves stay as they were proposed, and none is added once it's closed" {
  museum.with_rows([collection, proposal], () => {
    status = each("proposed", "approved", "rejected")
    if status == "approved" { approve_by_sql() }
    if status == "rejected" { expect refusal([mark_rejected]) is none }

    edits: [Sql] = [
      "update swap_move set to_shelf = 'C' where position = 1",
      "update swap_move set part_id = 2 where position = 1",
      "update swap_move set from_slot_id = null, from_shelf = 'C'",
      "update swap_move set from_slot_id = null, from_shelf = null",
    ]
    for change in edits { expect_refused("move_only_gains_its_origin", [change]) }
    expect_refused("move_is_never_forgotten", ["delete from swap_move where position = 1"])
    expect_refused("swap_is_never_forgotten", [
      "with gone as (delete from swap_move) delete from swap",
    ])

    if status != "proposed" {
      expect_refused("move_begins_as_a_proposal", [
        "insert into swap_move (swap_id, position, part_id, to_shelf) values (1, 2, 2, 'B')",
      ])
    }
  })
}

test "a proposal can't be rewritten as it's closed" {
  museum.with_rows([collection, proposal], () => {
    expect_refused("swap_stays_as_proposed", ["update swap set note = 'new'", mark_rejected])
    expect_refused("move_only_gains_its_origin", [
      mark_approved,
      """
        update swap_move set to_slot_id = null, to_shelf = 'B', from_shelf = 'A'
        """,
      "update part set slot_id = null, shelf = 'B' where id in (1, 3)",
    ])
  })
}

const lend: Sql = "insert into loan (machine_id, borrower, lent_by) values (1, 'Mill', 1)"
const lend_press: Sql = "insert into loan (machine_id, borrower, lent_by) values (2, 'Mill', 1)"
const end_loans: Sql = "update loan set returned_at = now(), returned_by = 1"

test "a lent machine has all of its originals, and one loan" {
  rule = "lent_machine_has_its_originals"
  museum.with_rows([collection], () => {
    expect refusal(["update part set slot_id = 4 where id = 1"]) is none
    expect_refused(rule, [lend])
    expect refusal(["update part set slot_id = 1 where id = 1"]) is none
    expect refusal([lend]) is none

    expect_refused("one_loan_at_a_time", [lend])
    expect_refused(rule, ["update part set slot_id = 4 where id = 1"])
    expect_refused(rule, ["update part set slot_id = null, shelf = 'A' where id = 1"])
    expect_refused(rule, [
      "insert into part (id, name, part_type, home_slot_id, shelf) values (4, 'B', 'belt', 3, 'A')",
    ])
  })
}

test "no part enters a lent machine, leaves it or moves inside it" {
  rule = "lent_machine_keeps_its_parts"
  fill_press: Sql = "update part set slot_id = 4, shelf = null where id = 3"
  empty_press: Sql = "update part set slot_id = null, shelf = 'A' where id = 3"
  museum.with_rows([collection, lend, lend_press], () => {
    expect_refused(rule, ["update part set slot_id = 3 - slot_id where id in (1, 2)"])
    expect_refused(rule, [fill_press])
    expect_refused("lent_machine_gains_no_part", [
      "insert into part (id, name, part_type, slot_id) values (4, 'V4', 'valve', 4)",
    ])
    expect refusal(["update part set slot_id = 1 where id = 1"]) is none

    // The press leaves again, with the spare in it.
    for step in [end_loans, fill_press, lend_press] { expect refusal([step]) is none }
    expect_refused(rule, [empty_press])
  })
}

test "a lent machine doesn't lose a part along with its slot" {
  museum.with_rows([collection, lend], () => {
    expect_refused("slot_is_never_forgotten", [
      """
        with gone as (delete from slot where id = 2 returning *)
        insert into slot (id, machine_id, name, part_type) select id, 2, name, part_type from gone
        """,
    ])
  })
}

// Correction 1 gives the loom's first valve a home in the press, and correction 2 undoes that.
const record_first: Sql = """
  insert into correction (id, part_id, old_home_slot_id, new_home_slot_id, reason, corrected_by)
  values (1, 1, 1, 4, 'A slip', 1)
  """
const make_first: Sql = """
  update part set home_slot_id = 4, previous_home_slot_id = 1, last_correction_id = 1 where id = 1
  """
const record_second: Sql = """
  insert into correction (id, part_id, old_home_slot_id, new_home_slot_id, reason, corrected_by)
  values (2, 1, 4, 1, 'No slip', 1)
  """
const make_second: Sql = """
  update part set home_slot_id = 1, previous_home_slot_id = 4, last_correction_id = 2 where id = 1
  """

test "a change of home needs a correction of that part, between those very homes" {
  museum.with_rows([collection], () => {
    expect_refused("part_names_its_own_correction", [make_first])
    expect_refused("correction_has_been_made", [
      record_first,
      """
        update part set home_slot_id = null, previous_home_slot_id = 1, last_correction_id = 1
        where id = 1
        """,
    ])

    // It was never a spare, whether or not the part's own row goes along with that.
    as_spare: Sql = """
      insert into correction (id, part_id, new_home_slot_id, reason, corrected_by)
      values (1, 1, 4, 'A slip', 1)
      """
    expect_refused("correction_has_been_made", [as_spare, make_first])
    expect_refused("home_only_changes_by_correction", [
      as_spare,
      "update part set home_slot_id = 4, last_correction_id = 1 where id = 1",
    ])

    // Two spares, and one correction between them.
    expect_refused("part_names_its_own_correction", [
      "insert into part (id, name, part_type, shelf) values (4, 'V4', 'valve', 'A')",
      """
        insert into correction (id, part_id, new_home_slot_id, reason, corrected_by)
        values (1, 3, 4, 'A slip', 1)
        """,
      "update part set home_slot_id = 4, last_correction_id = 1 where id = 4",
    ])

    expect refusal([record_first, make_first]) is none
  })
}

test "a correction can't be used a second time" {
  rule = "home_only_changes_by_correction"
  museum.with_rows([collection], () => {
    expect refusal([record_first, make_first]) is none
    expect refusal([record_second, make_second]) is none
    expect_refused(rule, [make_first])
    expect_refused(rule, ["update part set home_slot_id = 4 where id = 1"])
    expect_refused(rule, ["update part set last_correction_id = null where id = 1"])
    expect_refused(rule, [
      "update part set home_slot_id = 4, previous_home_slot_id = 1 where id = 1",
    ])
  })
}

test "a correction is only recorded along with its change" {
  museum.with_rows([collection], () => {
    expect_refused("correction_has_been_made", [record_first])

    // This one ends at the part's present home, and makes up an earlier one.
    expect_refused("correction_has_been_made", [record_second])
    expect_refused("home_only_changes_by_correction", [record_second, make_second])
    expect_refused("part_begins_uncorrected", [
      """
        with made_up as (
          insert into correction (id, part_id, old_home_slot_id, reason, corrected_by)
          values (1, 4, 4, 'A slip', 1))
        insert into part (id, name, part_type, shelf, previous_home_slot_id, last_correction_id)
        values (4, 'V4', 'valve', 'A', 4, 1)
        """,
    ])
    expect_refused("correction_changes_the_home", [
      "insert into correction (id, part_id, reason, corrected_by) values (1, 3, 'None', 1)",
      "update part set last_correction_id = 1 where id = 3",
    ])
  })
}

test "a correction is never deleted or edited" {
  museum.with_rows([collection], () => {
    expect refusal([record_first, make_first]) is none
    expect refusal([record_second, make_second]) is none
    expect_refused("correction_is_never_forgotten", ["delete from correction where id = 1"])
    expect_refused("part_names_its_own_correction", ["delete from correction where id = 2"])
    expect_refused("correction_is_final", ["update correction set reason = 'Another'"])
    expect_refused("correction_is_final", ["update correction set old_home_slot_id = null"])
  })
}

test "a slot is the home of one part, which fits it" {
  museum.with_rows([collection], () => {
    expect_refused("one_original_for_a_slot", ["update part set home_slot_id = 2 where id = 1"])
    expect_refused("part_fits_its_home", ["update part set home_slot_id = 3 where id = 1"])
  })
}

test "a lent machine neither loses an original nor gains one, even one that's in it" {
  museum.with_rows([collection], () => {
    if each("loses", "gains") == "loses" {
      expect refusal([lend]) is none
    } else {
      expect refusal(["update part set slot_id = 4 where id = 1"]) is none
      expect refusal([lend_press]) is none
    }

    expect_refused("correction_leaves_loans_alone", [record_first, make_first])
    expect refusal([end_loans]) is none
    expect refusal([record_first, make_first]) is none
  })
}

test "a database from before corrections opens, and its homes can be corrected" {
  museum.with_old_rows(:before_corrections, [collection, proposal, lend], () => {
    admin = museum.admin()
    expect admin.get("/parts/1/corrections").json_at("items") == "[]"
    expect museum.is_refusal(museum.correct(admin, 1, 4), 409, "on_loan")
    expect admin.post("/loans/1/return", "").status() == 200

    expect museum.correct(admin, 1, 4).int_at("old_home_slot_id") == 1
    expect_refused("home_only_changes_by_correction", [
      "update part set home_slot_id = 1 where id = 1",
    ])
    expect museum.approve(admin, 1).status() == 200
  })
}

// The same moves as `proposal`, as a recall of the press, which has no originals yet.
const recall: Sql = """
  with added as (insert into swap (id, note, proposed_by, recall_of) values (1, '', 1, 2))
  insert into swap_move (swap_id, position, part_id, to_slot_id, to_shelf)
  values (1, 0, 3, 1, null), (1, 1, 1, null, 'B')
  """

test "a recall is only approved if its machine then has all of its originals" {
  museum.with_rows([collection, recall], () => {
    // The press gains an original, which is on a shelf or in the loom.
    misplace: [Sql] = [
      "insert into part (id, name, part_type, home_slot_id, shelf) values (4, 'P', 'valve', 4, 'A')",
      """
        with added as (insert into slot (id, machine_id, name, part_type) values (5, 1, 'd', 'valve'))
        insert into part (id, name, part_type, home_slot_id, slot_id) values (4, 'P', 'valve', 4, 5)
        """,
    ]
    expect refusal([each(misplace)]) is none
    expect_refused("approved_recall_leaves_none_missing", [
      mark_approved,
      record_origins,
      shelve_valve,
      fit_spare,
    ])

    expect refusal(["update part set slot_id = 4, shelf = null where id = 4"]) is none
    approve_by_sql()

    // The rule is about that moment alone.
    expect refusal(["update part set slot_id = null, shelf = 'A' where id = 4"]) is none
  })
}

// A recall of the loom, which would have its two valves change places.
const loom_recall: Sql = """
  with added as (insert into swap (id, note, proposed_by, recall_of) values (1, '', 1, 1))
  insert into swap_move (swap_id, position, part_id, to_slot_id) values (1, 0, 1, 2), (1, 1, 2, 1)
  """

test "a recall is only approved if each part that it sends to its machine is then an original" {
  exchange: Sql = "update part set slot_id = 3 - slot_id where id in (1, 2)"
  museum.with_rows([collection, loom_recall], () => {
    // The first valve becomes the press's, or a spare.
    _ = museum.created(museum.correct(museum.admin(), 1, each(some(4), none)))
    expect_refused("approved_recall_fetches_only_originals", [
      mark_approved,
      record_origins,
      exchange,
    ])

    _ = museum.created(museum.correct(museum.admin(), 1, 1))
    expect refusal([mark_approved, record_origins, exchange]) is none

    // The rule is about that moment alone.
    _ = museum.created(museum.correct(museum.admin(), 1, none))
  })
}

test "a swap never becomes a recall, stops being one or changes its machine" {
  rule = "swap_keeps_its_recall_of"
  museum.with_rows([collection, proposal], () => {
    expect_refused(rule, ["update swap set recall_of = 2"])
  })

  museum.with_rows([collection, recall], () => {
    expect_refused(rule, ["update swap set recall_of = null"])
    expect_refused(rule, ["update swap set recall_of = 1", mark_rejected])
  })
}

test "a database from before recalls opens, and none of its swaps is one" {
  museum.with_old_rows(:before_recalls, [collection, proposal], () => {
    admin = museum.admin()
    expect admin.get("/swaps").json_at("items.0.recall_of") == "null"
    expect admin.get("/swaps/1").json_at("recall_of") == "null"
    expect museum.approve(admin, 1).json_at("recall_of") == "null"
  })
}

fn numbered_parts() -> List<Int?> {
  test_db.rows("select part_id from made_move order by part_id").map(row => row[0]?.to_int())
}

test "whichever program approves a swap, its moves are numbered, once and for good" {
  museum.with_rows([collection, proposal], () => {
    expect numbered_parts().is_empty()
    approve_by_sql()
    expect numbered_parts() == [some(1), some(3)]

    expect_refused("move_is_made_once", ["insert into made_move (part_id, swap_id) values (1, 1)"])
    expect_refused("made_move_is_final", ["update made_move set number = number + 9"])
    expect_refused("made_move_is_never_forgotten", ["delete from made_move"])
  })
}

test "a move has no number if it wasn't made, or left its part where it was" {
  museum.with_rows([collection, proposal], () => {
    status = each("proposed", "rejected", "approved")
    if status == "rejected" { expect refusal([mark_rejected]) is none }
    if status == "approved" {
      expect refusal([shelve_valve, fit_spare]) is none
      approve_by_sql()
    }

    expect numbered_parts().is_empty()
  })
}

// Nothing refers to these, so no foreign key protects them.
const unused_rows: Sql = """
  insert into account (id, name, role) values (9, 'Vic', 'volunteer');
  insert into machine (id, name) values (9, 'Lathe');
  insert into slot (id, machine_id, name, part_type) values (9, 2, 'b', 'valve');
  insert into part (id, name, part_type, shelf) values (9, 'V9', 'valve', 'A');
  insert into loan (id, machine_id, borrower, lent_by) values (9, 2, 'Mill', 1)
  """

// Each table that has ids, with a statement that deletes a row and one that renumbers it.
const ways_to_free_an_id: [(Str, Sql, Sql)] = [
  ("account", "delete from account where id = 9", "update account set id = 10 where id = 9"),
  (
    "correction",
    "delete from correction where id = 1",
    "update correction set id = 10 where id = 1",
  ),
  ("loan", "delete from loan", "update loan set id = 10, returned_at = now(), returned_by = 1"),
  ("machine", "delete from machine where id = 9", "update machine set id = 10 where id = 9"),
  ("part", "delete from part where id = 9", "update part set id = 10 where id = 9"),
  ("slot", "delete from slot where id = 9", "update slot set id = 10 where id = 9"),
  (
    "swap",
    "with gone as (delete from swap returning *) insert into swap select * from gone",
    """
      with moved as (update swap set id = 10 returning *)
      insert into swap (id, note, proposed_by) select 1, 'new', 1 from moved
      """,
  ),
]

// Every other rule goes by ids, so a row that took over another's id would get around them.
test "an id always names the same row" {
  museum.with_rows([collection, proposal, unused_rows], () => {
    // Nor does anything refer to the first of a part's two corrections.
    for home in [none, some(2)] { _ = museum.created(museum.correct(museum.admin(), 2, home)) }

    tables = test_db.rows("""
      select table_name::text from information_schema.columns
      where table_schema = 'public' and column_name = 'id' and column_default like 'nextval%'
      order by 1
      """)
    expect tables.size == ways_to_free_an_id.size
    for at, way in ways_to_free_an_id { expect tables[at][0] == way.0 }

    (name, delete, renumber) = each(ways_to_free_an_id)
    expect_refused("{name}_is_never_forgotten", [delete])
    rule: Text = match name {
      "correction" => "correction_is_final"
      "loan" => "loan_only_ends_once"
      else => "{name}_keeps_its_id"
    }

    expect_refused(rule, [renumber])
  })
}

test "a loan is never deleted or edited, and ends once" {
  rule = "loan_only_ends_once"
  museum.with_rows([collection, lend], () => {
    expect_refused("loan_is_never_forgotten", ["delete from loan"])
    expect_refused(rule, ["update loan set machine_id = 2"])
    expect_refused(rule, [
      "update loan set borrower = 'Forge', returned_at = now(), returned_by = 1",
    ])

    expect refusal([end_loans]) is none
    expect_refused(rule, ["update loan set returned_at = null"])
    expect_refused(rule, [end_loans])
    expect_refused("loan_is_never_forgotten", ["delete from loan"])
  })
}

const vic_and_cora: Sql = """
  insert into account (id, name, role) values (2, 'Vic', 'volunteer'), (3, 'Cora', 'curator')
  """

test "a loan only ends by naming a curator or the admin, and names nobody until then" {
  museum.with_rows([collection, lend, vic_and_cora], () => {
    rule = "loan_is_ended_by_a_curator"
    expect_refused(rule, ["update loan set returned_at = now()"])
    expect_refused(rule, ["update loan set returned_at = now(), returned_by = 2"])
    expect_refused("loan_only_ends_once", ["update loan set returned_by = 3"])

    begun_wrongly: [Sql] = [
      "insert into loan (machine_id, borrower, lent_by, returned_at) values (2, 'Mill', 1, now())",
      "insert into loan (machine_id, borrower, lent_by, returned_by) values (2, 'Mill', 1, 3)",
    ]
    for insert in begun_wrongly { expect_refused("loan_begins_unreturned", [insert]) }

    expect refusal(["update loan set returned_at = now(), returned_by = 3"]) is none
    expect_refused("loan_only_ends_once", ["update loan set returned_by = 1"])
    expect_refused("loan_only_ends_once", ["update loan set returned_by = null"])
  })
}

test "nobody can be named later for a loan that ended before returned_by" {
  inserts: [Sql] = [collection, lend, "update loan set returned_at = now()"]
  museum.with_old_rows(:before_returned_by, inserts, () => {
    expect_refused("loan_only_ends_once", ["update loan set returned_by = 1"])
  })
}

test "only a curator is named as deciding a swap, lending a machine or correcting a home" {
  rule = "swap_is_closed_by_who_may"
  museum.with_rows([collection, proposal, vic_and_cora], () => {
    approve_as_vic: Sql = "update swap set status = 'approved', closed_by = 2, closed_at = now()"
    expect_refused(rule, [approve_as_vic, record_origins, shelve_valve, fit_spare])
    expect_refused(rule, ["update swap set status = 'rejected', closed_by = 2, closed_at = now()"])

    // It isn't Vic's proposal.
    expect_refused(rule, ["update swap set status = 'withdrawn', closed_by = 2, closed_at = now()"])

    expect_refused("loan_is_made_by_a_curator", [
      "insert into loan (machine_id, borrower, lent_by) values (1, 'Mill', 2)",
    ])
    expect_refused("correction_is_made_by_a_curator", [
      """
        insert into correction (id, part_id, old_home_slot_id, new_home_slot_id, reason, corrected_by)
        values (1, 1, 1, 4, 'A slip', 2)
        """,
      make_first,
    ])
    expect_refused("account_keeps_its_role", ["update account set role = 'curator' where id = 2"])
  })
}
