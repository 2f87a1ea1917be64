// Helpers that reach a scene's database directly, as another program would.
import error
import sql
import tasks
import server/db
import server/scenarios { Reply, wait }
import server/test_db

// Every row of the register, to compare before and after something that should change nothing. One
// statement reads them all, since a request may still be at work.
pub fn saved_rows(except_tables: [Str] = []) -> List<List<Text?>> {
  test_db.rows("""
    select * from (
      select 'account', account::text from account
      union all select 'correction', correction::text from correction
      union all select 'loan', loan::text from loan
      union all select 'machine', machine::text from machine
      union all select 'made_move', made_move::text from made_move
      union all select 'part', part::text from part
      union all select 'slot', slot::text from slot
      union all select 'swap', swap::text from swap
      union all select 'swap_move', swap_move::text from swap_move
    ) saved (table_name, content)
    where table_name <> all({except_tables}::text[]) order by table_name, content
    """)
}

// Sends the statements in one transaction, which keeps its locks for `held_for` before it commits.
pub fn run_sql(statements: [Sql], held_for: Duration = 0s) {
  with db.Pool = db.new_pool(), db.Db = test_db.of_scene() {
    db.transaction_no_retry(tx => {
      for statement in statements { _ = tx.execute_and_count(db.unchecked(statement)) }
      if held_for > 0s { wait(held_for) }
    })
  }
}

// Sends the statements in one transaction. Returns why it was refused, or none if it was saved.
pub fn refusal(statements: [Sql]) -> Text? {
  run_sql(statements) catch error.Error(e) { return e.operator_message() }
  none
}

// Returns the reply to `request`, which begins first and then waits for what `lock` has locked.
// `rival` runs during that wait.
pub fn overtaken(lock: Sql, request: concurrent fn() -> Reply, rival: concurrent fn()) -> Reply {
  (_, reply, _) = tasks.all(
    () => run_sql([lock], held_for: 1500ms),
    () => {
      wait(500ms)
      request()
    },
    () => {
      wait(1s)
      rival()
    },
  )

  reply
}
