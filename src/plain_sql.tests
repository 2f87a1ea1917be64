// Helpers that reach a scene's database directly, as another program would.
import error
import sql
import tasks
import server/db
import server/scenarios { Reply, wait }
import server/test_db

// Sends the statements in one transaction, which keeps its locks for `held_for` before it commits.
pub fn run_sql(statements: [Sql], held_for: Duration = 0s) {
  with db.Pool = db.new_pool(), db.Db = test_db.of_scene() {
    db.transaction_no_retry(tx => {
      for statement in statements { _ = tx.execute_and_count(db.unchecked(statement)) }
      if held_for > 0s { wait(held_for) }
    })
  }
}

// Sends the statements in one transaction. Returns why it was refused, or none if it was saved.
pub fn refusal(statements: [Sql]) -> Text? {
  run_sql(statements) catch error.Error(e) { return e.operator_message() }
  none
}

// Returns the reply to `request`, which begins first and then waits for what `lock` has locked.
// `rival` runs during that wait.
pub fn overtaken(lock: Sql, request: concurrent fn() -> Reply, rival: concurrent fn()) -> Reply {
  (_, reply, _) = tasks.all(
    () => run_sql([lock], held_for: 1500ms),
    () => {
      wait(500ms)
      request()
    },
    () => {
      wait(1s)
      rival()
    },
  )

  reply
}
