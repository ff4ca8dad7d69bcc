// Delays, deadlines, and locks that are held from outside the server.
import sql
import tasks
import server/db
import server/scenarios { Reply, wait }
import server/test_db

pub fn after<R>(delay: Duration, f: fn() -> R) -> R {
  wait(delay)
  f()
}

pub fn within_a_second(request: fn() -> Reply) -> Reply {
  began = Clock.monotonic()
  reply = request()
  expect Clock.monotonic() - began < 1s
  reply
}

// Keeps the locks that `statement` takes, as a slow change would.
pub fn hold(time: Duration, statement: Sql) {
  with db.Pool = db.new_pool(), db.Db = test_db.of_scene() {
    db.transaction_no_retry(tx => {
      // The database would end a transaction that's idle for long.
      for _ in 0..20 {
        _ = tx.execute_and_count(db.unchecked(statement))
        _ = tasks.sleep(time / 20)
      }
    })
  }
}

// Makes volumes 1 to `last` stuck.
pub fn hold_volumes(time: Duration, last: Int = 1) {
  hold(time, "select id from volume where id <= {last} for update")
}
