// The failures of a transaction that gives up on a lock, and how to tell them from other failures.
import error

// Postgres gives this code when `lock_timeout` runs out.
const timeout_code = "55P03"

// Something else has the volume's row locked. `turns` then tries the change again.
pub fn stuck() -> error.Error { error.unavailable("a volume is stuck", code: "stuck") }

// What the client gets when there's no time left to try again.
pub fn busy() -> error.Error {
  error.with_retry_after(error.unavailable("a volume is busy", code: "busy"), 1s)
}

// Returns none if the transaction `f` was rolled back because it couldn't get a lock.
pub inline fn unless_locked<R, E>(f: fn() -> R fails E | error.Error) -> R? {
  some(f()) catch error.Error(failure) {
    was_locked = failure.code == stuck().code or failure.code == timeout_code
    if not was_locked or not failure.had_no_effect() { fail failure }
    none
  }
}
