// A volume's changes run one at a time, and this is where they wait. Here they hold no connection
// and no lock, so however long that takes, they hold up no other volume, session or key.
//
// In each copy of the server, a change goes through up to three kinds of slot:
//
// 1. A turn in its volume's line, which it keeps until it's done. It then tries its transaction
//    once, and usually that's all. But `storage.lock` fails if the volume is stuck.
// 2. The front of that line, if that try failed or it couldn't get past the change that's there.
//    It keeps this too, so that no later change overtakes it.
// 3. One of the slots for retries, which all volumes share. It takes one for each further try, and
//    gives it back before it pauses.
import backoff
import error
import json
import tasks
import type_parts
import server/db { Tx }
import server/http { Input }
import server/marks
import server/repeats
import server/row_ids
import server/slots
import server/verbs { Caller, Outcome }
import ./access { VolumeKey }
import ./locks

// Administrators have a line of their own, so that they don't wait behind all of the hosts.
pub type Line = hosts(VolumeKey) | admins(VolumeKey)

// ## How many

// The turns in each line. One change has the lock, and the next is ready for it.
const turns_at_once = 2

// That's for all stuck volumes together, and leaves most of the connections to the others.
const retries_at_once = 6

// ## How long

// How long each try may wait in the database, holding a connection, behind other changes.
pub const lock_timeout = 100ms

// The rest count from when a change arrives, and have to stay in this order.

// Until this it may wait for the front to be free, and still make its first try without taking it.
const pass_front_by = 100ms

// It gets 503 if it has had no turn by this, or if its volume is still stuck at the next.
const get_turn_by = 25s
const last_try_by = 28s

// That leaves a last try some of the request's time. With a time limit, the requests that are
// waiting also don't use up the server's slots for short ones.
pub const options = http.Options { time_limit: 30s }

// ## Waiting

// Like `router.change`, for a route that changes the volume in its path's `:volume_id`.
pub inline fn change<W: Caller<Text>, A: record of Input, O: row_ids.Searchable + Outcome of db.Recorded>(
  edit router: http.Router<Text>,
  route: Route<W, A>,
  line_of: concurrent fn(W.By, Int) -> Line fails error.Error,
  handler: pure fn(W, edit Tx, ..A) -> O fails error.Error | json.Error allowing marks.InTx,
  key: repeats.Use = :optional,
) {
  from line_of, handler

  use = router.use_of_keys<O>(key)
  router.with(options, group => group.writes(route.planned, call => {
    W.enter(call.verified(), call.request)
    sent_key = repeats.key_sent(call, use)
    wait_in(line_of(call.verified(), call.sent().read<Int>("volume_id")), () => {
      verbs.change_once<http.Router<Text>, W, A, O, json.Error>(
        call,
        sent_key,
        use,
        (caller, tx) => handler(caller, edit tx, ..call.inputs<A>()),
      )
    })
  }))
}

// Runs the transaction `f` when its turn comes, and again for as long as its volume is stuck. A
// route that calls this itself has to be added with `options`.
pub inline fn wait_in<R, E>(line: Line, f: fn() -> R fails E | error.Error) -> R {
  name = line.slot_name()
  arrived = Clock.monotonic()
  deadline = arrived + last_try_by
  in_slot(name, turns_at_once, arrived + get_turn_by, () => {
    // Those that the change at the front has kept waiting take the front too, or two would start
    // together and could swap places.
    front = "front of {name}"
    may_pass = is_free_by(front, arrived + pass_front_by)
    if may_pass and locks.unless_locked(f) is some(result) { return result }

    in_slot(front, 1, deadline, () => {
      retry(deadline, () => in_slot("retries", retries_at_once, deadline, f))
    })
  })
}

fn Line.slot_name(self) -> Text {
  match self {
    :hosts(volume) => "hosts of volume {volume.id}"
    :admins(volume) => "administrators of volume {volume.id}"
  }
}

fn is_free_by(front: Str, deadline: MonotonicTime) -> Bool {
  slots.run_when_free(front, () => 1, time_until(deadline), () => true) else false
}

fn time_until(time: MonotonicTime) -> Duration { max(time - Clock.monotonic(), 0s) }

inline fn in_slot<R, E>(
  name: Str,
  count: Int,
  deadline: MonotonicTime,
  f: fn() -> R fails E | error.Error,
) -> R {
  slots.run_when_free(name, () => count, time_until(deadline), f) else fail locks.busy()
}

// Runs the transaction `f` until it gets its locks. A try that waited for one needs no pause.
inline fn retry<R, E>(deadline: MonotonicTime, f: fn() -> R fails E | error.Error) -> R {
  var pauses = backoff.Backoff.new(first_delay: 2ms, max_delay: 200ms)
  loop {
    next_try = Clock.monotonic() + pauses.next_delay()
    if locks.unless_locked(f) is some(result) { return result }
    if next_try > deadline or tasks.sleep(time_until(next_try)) != :woke { fail locks.busy() }
  }
}

// A method and a path, which are checked against the handler as a `router.change`'s are.
pub type Route<W: Caller<Text>, A> { planned: read http.Planned<http.Writes, W.By> }

pub Route<W: Caller<Text>, A: record of Input> is FromLiteral<()> {
  fn plan(pieces: [Str], _known: [type_parts.Nothing?]) -> http.Planned<http.Writes, W.By>
      fails type_parts.Refused {
    http.plan<http.Writes, Text, W.By>(pieces[0], W.checks, http.taken_by<A>, role: W.role)
  }

  fn fill(plan: http.Planned<http.Writes, W.By>, .._holes: ()) -> Route<W, A> {
    Route { planned: plan }
  }
}
