// A volume's changes run one at a time, and each holds a connection to the database while it waits
// for the lock. So they line up here first, or one busy volume would take every connection.
import error
import json
import type_parts
import server/db { Tx }
import server/http { Input }
import server/marks
import server/repeats
import server/row_ids
import server/slots
import server/verbs { Caller, Outcome }
import ./access { VolumeKey }

// Administrators have a line of their own, so that they don't wait behind all of the hosts.
pub type Line = hosts(VolumeKey) | admins(VolumeKey)

// One change has the lock, and the next is ready for it.
const at_once = 2

// With a time limit, the requests that are waiting don't use up the server's slots for short ones.
pub const options = http.Options { time_limit: 30s }

// Like `router.change`, for a route that changes the volume in its path's `:volume_id`.
pub inline fn change<W: Caller<Text>, A: record of Input, O: row_ids.Searchable + Outcome of db.Recorded>(
  edit router: http.Router<Text>,
  route: Route<W, A>,
  line_of: concurrent fn(W.By, Int) -> Line fails error.Error,
  handler: pure fn(W, edit Tx, ..A) -> O fails error.Error | json.Error allowing marks.InTx,
  key: repeats.Use = :optional,
) {
  from line_of, handler

  use = router.use_of_keys<O>(key)
  router.with(options, group => group.writes(route.planned, call => {
    W.enter(call.verified(), call.request)
    sent_key = repeats.key_sent(call, use)
    wait_in(line_of(call.verified(), call.sent().read<Int>("volume_id")), () => {
      verbs.change_once<http.Router<Text>, W, A, O, json.Error>(
        call,
        sent_key,
        use,
        (caller, tx) => handler(caller, edit tx, ..call.inputs<A>()),
      )
    })
  }))
}

// Runs `f` when its turn comes. A route that calls this itself has to be added with `options`.
pub inline fn wait_in<R, E>(line: Line, f: fn() -> R fails E) -> R {
  name = match line {
    :hosts(volume) => "hosts of volume {volume.id}"
    :admins(volume) => "administrators of volume {volume.id}"
  }

  slots.run_when_free(name, () => at_once, 25s, f)
    else fail error.with_retry_after(error.unavailable("a volume is busy", code: "busy"), 1s)
}

// A method and a path, which are checked against the handler as a `router.change`'s are.
pub type Route<W: Caller<Text>, A> { planned: read http.Planned<http.Writes, W.By> }

pub Route<W: Caller<Text>, A: record of Input> is FromLiteral<()> {
  fn plan(pieces: [Str], _known: [type_parts.Nothing?]) -> http.Planned<http.Writes, W.By>
      fails type_parts.Refused {
    http.plan<http.Writes, Text, W.By>(pieces[0], W.checks, http.taken_by<A>, role: W.role)
  }

  fn fill(plan: http.Planned<http.Writes, W.By>, .._holes: ()) -> Route<W, A> {
    Route { planned: plan }
  }
}
