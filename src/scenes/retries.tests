// Requests that are sent again under the same idempotency key.
import random
import server/scenarios { Reply, becomes_true, kill, start }
import /src/main { with_server }
import ./helpers/replies {
  ids_in, is_refused, marks_on, paths_in, saved_rows, score_of_a, states_in,
}
import ./helpers/requests {
  add_colleague, add_key, barrier, clear, dispatch, log_in, pin, probe, probes_of, replace_key,
  report, revoke_oldest_key, set_paths, submit, three_errors, with_key, write_to,
}
import ./helpers/site { Site, VolumeRoute, routes_of_admins, set_up, three_paths, with_db2_dead }

with main

// Each of these may make one of an administrator's changes pointless, or get it refused.
type Event = new_key | keys_revoked | new_work | cleared | pinned | new_paths | new_session

// A new key is twice as likely as the others.
const events: List<Event> = [Event.new_key] + Event.all

fn Site.move_on(edit self, event: Event) {
  match event {
    :new_key => @db2 = with_key("db2", add_key(@ann, 2))
    :keys_revoked => while @ann.get("/hosts/2/keys").int_at("items.size") > 0 {
      revoke_oldest_key(@ann, 2)
    }
    :new_work => _ = (submit(@db2, [write_to(2)]), dispatch(@db2))
    :cleared => _ = clear(@ann, 2)
    :pinned => _ = pin(@ann, "b")
    :new_paths => _ = set_paths(@ann, "c d")
    :new_session => @ann = log_in("ann")
  }
}

// Like `change`, under an idempotency key that's always the same for that route.
fn Site.change_once(self, route: VolumeRoute) -> Reply {
  Site { ..self, ann: @ann.with_header("idempotency-key", route.name) }.change(route)
}

// ## A host's retries

test "a host that retries through any fault has each step done once" {
  set_time_limit(120s)
  with_server(() => {
    Site { ann, db1, db2: _ } = set_up()
    operations: List<Text> = [write_to(1), barrier]
    simulate(() => {
      _ = submit(db1, operations, "first")
      _ = dispatch(db1, 1, "second")
    })

    expect becomes_true(5m, () => submit(db1, operations, "first").end is :status(201))
    expect ids_in(ann.get("/volumes/1")) == [1, 2]
    expect ann.get("/volumes").int_at("items.0.in_flight") <= 1
  })
}

test "a lost reply neither strands a command nor counts an error twice" {
  with_server(() => {
    Site { ann, db1, db2: _ } = set_up()
    _ = submit(db1, [write_to(1), write_to(2)])
    _ = simulate(only: [:lost_reply], () => dispatch(db1, 1, "once"))
    expect ids_in(dispatch(db1, 1, "once")) == [1]
    _ = (report(db1, 1, "error"), report(db1, 1, "error"))
    expect score_of_a(ann) == 50_000 and ann.get("/volumes").int_at("items.0.queued") == 2
  })
}

test "a retry under a host's replacement key isn't queued again" {
  with_server(() => {
    Site { ann, db1, db2: _ } = set_up()
    old_id = ann.get("/hosts/1/keys").text_at("items.0.id")
    expect replace_key(ann, 2, old_id).status() == 404
    renewed = with_key("db1", replace_key(ann, 1, old_id))

    expect submit(db1, [barrier], "once").json_at("ids") == "[1]"
    expect ann.delete("/hosts/1/keys/{old_id}").status() == 204
    expect submit(renewed, [barrier], "once").json_at("ids") == "[1]"
    expect submit(db1, [barrier]).status() == 401
  })
}

test "a key that's revoked first can't be replaced, so a retry under a new one is queued again" {
  with_server(() => {
    Site { ann, db1, db2: _ } = set_up(three_paths)
    expect submit(db1, [write_to(7)], "K").json_at("ids") == "[1]"
    old_id = ann.get("/hosts/1/keys").text_at("items.0.id")
    revoke_oldest_key(ann, 1)
    expect replace_key(ann, 1, old_id).status() == 404
    expect ann.get("/hosts/1/keys").int_at("items.size") == 0

    again = submit(with_key("db1", add_key(ann, 1)), [write_to(7)], "K")
    expect again.status() == 201 and again.json_at("ids") == "[2]"
  })
}

test "another submission under the same idempotency key is refused, and a retry still isn't" {
  with_server(() => {
    Site { ann, db1, db2: _ } = set_up(three_paths)
    expect submit(db1, [write_to(7)], "K").json_at("ids") == "[1]"
    expect is_refused(submit(db1, [write_to(8)], "K"), 409, "key_reused")
    expect ids_in(ann.get("/volumes/1")) == [1]

    retry = submit(db1, [write_to(7)], "K")
    expect retry.status() == 201 and retry.json_at("ids") == "[1]"
  })
}

test "a dispatch's retry still names a path that has been left out, and hands out nothing more" {
  with_server(() => {
    Site { ann, db1, db2: _ } = set_up(three_paths)
    _ = submit(db1, [write_to(1)])
    first = dispatch(db1, key: "K")
    _ = report(db1, 1, "error")
    expect set_paths(ann, "b c").text_at("active_path") == "b"

    retry = dispatch(db1, key: "K")
    expect retry.body == first.body and retry.text_at("volume.active_path") == "a"
    expect states_in(ann.get("/volumes/1")) == "1 queued"
    sent = dispatch(db1)
    expect ids_in(sent) == [1] and sent.int_at("commands.0.attempt") == 2
    expect sent.text_at("volume.active_path") == "b"
  })
}

test "a probe whose reply is lost counts once" {
  with_server(() => {
    Site { ann, db1, db2: _ } = set_up()
    twice = probes_of("b", "error error")
    _ = simulate(only: [:lost_reply], () => probe(db1, twice, "once"))
    expect paths_in(probe(db1, twice, "once")) == "a up 0, b up 100000"
    expect marks_on(ann) == [[], []]
  })
}

test "a probe's retry gets its first reply, and doesn't count against a path that has come back" {
  with_server(() => {
    Site { ann, db1, db2: _ } = set_up()
    first = probe(db1, three_errors("b"), "once")
    for paths in ["a", "a b"] {
      _ = set_paths(ann, paths)
      expect probe(db1, three_errors("b"), "once").body == first.body
    }

    expect paths_in(probe(db1, [])) == "a up 0, b up 0"
  })
}

// ## An administrator's retries

test "a clear that's sent again under its idempotency key still shows the writes in doubt" {
  with_server(() => {
    Site { ann, db1: _, db2: dead } = set_up()
    _ = (submit(dead, [write_to(1)]), dispatch(dead))
    revoke_oldest_key(ann, 2)
    once = ann.with_header("idempotency-key", "once")
    for _ in 0..2 { expect states_in(clear(once, 2), "cleared") == "1 in_flight" }
  })
}

test "a clear's retry gets the first reply after its host has a new key, and clears nothing more" {
  with_server(() => {
    Site { ann, db1, db2: _ } = set_up(three_paths)
    _ = (submit(db1, [write_to(1), write_to(2)]), dispatch(db1, 1))
    once = ann.with_header("idempotency-key", "K")
    expect is_refused(clear(once, 1), 409, "host_has_keys")
    revoke_oldest_key(ann, 1)
    first = clear(once, 1)
    expect first.status() == 200 and states_in(first, "cleared") == "1 in_flight, 2 queued"

    expect submit(with_key("db1", add_key(ann, 1)), [write_to(3)]).json_at("ids") == "[3]"
    for _ in 0..2 {
      retry = clear(once, 1)
      expect retry.status() == 200 and retry.body == first.body
      expect states_in(ann.get("/volumes/1")) == "3 queued"
      kill()
      start([])
    }

    expect is_refused(clear(ann.with_header("idempotency-key", "L"), 1), 409, "host_has_keys")
  })
}

test "a clear's retry has to be the same administrator's, though it may be from another session" {
  with_server(() => {
    Site { ann, db1, db2: _ } = set_up(three_paths)
    _ = (add_colleague(ann, "bo"), submit(db1, [write_to(1)]), dispatch(db1))
    revoke_oldest_key(ann, 1)
    first = clear(ann.with_header("idempotency-key", "K"), 1)
    expect states_in(first, "cleared") == "1 in_flight" and first.int_at("cleared.0.attempt") == 1

    bos = clear(log_in("bo").with_header("idempotency-key", "K"), 1)
    expect bos.status() == 200 and bos.json_at("cleared") == "[]"
    retry = clear(log_in("ann").with_header("idempotency-key", "K"), 1)
    expect retry.status() == 200 and retry.body == first.body
  })
}

test "whatever has happened since, an administrator's retry gets the first reply and saves nothing" {
  set_time_limit(120s)
  with_server(() => {
    var site = with_db2_dead()
    firsts = routes_of_admins.map(route => site.change_once(route))
    expect firsts.all(first => first.status() == 200)

    var rng = random.new(each(0..6))
    for _ in 0..8 {
      site.move_on(events[rng.below(events.size)])
      before = saved_rows()
      for at, route in routes_of_admins { expect site.change_once(route).body == firsts[at].body }
      expect saved_rows() == before
    }
  })
}
