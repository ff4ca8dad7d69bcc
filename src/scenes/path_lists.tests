// Changing a volume's list of paths.
import tasks
import server/scenarios { TestClient, anonymous, becomes_true, kill, start }
import /src/main { with_server }
import ./helpers/replies {
  ids_in, is_refused, marks_on, paths_in, paths_up, routing_of, saved_rows,
}
import ./helpers/requests {
  disable, dispatch, enable, pin, probe, probes_of, report, set_paths, submit, three_errors, unpin,
  write_to,
}
import ./helpers/site { Site, set_up, three_paths }
import ./helpers/timing { after, hold_volumes }

with main

fn expect_refusal_of(ann: TestClient, paths: Str, code: Str) {
  before = (ann.get("/volumes/1").body, saved_rows())
  expect is_refused(set_paths(ann, paths), 409, code)
  expect (ann.get("/volumes/1").body, saved_rows()) == before
}

test "a new path starts up at 0, and the others keep their scores, marks and counts" {
  with_server(() => {
    Site { ann, db1, db2: _ } = set_up(three_paths)
    _ = probe(db1, three_errors("b") + probes_of("c", "error error"))
    expect set_paths(ann, "d c b a").body
      == `{"id":1,"active_path":"a","pinned_path":null,"draining_to":null}`
    expect paths_in(ann.get("/volumes/1")) == "a up 0, b down 150000, c up 100000, d up 0"
    expect marks_on(ann) == [[], [1], [], []] and paths_up(ann) == 3
    expect paths_in(probe(db1, probes_of("c", "error")))
      == "a up 0, b down 150000, c down 150000, d up 0"

    before = (ann.get("/volumes/1").body, saved_rows())
    expect set_paths(ann, "a b c d").status() == 200
    expect (ann.get("/volumes/1").body, saved_rows()) == before
  })
}

test "a path that's left out is gone, and starts afresh if it comes back" {
  with_server(() => {
    Site { ann, db1, db2 } = set_up(three_paths)
    _ = (probe(db1, three_errors("b")), probe(db2, probes_of("b", "error error")))
    expect disable(ann, "b").status() == 200 and set_paths(ann, "a c").status() == 200
    expect paths_in(ann.get("/volumes/1")) == "a up 0, c up 0" and paths_up(ann) == 2
    expect paths_in(probe(db1, [])) == "a up 0, c up 0"
    for reply in [
      probe(db1, three_errors("b")),
      pin(ann, "b"),
      disable(ann, "b"),
      enable(ann, "b"),
    ] {
      expect is_refused(reply, 400, "unknown_path")
    }

    kill()
    start([])
    expect set_paths(ann, "a b c").status() == 200
    expect paths_in(ann.get("/volumes/1")) == "a up 0, b up 0, c up 0"
    expect marks_on(ann) == [[], [], []]
    expect paths_in(probe(db2, probes_of("b", "error"))) == "a up 0, b up 50000, c up 0"
  })
}

test "a volume whose path is left out moves to the best one, and its queue is replanned" {
  with_server(() => {
    Site { ann, db1, db2: _ } = set_up(three_paths)
    _ = probe(db1, probes_of("b", "ok", 1_600_000) + probes_of("c", "ok", 800_000))
    _ = submit(db1, [write_to(90), write_to(20), write_to(1)])
    expect set_paths(ann, "b c").body
      == `{"id":1,"active_path":"c","pinned_path":null,"draining_to":null}`
    expect paths_in(ann.get("/volumes/1")) == "b up 200000, c up 100000"
    expect ids_in(dispatch(db1)) == [3, 2, 1]
  })
}

test "a path can't be left out unless a listed one is up, though the same list is accepted" {
  with_server(() => {
    Site { ann, db1: _, db2 } = set_up(three_paths)
    _ = probe(db2, three_errors("a") + three_errors("b") + three_errors("c"))
    expect set_paths(ann, "c b a").text_at("active_path") == "a"
    expect_refusal_of(ann, "a b", "last_path")
    expect_refusal_of(ann, "b c", "last_path")
    expect paths_in(ann.get("/volumes/1")) == "a down 150000, b down 150000, c down 150000"
    expect set_paths(ann, "a b d").text_at("active_path") == "d" and paths_up(ann) == 1
  })
}

test "a drain turns to another path when the one that it was for is left out" {
  with_server(() => {
    Site { ann, db1, db2: _ } = set_up(three_paths)
    _ = (submit(db1, [write_to(1)]), dispatch(db1))
    expect disable(ann, "a").text_at("draining_to") == "b"
    expect set_paths(ann, "a c").body
      == `{"id":1,"active_path":"a","pinned_path":null,"draining_to":"c"}`
    expect paths_in(ann.get("/volumes/1")) == "a disabled 0, c up 0"
    expect report(db1, 1, "ok").text_at("volume.active_path") == "c"
  })
}

test "the pinned path can't be left out, and every path can be replaced once the pin is lifted" {
  with_server(() => {
    ann = set_up(three_paths).ann
    expect pin(ann, "b").text_at("active_path") == "b"
    expect_refusal_of(ann, "a c d", "path_pinned")
    _ = unpin(ann)
    expect set_paths(ann, "y x").text_at("active_path") == "x"
    expect paths_in(ann.get("/volumes/1")) == "x up 0, y up 0"
  })
}

test "only an administrator sets the paths, and within the limits of a new volume" {
  with_server(() => {
    Site { ann, db1, db2: _ } = set_up(three_paths)
    longest = List.filled_by(65, n => n.zero_pad(223))
    for paths in ["", longest.join(" "), "{longest[0]}0"] {
      expect set_paths(ann, paths).status() == 400
    }

    expect ann.put("/volumes/1/paths", `{"paths":["a","b c"]}`).status() == 400
    expect is_refused(set_paths(ann, "a a"), 400, "repeated_path")
    expect set_paths(ann, "a", volume_id: 2).status() == 404
    expect set_paths(db1, "a").status() == 401 and set_paths(anonymous(), "a").status() == 401
    expect paths_in(ann.get("/volumes/1")) == "a up 0, b up 0, c up 0"
    expect set_paths(ann, longest[..64].join(" ")).status() == 200 and paths_up(ann) == 64
  })
}

test "a path with a command in flight can't be left out until it has drained" {
  with_server(() => {
    Site { ann, db1, db2: _ } = set_up(three_paths)
    _ = (submit(db1, [write_to(1), write_to(2), write_to(3)]), dispatch(db1, 1))
    expect_refusal_of(ann, "b c d", "path_in_use")
    expect ids_in(dispatch(db1, 1)) == [2]
    _ = disable(ann, "a")
    expect_refusal_of(ann, "b c d", "path_in_use")

    _ = (report(db1, 1, "ok"), report(db1, 2, "ok"))
    expect ids_in(dispatch(db1)) == [3]
    expect set_paths(ann, "b c d").text_at("active_path") == "b"
    expect report(db1, 3, "ok").json_at("recorded") == "[3]"
  })
}

test "a volume that's waiting for a pinned path that's down can't have its own left out" {
  with_server(() => {
    Site { ann, db1, db2 } = set_up(three_paths)
    _ = (submit(db1, [write_to(1)]), dispatch(db1), pin(ann, "b"))
    expect_refusal_of(ann, "c", "path_pinned")
    expect_refusal_of(ann, "b c", "path_in_use")
    _ = probe(db2, three_errors("b"))
    expect_refusal_of(ann, "b", "last_path")
    expect_refusal_of(ann, "b c", "pinned_path_down")
    _ = report(db1, 1, "ok")
    expect_refusal_of(ann, "b c d", "pinned_path_down")

    expect set_paths(ann, "a b d").text_at("active_path") == "a"
    _ = unpin(ann)
    expect set_paths(ann, "b d").text_at("active_path") == "d"
  })
}

test "a new path that's clearly better starts a drain, which leaving it out calls off" {
  with_server(() => {
    Site { ann, db1, db2: _ } = set_up(["a"])
    _ = (submit(db1, [write_to(1), write_to(2)]), dispatch(db1, 1))
    _ = probe(db1, probes_of("a", "ok", 800_000))
    expect set_paths(ann, "a d").text_at("draining_to") == "d" and ids_in(dispatch(db1)).is_empty()
    expect set_paths(ann, "a").json_at("draining_to") == "null" and ids_in(dispatch(db1)) == [2]
  })
}

// ## Races and failures

test "a dispatch that races with leaving out its path gets its command on a path that stays" {
  with_server(() => {
    Site { ann, db1, db2: _ } = set_up()
    _ = submit(db1, [write_to(1)])

    // Both wait for the lock, and the list arrives before, with or after the dispatch.
    delay = each(100ms, 200ms, 300ms)
    (_, set, sent) = simulate(
      only: [],
      () => tasks.all(
        () => hold_volumes(1s),
        () => after(delay, () => set_paths(ann, "c")),
        () => after(200ms, () => dispatch(db1)),
      ),
    )

    if set.status() == 200 {
      expect sent.text_at("volume.active_path") == "c" and paths_in(probe(db1, [])) == "c up 0"
    } else {
      expect is_refused(set, 409, "path_in_use") and sent.text_at("volume.active_path") == "a"
      expect paths_in(probe(db1, [])) == "a up 0, b up 0"
    }

    expect ids_in(sent) == [1] and report(db1, 1, "ok").json_at("recorded") == "[1]"
  })
}

test "when a path is pinned and left out at once, one of the two is refused" {
  with_server(() => {
    ann = set_up().ann
    (pinned, set) =
      simulate(only: [], () => tasks.all(() => pin(ann, "b"), () => set_paths(ann, "a")))
    if pinned.status() == 200 {
      expect is_refused(set, 409, "path_pinned") and routing_of(ann) == ("b", none)
    } else {
      expect is_refused(pinned, 400, "unknown_path") and routing_of(ann) == ("a", none)
      expect set.status() == 200
    }
  })
}

test "lists that are set at once aren't mixed, and a probe of a path that stays isn't lost" {
  with_server(() => {
    Site { ann, db1, db2: _ } = set_up()
    replies = simulate(only: [], () => tasks.map_index(3, i => match i {
      0 => set_paths(ann, "a b c")
      1 => set_paths(ann, "b d")
      else => probe(db1, three_errors("b"))
    }))

    expect replies.all(reply => reply.status() == 200)
    expect paths_in(ann.get("/volumes/1")) is "a up 0, b down 150000, c up 0"
      | "b down 150000, d up 0"
  })
}

test "whatever fails, a volume has its old paths or its new ones, and the list can be sent again" {
  set_time_limit(120s)
  with_server(() => {
    Site { ann, db1, db2: _ } = set_up()
    _ = submit(db1, [write_to(9), write_to(1)])
    reply = simulate(() => set_paths(ann, "d c"))

    expect becomes_true(5m, () => ann.get("/volumes/1").end is :status(200))
    shown = ann.get("/volumes/1")
    state = (shown.text_at("active_path"), paths_in(shown), ids_in(shown))
    expect state == ("c", "c up 0, d up 0", [2, 1])
      or (state == ("a", "a up 0, b up 0", [1, 2]) and reply.end is not :status(200))
    expect becomes_true(5m, () => set_paths(ann, "d c").end is :status(200))
    expect routing_of(ann) == ("c", none)
  })
}
