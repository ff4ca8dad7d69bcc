// Probes, the marks that they make, and what a volume does about a path that isn't up.
import tasks
import server/scenarios { becomes_true, kill, move_clock, start }
import /src/main { with_server }
import ./helpers/replies { ids_in, is_refused, marks_on, paths_in, paths_up, routing_of }
import ./helpers/requests {
  add_key, clear, disable, dispatch, enable, pin, probe, probes_of, report, revoke_oldest_key,
  submit, three_errors, unpin, with_key, write_to,
}
import ./helpers/site { Site, set_up, three_paths }

with main

// ## Marks

test "a host's three errors in a row mark a path, and only its three oks lift that" {
  with_server(() => {
    Site { ann, db1, db2 } = set_up(three_paths)
    expect paths_in(probe(db1, probes_of("b", "error error ok error error")))
      == "a up 0, b up 200000, c up 0"
    expect paths_in(probe(db2, probes_of("b", "error"))) == "a up 0, b up 250000, c up 0"
    for _ in 0..2 {
      expect paths_in(probe(db1, probes_of("b", "error"), "once"))
        == "a up 0, b down 300000, c up 0"
      expect paths_in(ann.get("/volumes/1")) == "a up 0, b down 300000, c up 0"
      expect marks_on(ann) == [[], [1], []] and paths_up(ann) == 2
    }

    expect probe(db2, probes_of("b", "ok ok ok")).text_at("paths.1.state") == "down"
    expect probe(db1, probes_of("b", "ok ok error ok ok")).text_at("paths.1.state") == "down"
    kill()
    start([])
    expect probe(db1, probes_of("b", "ok")).text_at("paths.1.state") == "up"
  })
}

test "a path is down until every host has lifted its mark, and hosts aren't told whose those are" {
  with_server(() => {
    Site { ann, db1, db2 } = set_up()
    _ = probe(db2, three_errors("b"))
    expect probe(db1, three_errors("b")).body
      == `{"volume":{"id":1,"active_path":"a","pinned_path":null,"draining_to":null},"paths":[`
        + `{"name":"a","score":0,"state":"up"},{"name":"b","score":300000,"state":"down"}]}`
    expect marks_on(ann) == [[], [1, 2]]
    expect probe(db1, probes_of("b", "ok ok ok")).text_at("paths.1.state") == "down"
    expect probe(db2, probes_of("b", "ok ok ok")).text_at("paths.1.state") == "up"
  })
}

test "a bad request of probes saves nothing, and an empty one shows the paths" {
  with_server(() => {
    Site { ann, db1, db2: _ } = set_up(three_paths)
    expect is_refused(
      probe(db1, probes_of("a", "error") + probes_of("z", "error")),
      400,
      "unknown_path",
    )
    expect probe(db1, probes_of("a", "abandoned")).status() == 400
    expect probe(db1, probes_of("a", "error", latency_us: -1)).status() == 400
    expect probe(db1, probes_of("a", "error ".repeat(257))).status() == 400
    expect db1.post("/host/volumes/1/probes", `{"probes":[]}`).status() == 400
    empty = probe(db1, [])
    expect empty.status() == 200 and paths_in(empty) == "a up 0, b up 0, c up 0"

    // The error on a wasn't counted.
    expect probe(db1, probes_of("a", "error error")).text_at("paths.0.state") == "up"
    expect probe(db1, probes_of("a", "ok ".repeat(256))).status() == 200
    expect marks_on(ann) == [[], [], []]
  })
}

test "probes that arrive at once each count, for their own host" {
  with_server(() => {
    Site { ann, db1, db2 } = set_up()
    _ = probe(db1, probes_of("b", "error"))
    _ = simulate(
      only: [],
      () => tasks.map_index(3, i => probe(if i < 2 { db1 } else { db2 }, probes_of("b", "error"))),
    )

    expect paths_in(ann.get("/volumes/1")) == "a up 0, b down 200000" and marks_on(ann) == [[], [1]]
  })
}

// ## Paths that aren't up

test "a path that's down isn't clearly better, however low it scores" {
  with_server(() => {
    db1 = set_up(three_paths).db1
    expect paths_in(probe(db1, three_errors("b") + probes_of("c", "ok", 1_600_000)))
      == "a up 0, b down 150000, c up 200000"
    _ = (submit(db1, [write_to(1)]), dispatch(db1))
    expect report(db1, 1, "ok", latency_us: 8_000_000).text_at("volume.active_path") == "c"
    expect paths_in(probe(db1, [])) == "a up 1000000, b down 150000, c up 200000"
  })
}

test "a path that's down is left for the best one that's up, and decay doesn't call that off" {
  with_server(() => {
    Site { ann, db1, db2 } = set_up(three_paths)
    _ = probe(db1, probes_of("b", "ok", 8_000_000) + probes_of("c", "ok", 4_000_000))
    _ = (submit(db1, [write_to(1), write_to(90), write_to(20)]), dispatch(db1, 1))
    expect paths_in(probe(db2, three_errors("a"))) == "a down 150000, b up 1000000, c up 500000"
    expect routing_of(ann) == ("a", "c") and ids_in(dispatch(db1)).is_empty()

    move_clock(30m)
    expect becomes_true(15s, () => paths_in(ann.get("/volumes/1")) == "a down 0, b up 0, c up 0")
    expect routing_of(ann) == ("a", "b")
    expect report(db1, 1, "error").text_at("volume.active_path") == "b"
    expect ids_in(ann.get("/volumes/1")) == [1, 3, 2]
  })
}

test "a volume whose paths are all down stays and works, and a clear forgets the host's marks" {
  with_server(() => {
    Site { ann, db1, db2 } = set_up(three_paths)
    _ = submit(db2, [write_to(1)])
    _ = probe(db1, three_errors("a") + three_errors("b") + three_errors("c"))
    expect routing_of(ann) == ("a", none) and paths_up(ann) == 0 and ids_in(dispatch(db2)) == [1]

    revoke_oldest_key(ann, 1)
    expect clear(ann, 1).status() == 200
    expect paths_in(ann.get("/volumes/1")) == "a up 150000, b up 150000, c up 150000"
    expect marks_on(ann) == [[], [], []] and routing_of(ann) == ("a", none)
  })
}

test "a volume with nowhere to go hands out nothing on a disabled path, until one is enabled" {
  with_server(() => {
    Site { ann, db1, db2 } = set_up(three_paths)
    _ = (submit(db1, [write_to(1), write_to(2)]), dispatch(db1, 1))
    expect disable(ann, "a").text_at("draining_to") == "b"
    expect disable(ann, "b").text_at("draining_to") == "c"
    expect is_refused(disable(ann, "c"), 409, "last_path")
    expect probe(db2, three_errors("c")).json_at("volume.draining_to") == "null"
    expect disable(ann, "a").status() == 200
    expect report(db1, 1, "ok").text_at("volume.active_path") == "a"
    expect ids_in(dispatch(db1)).is_empty()

    expect enable(ann, "c").text_at("active_path") == "c"
    expect paths_in(ann.get("/volumes/1")) == "a disabled 0, b disabled 0, c up 150000"
    expect marks_on(ann) == [[], [], []] and ids_in(dispatch(db1)) == [2]
  })
}

test "a volume stays on its pinned path when that goes down" {
  with_server(() => {
    Site { ann, db1, db2: _ } = set_up(three_paths)
    _ = (pin(ann, "a"), submit(db1, [write_to(1)]))
    expect probe(db1, three_errors("a")).text_at("paths.0.state") == "down"
    expect routing_of(ann) == ("a", none) and ids_in(dispatch(db1)) == [1]
    _ = report(db1, 1, "ok")
    expect is_refused(disable(ann, "a"), 409, "path_pinned")
    expect unpin(ann).text_at("active_path") == "b"
    expect is_refused(pin(ann, "a"), 409, "path_not_up")
  })
}

test "a volume waits for a pinned path that went down before it got there" {
  with_server(() => {
    Site { ann, db1, db2 } = set_up(three_paths)
    _ = (submit(db1, [write_to(1), write_to(2)]), dispatch(db1, 1))
    expect pin(ann, "b").text_at("draining_to") == "b"
    expect probe(db2, three_errors("b")).json_at("volume")
      == `{"id":1,"active_path":"a","pinned_path":"b","draining_to":null}`
    sent = dispatch(db1)
    expect ids_in(sent) == [2] and sent.text_at("volume.active_path") == "a"
    _ = (report(db1, 1, "ok"), report(db1, 2, "ok"))
    expect routing_of(ann) == ("a", none)
    expect probe(db2, probes_of("b", "ok ok ok")).text_at("volume.active_path") == "b"
  })
}

test "a clear or an enabling forgets a count that was under way, and nothing else does" {
  with_server(() => {
    Site { ann, db1, db2 } = set_up(three_paths)
    twice = probes_of("b", "error error") + probes_of("c", "error error")
    _ = (probe(db1, twice), probe(db2, twice), enable(ann, "c"), disable(ann, "b"))
    revoke_oldest_key(ann, 2)
    _ = clear(ann, 2)
    move_clock(1h)

    once = probes_of("b", "error") + probes_of("c", "error")
    _ = (probe(db1, once), probe(with_key("db2", add_key(ann, 2)), once))
    expect marks_on(ann) == [[], [1], []]
    expect paths_in(ann.get("/volumes/1")) == "a up 0, b disabled 100000, c up 100000"
  })
}
