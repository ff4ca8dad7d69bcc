// These tests run the real server beside an empty database, on a simulated network and clock.
import json
import random
import tasks
import server/scenarios {
  Reply, TestClient, anonymous, becomes_true, kill, move_clock, start, wait,
}
import server/test_db
import /src/model { Model }
import ./scenes/helpers/handover { Ending, Handover, before_handover }
import ./scenes/helpers/replies {
  ids_in, is_refused, marks_on, paths_in, paths_up, read_at, routing_of, saved_rows,
}
import ./scenes/helpers/requests {
  add_colleague, add_host, add_key, add_volume, barrier, clear, disable, dispatch, enable,
  end_sessions, log_in, pin, post_once, probe, probes_of, remove, report, revoke_oldest_key,
  set_paths, submit, three_errors, try_login, unpin, with_key, write_to,
}
import ./scenes/helpers/site { Site, Target, VolumeRoute, routes_of_hosts, set_up, three_paths }
import ./scenes/helpers/timing { after, hold, hold_volumes, within_a_second }

with main

// ## Disabling a path

test "a disabled path is drained and left, and isn't used again until it's enabled" {
  with_server(() => {
    Site { ann, db1, db2: _ } = set_up()
    _ = (submit(db1, [write_to(1), write_to(90), write_to(20)]), dispatch(db1, 1))
    expect disable(ann, "a").body
      == `{"id":1,"active_path":"a","pinned_path":null,"draining_to":"b"}`
    kill()
    start([])
    expect ids_in(dispatch(db1)).is_empty() and paths_up(ann) == 1
    expect report(db1, 1, "ok").text_at("volume.active_path") == "b"
    expect ids_in(dispatch(db1)) == [3, 2]

    _ = (report(db1, 2, "error"), report(db1, 3, "error"))
    expect paths_in(ann.get("/volumes/1")) == "a disabled 0, b up 100000"
    expect is_refused(pin(ann, "a"), 409, "path_not_up")
    expect enable(ann, "a").text_at("active_path") == "a" and paths_up(ann) == 2
  })
}

test "neither the pinned path nor the last one that's up can be disabled" {
  with_server(() => {
    ann = set_up().ann
    expect disable(ann, "b").status() == 200 and is_refused(disable(ann, "a"), 409, "last_path")
    _ = pin(ann, "a")
    before = ann.get("/volumes/1").body
    expect is_refused(disable(ann, "a"), 409, "path_pinned")
    expect disable(ann, "b").status() == 200 and enable(ann, "a").status() == 200
    expect ann.get("/volumes/1").body == before
  })
}

test "only an administrator disables or enables, and only one of the volume's paths" {
  with_server(() => {
    Site { ann, db1, db2: _ } = set_up(three_paths)
    expect is_refused(disable(ann, "z"), 400, "unknown_path")
    expect is_refused(enable(ann, "z"), 400, "unknown_path")
    expect disable(db1, "b").status() == 401 and enable(db1, "b").status() == 401
    expect ann.post("/volumes/2/{each("disable", "enable")}", `{"path":"a"}`).status() == 404
    expect paths_in(ann.get("/volumes/1")) == "a up 0, b up 0, c up 0"
  })
}

// ## Probes

test "a host's three errors in a row mark a path, and only its three oks lift that" {
  with_server(() => {
    Site { ann, db1, db2 } = set_up(three_paths)
    expect paths_in(probe(db1, probes_of("b", "error error ok error error")))
      == "a up 0, b up 200000, c up 0"
    expect paths_in(probe(db2, probes_of("b", "error"))) == "a up 0, b up 250000, c up 0"
    for _ in 0..2 {
      expect paths_in(probe(db1, probes_of("b", "error"), "once"))
        == "a up 0, b down 300000, c up 0"
      expect paths_in(ann.get("/volumes/1")) == "a up 0, b down 300000, c up 0"
      expect marks_on(ann) == [[], [1], []] and paths_up(ann) == 2
    }

    expect probe(db2, probes_of("b", "ok ok ok")).text_at("paths.1.state") == "down"
    expect probe(db1, probes_of("b", "ok ok error ok ok")).text_at("paths.1.state") == "down"
    kill()
    start([])
    expect probe(db1, probes_of("b", "ok")).text_at("paths.1.state") == "up"
  })
}

test "a path is down until every host has lifted its mark, and hosts aren't told whose those are" {
  with_server(() => {
    Site { ann, db1, db2 } = set_up()
    _ = probe(db2, three_errors("b"))
    expect probe(db1, three_errors("b")).body
      == `{"volume":{"id":1,"active_path":"a","pinned_path":null,"draining_to":null},"paths":[`
        + `{"name":"a","score":0,"state":"up"},{"name":"b","score":300000,"state":"down"}]}`
    expect marks_on(ann) == [[], [1, 2]]
    expect probe(db1, probes_of("b", "ok ok ok")).text_at("paths.1.state") == "down"
    expect probe(db2, probes_of("b", "ok ok ok")).text_at("paths.1.state") == "up"
  })
}

test "a bad request of probes saves nothing, and an empty one shows the paths" {
  with_server(() => {
    Site { ann, db1, db2: _ } = set_up(three_paths)
    expect is_refused(
      probe(db1, probes_of("a", "error") + probes_of("z", "error")),
      400,
      "unknown_path",
    )
    expect probe(db1, probes_of("a", "abandoned")).status() == 400
    expect probe(db1, probes_of("a", "error", latency_us: -1)).status() == 400
    expect probe(db1, probes_of("a", "error ".repeat(257))).status() == 400
    expect db1.post("/host/volumes/1/probes", `{"probes":[]}`).status() == 400
    empty = probe(db1, [])
    expect empty.status() == 200 and paths_in(empty) == "a up 0, b up 0, c up 0"

    // The error on a wasn't counted.
    expect probe(db1, probes_of("a", "error error")).text_at("paths.0.state") == "up"
    expect probe(db1, probes_of("a", "ok ".repeat(256))).status() == 200
    expect marks_on(ann) == [[], [], []]
  })
}

// ## Paths that aren't up

test "a path that's down isn't clearly better, however low it scores" {
  with_server(() => {
    db1 = set_up(three_paths).db1
    expect paths_in(probe(db1, three_errors("b") + probes_of("c", "ok", 1_600_000)))
      == "a up 0, b down 150000, c up 200000"
    _ = (submit(db1, [write_to(1)]), dispatch(db1))
    expect report(db1, 1, "ok", latency_us: 8_000_000).text_at("volume.active_path") == "c"
    expect paths_in(probe(db1, [])) == "a up 1000000, b down 150000, c up 200000"
  })
}

test "a path that's down is left for the best one that's up, and decay doesn't call that off" {
  with_server(() => {
    Site { ann, db1, db2 } = set_up(three_paths)
    _ = probe(db1, probes_of("b", "ok", 8_000_000) + probes_of("c", "ok", 4_000_000))
    _ = (submit(db1, [write_to(1), write_to(90), write_to(20)]), dispatch(db1, 1))
    expect paths_in(probe(db2, three_errors("a"))) == "a down 150000, b up 1000000, c up 500000"
    expect routing_of(ann) == ("a", "c") and ids_in(dispatch(db1)).is_empty()

    move_clock(30m)
    expect becomes_true(15s, () => paths_in(ann.get("/volumes/1")) == "a down 0, b up 0, c up 0")
    expect routing_of(ann) == ("a", "b")
    expect report(db1, 1, "error").text_at("volume.active_path") == "b"
    expect ids_in(ann.get("/volumes/1")) == [1, 3, 2]
  })
}

test "a volume whose paths are all down stays and works, and a clear forgets the host's marks" {
  with_server(() => {
    Site { ann, db1, db2 } = set_up(three_paths)
    _ = submit(db2, [write_to(1)])
    _ = probe(db1, three_errors("a") + three_errors("b") + three_errors("c"))
    expect routing_of(ann) == ("a", none) and paths_up(ann) == 0 and ids_in(dispatch(db2)) == [1]

    revoke_oldest_key(ann, 1)
    expect clear(ann, 1).status() == 200
    expect paths_in(ann.get("/volumes/1")) == "a up 150000, b up 150000, c up 150000"
    expect marks_on(ann) == [[], [], []] and routing_of(ann) == ("a", none)
  })
}

test "a volume with nowhere to go hands out nothing on a disabled path, until one is enabled" {
  with_server(() => {
    Site { ann, db1, db2 } = set_up(three_paths)
    _ = (submit(db1, [write_to(1), write_to(2)]), dispatch(db1, 1))
    expect disable(ann, "a").text_at("draining_to") == "b"
    expect disable(ann, "b").text_at("draining_to") == "c"
    expect is_refused(disable(ann, "c"), 409, "last_path")
    expect probe(db2, three_errors("c")).json_at("volume.draining_to") == "null"
    expect disable(ann, "a").status() == 200
    expect report(db1, 1, "ok").text_at("volume.active_path") == "a"
    expect ids_in(dispatch(db1)).is_empty()

    expect enable(ann, "c").text_at("active_path") == "c"
    expect paths_in(ann.get("/volumes/1")) == "a disabled 0, b disabled 0, c up 150000"
    expect marks_on(ann) == [[], [], []] and ids_in(dispatch(db1)) == [2]
  })
}

test "a volume stays on its pinned path when that goes down" {
  with_server(() => {
    Site { ann, db1, db2: _ } = set_up(three_paths)
    _ = (pin(ann, "a"), submit(db1, [write_to(1)]))
    expect probe(db1, three_errors("a")).text_at("paths.0.state") == "down"
    expect routing_of(ann) == ("a", none) and ids_in(dispatch(db1)) == [1]
    _ = report(db1, 1, "ok")
    expect is_refused(disable(ann, "a"), 409, "path_pinned")
    expect unpin(ann).text_at("active_path") == "b"
    expect is_refused(pin(ann, "a"), 409, "path_not_up")
  })
}

test "a volume waits for a pinned path that went down before it got there" {
  with_server(() => {
    Site { ann, db1, db2 } = set_up(three_paths)
    _ = (submit(db1, [write_to(1), write_to(2)]), dispatch(db1, 1))
    expect pin(ann, "b").text_at("draining_to") == "b"
    expect probe(db2, three_errors("b")).json_at("volume")
      == `{"id":1,"active_path":"a","pinned_path":"b","draining_to":null}`
    sent = dispatch(db1)
    expect ids_in(sent) == [2] and sent.text_at("volume.active_path") == "a"
    _ = (report(db1, 1, "ok"), report(db1, 2, "ok"))
    expect routing_of(ann) == ("a", none)
    expect probe(db2, probes_of("b", "ok ok ok")).text_at("volume.active_path") == "b"
  })
}

test "a clear or an enabling forgets a count that was under way, and nothing else does" {
  with_server(() => {
    Site { ann, db1, db2 } = set_up(three_paths)
    twice = probes_of("b", "error error") + probes_of("c", "error error")
    _ = (probe(db1, twice), probe(db2, twice), enable(ann, "c"), disable(ann, "b"))
    revoke_oldest_key(ann, 2)
    _ = clear(ann, 2)
    move_clock(1h)

    once = probes_of("b", "error") + probes_of("c", "error")
    _ = (probe(db1, once), probe(with_key("db2", add_key(ann, 2)), once))
    expect marks_on(ann) == [[], [1], []]
    expect paths_in(ann.get("/volumes/1")) == "a up 0, b disabled 100000, c up 100000"
  })
}

// ## Changing a volume's paths

fn expect_refusal_of(ann: TestClient, paths: Str, code: Str) {
  before = (ann.get("/volumes/1").body, saved_rows())
  expect is_refused(set_paths(ann, paths), 409, code)
  expect (ann.get("/volumes/1").body, saved_rows()) == before
}

test "a new path starts up at 0, and the others keep their scores, marks and counts" {
  with_server(() => {
    Site { ann, db1, db2: _ } = set_up(three_paths)
    _ = probe(db1, three_errors("b") + probes_of("c", "error error"))
    expect set_paths(ann, "d c b a").body
      == `{"id":1,"active_path":"a","pinned_path":null,"draining_to":null}`
    expect paths_in(ann.get("/volumes/1")) == "a up 0, b down 150000, c up 100000, d up 0"
    expect marks_on(ann) == [[], [1], [], []] and paths_up(ann) == 3
    expect paths_in(probe(db1, probes_of("c", "error")))
      == "a up 0, b down 150000, c down 150000, d up 0"

    before = (ann.get("/volumes/1").body, saved_rows())
    expect set_paths(ann, "a b c d").status() == 200
    expect (ann.get("/volumes/1").body, saved_rows()) == before
  })
}

test "a path that's left out is gone, and starts afresh if it comes back" {
  with_server(() => {
    Site { ann, db1, db2 } = set_up(three_paths)
    _ = (probe(db1, three_errors("b")), probe(db2, probes_of("b", "error error")))
    expect disable(ann, "b").status() == 200 and set_paths(ann, "a c").status() == 200
    expect paths_in(ann.get("/volumes/1")) == "a up 0, c up 0" and paths_up(ann) == 2
    expect paths_in(probe(db1, [])) == "a up 0, c up 0"
    for reply in [
      probe(db1, three_errors("b")),
      pin(ann, "b"),
      disable(ann, "b"),
      enable(ann, "b"),
    ] {
      expect is_refused(reply, 400, "unknown_path")
    }

    kill()
    start([])
    expect set_paths(ann, "a b c").status() == 200
    expect paths_in(ann.get("/volumes/1")) == "a up 0, b up 0, c up 0"
    expect marks_on(ann) == [[], [], []]
    expect paths_in(probe(db2, probes_of("b", "error"))) == "a up 0, b up 50000, c up 0"
  })
}

test "a volume whose path is left out moves to the best one, and its queue is replanned" {
  with_server(() => {
    Site { ann, db1, db2: _ } = set_up(three_paths)
    _ = probe(db1, probes_of("b", "ok", 1_600_000) + probes_of("c", "ok", 800_000))
    _ = submit(db1, [write_to(90), write_to(20), write_to(1)])
    expect set_paths(ann, "b c").body
      == `{"id":1,"active_path":"c","pinned_path":null,"draining_to":null}`
    expect paths_in(ann.get("/volumes/1")) == "b up 200000, c up 100000"
    expect ids_in(dispatch(db1)) == [3, 2, 1]
  })
}

test "a path can't be left out unless a listed one is up, though the same list is accepted" {
  with_server(() => {
    Site { ann, db1: _, db2 } = set_up(three_paths)
    _ = probe(db2, three_errors("a") + three_errors("b") + three_errors("c"))
    expect set_paths(ann, "c b a").text_at("active_path") == "a"
    expect_refusal_of(ann, "a b", "last_path")
    expect_refusal_of(ann, "b c", "last_path")
    expect paths_in(ann.get("/volumes/1")) == "a down 150000, b down 150000, c down 150000"
    expect set_paths(ann, "a b d").text_at("active_path") == "d" and paths_up(ann) == 1
  })
}

test "a drain turns to another path when the one that it was for is left out" {
  with_server(() => {
    Site { ann, db1, db2: _ } = set_up(three_paths)
    _ = (submit(db1, [write_to(1)]), dispatch(db1))
    expect disable(ann, "a").text_at("draining_to") == "b"
    expect set_paths(ann, "a c").body
      == `{"id":1,"active_path":"a","pinned_path":null,"draining_to":"c"}`
    expect paths_in(ann.get("/volumes/1")) == "a disabled 0, c up 0"
    expect report(db1, 1, "ok").text_at("volume.active_path") == "c"
  })
}

test "the pinned path can't be left out, and every path can be replaced once the pin is lifted" {
  with_server(() => {
    ann = set_up(three_paths).ann
    expect pin(ann, "b").text_at("active_path") == "b"
    expect_refusal_of(ann, "a c d", "path_pinned")
    _ = unpin(ann)
    expect set_paths(ann, "y x").text_at("active_path") == "x"
    expect paths_in(ann.get("/volumes/1")) == "x up 0, y up 0"
  })
}

test "only an administrator sets the paths, and within the limits of a new volume" {
  with_server(() => {
    Site { ann, db1, db2: _ } = set_up(three_paths)
    longest = List.filled_by(65, n => n.zero_pad(223))
    for paths in ["", longest.join(" "), "{longest[0]}0"] {
      expect set_paths(ann, paths).status() == 400
    }

    expect ann.put("/volumes/1/paths", `{"paths":["a","b c"]}`).status() == 400
    expect is_refused(set_paths(ann, "a a"), 400, "repeated_path")
    expect set_paths(ann, "a", volume_id: 2).status() == 404
    expect set_paths(db1, "a").status() == 401 and set_paths(anonymous(), "a").status() == 401
    expect paths_in(ann.get("/volumes/1")) == "a up 0, b up 0, c up 0"
    expect set_paths(ann, longest[..64].join(" ")).status() == 200 and paths_up(ann) == 64
  })
}

test "a path with a command in flight can't be left out until it has drained" {
  with_server(() => {
    Site { ann, db1, db2: _ } = set_up(three_paths)
    _ = (submit(db1, [write_to(1), write_to(2), write_to(3)]), dispatch(db1, 1))
    expect_refusal_of(ann, "b c d", "path_in_use")
    expect ids_in(dispatch(db1, 1)) == [2]
    _ = disable(ann, "a")
    expect_refusal_of(ann, "b c d", "path_in_use")

    _ = (report(db1, 1, "ok"), report(db1, 2, "ok"))
    expect ids_in(dispatch(db1)) == [3]
    expect set_paths(ann, "b c d").text_at("active_path") == "b"
    expect report(db1, 3, "ok").json_at("recorded") == "[3]"
  })
}

test "a volume that's waiting for a pinned path that's down can't have its own left out" {
  with_server(() => {
    Site { ann, db1, db2 } = set_up(three_paths)
    _ = (submit(db1, [write_to(1)]), dispatch(db1), pin(ann, "b"))
    expect_refusal_of(ann, "c", "path_pinned")
    expect_refusal_of(ann, "b c", "path_in_use")
    _ = probe(db2, three_errors("b"))
    expect_refusal_of(ann, "b", "last_path")
    expect_refusal_of(ann, "b c", "pinned_path_down")
    _ = report(db1, 1, "ok")
    expect_refusal_of(ann, "b c d", "pinned_path_down")

    expect set_paths(ann, "a b d").text_at("active_path") == "a"
    _ = unpin(ann)
    expect set_paths(ann, "b d").text_at("active_path") == "d"
  })
}

test "a new path that's clearly better starts a drain, which leaving it out calls off" {
  with_server(() => {
    Site { ann, db1, db2: _ } = set_up(["a"])
    _ = (submit(db1, [write_to(1), write_to(2)]), dispatch(db1, 1))
    _ = probe(db1, probes_of("a", "ok", 800_000))
    expect set_paths(ann, "a d").text_at("draining_to") == "d" and ids_in(dispatch(db1)).is_empty()
    expect set_paths(ann, "a").json_at("draining_to") == "null" and ids_in(dispatch(db1)) == [2]
  })
}

// ## Against a plain model

fn random_operation(edit rng: random.Rng) -> model.Operation {
  if rng.below(8) == 0 { return model.Operation { kind: :barrier } }
  kind: model.Kind = if rng.below(2) == 0 { :read } else { :write }
  model.Operation { kind, block: rng.below(16), count: 1 + rng.below(3) }
}

// Most are on commands in flight, but some are repeats, stale, early or another host's.
fn random_reports(edit rng: random.Rng, volume: Model) -> List<model.Report> {
  var reports = List<model.Report>()
  for command in volume.commands {
    for _ in 0..rng.below(if command.state == :in_flight { 3 } else { 2 }) {
      reports.push(model.Report {
        id: command.id,
        attempt: command.attempt - if rng.below(8) == 0 { 1 } else { 0 },
        outcome: model.Outcome.all[rng.below(3)],
        latency_us: [0, 900, 30_000, 900_000][rng.below(4)],
      })
    }
  }

  rng.shuffle(edit reports)
  reports
}

fn random_path(edit rng: random.Rng, volume: Model) -> Text {
  volume.paths[rng.below(volume.paths.size)].name
}

// They come in short runs that are alike, so that marks are often made and lifted.
fn random_probes(edit rng: random.Rng, volume: Model) -> List<model.Probe> {
  List
    .filled_by(rng.below(4), _ => model.Probe {
      path: random_path(edit rng, volume),
      outcome: if rng.below(2) == 0 { :ok } else { :error },
      latency_us: [0, 900, 30_000, 900_000][rng.below(4)],
    })
    .flat_map(run => List.filled(1 + rng.below(4), run))
}

// Takes one step on the server and in the model, and compares their answers.
fn Site.take_random_step(edit self, id: Int, edit volume: Model, edit rng: random.Rng) {
  host_id = 1 + rng.below(2)
  host = if host_id == 1 { @db1 } else { @db2 }
  match rng.below(13) {
    0..=2 => {
      operations = List.filled_by(rng.below(6), _ => random_operation(edit rng))
      reply = submit(host, operations.map(operation => json.encode(operation)), volume_id: id)
      expect read_at<List<Int>>(reply, "ids") == volume.submit(host_id, operations)
    }
    3..=6 => {
      limit = 1 + rng.below(4)
      reply = dispatch(host, limit, volume_id: id)
      expect read_at<List<model.Command>>(reply, "commands") == volume.dispatch(host_id, limit)
      expect read_at<model.Routing>(reply, "volume") == volume.routing()
    }
    7..=9 => {
      reports = random_reports(edit rng, volume)
      body = json.object().put("reports", reports).finish()
      reply = post_once(host, "reports", body, volume_id: id)
      expect read_at<List<Int>>(reply, "recorded") == volume.report(host_id, reports)
      expect read_at<model.Routing>(reply, "volume") == volume.routing()
    }
    10 => {
      revoke_oldest_key(@ann, host_id)
      reply = clear(@ann, host_id, id)
      expect read_at<List<model.Command>>(reply, "cleared") == volume.clear(host_id)
      expect read_at<model.Routing>(reply, "volume") == volume.routing()
      revived = with_key("db{host_id}", add_key(@ann, host_id))
      if host_id == 1 { @db1 = revived } else { @db2 = revived }
    }
    else => {
      path: Text? = if volume.pinned_path is none { random_path(edit rng, volume) } else { none }
      refusal = volume.pin(path)
      reply = match path {
        some(name) => pin(@ann, name, id)
        none => unpin(@ann, id)
      }

      expect_routing_or(refusal, reply, volume)
    }
  }
}

fn expect_routing_or(refusal: Text?, reply: Reply, volume: Model) {
  match refusal {
    some(code) => expect is_refused(reply, 409, code)
    none => expect json.decode<model.Routing>(reply.body) == volume.routing()
  }
}

// Like `take_random_step`, for the routes that change a path's state.
fn Site.take_random_path_step(self, id: Int, edit volume: Model, edit rng: random.Rng) {
  path = random_path(edit rng, volume)
  match rng.below(6) {
    0 => {
      refusal = volume.disable(path)
      expect_routing_or(refusal, disable(@ann, path, id), volume)
    }
    1 => {
      volume.enable(path)
      expect_routing_or(none, enable(@ann, path, id), volume)
    }
    else => {
      (host_id, probes) = (1 + rng.below(2), random_probes(edit rng, volume))
      host = if host_id == 1 { @db1 } else { @db2 }
      reply = probe(host, probes.map(one => json.encode(one)), volume_id: id)
      volume.probe(host_id, probes)
      expect read_at<model.Routing>(reply, "volume") == volume.routing()
      expect read_at<List<model.Path>>(reply, "paths")
        == volume.paths.map(shown => model.Path { ..shown, down_for: [] })
    }
  }
}

// The list keeps about half of the volume's paths, and often brings back one that it used to have.
fn Site.set_random_paths(self, id: Int, edit volume: Model, edit rng: random.Rng) {
  var names = volume.paths.filter(_ => rng.below(2) == 0).map(path => copy path.name)
  while names.is_empty() or rng.below(2) == 0 {
    names.push_unique(["a", "b", "c", "z", "B"][rng.below(5)])
  }

  rng.shuffle(edit names)
  refusal = volume.set_paths(names)
  expect_routing_or(refusal, set_paths(@ann, names.join(" "), id), volume)
}

fn Site.expect_to_show(self, id: Int, volume: Model) {
  shown = @ann.get("/volumes/{id}")
  expect json.decode<model.Routing>(shown.body) == volume.routing()
  expect read_at<List<model.Path>>(shown, "paths") == volume.paths
  expect read_at<List<model.Command>>(shown, "commands") == volume.commands

  own = read_at<List<model.Command>>(@db2.get("/host/volumes/{id}/commands"), "commands")
  expect own == volume.commands.filter(command => command.host_id == 2)

  summary = json.parse(@ann.get("/volumes").json_at("items.{id - 1}"))
  in_flight = volume.commands.count(command => command.state == :in_flight)
  expect summary.at("in_flight").int() == in_flight
  expect summary.at("queued").int() == volume.commands.size - in_flight
  expect summary.at("active_path").text() == volume.active_path
  expect summary.at("pinned_path").opt_text() == volume.pinned_path
  expect summary.at("paths_up").int() == volume.paths.count(path => path.state == :up)
}

// The proofs stop at one volume in memory, so this covers the routes, saving and loading. The
// volumes share their hosts, their commands' ids and a path's name, so that any mix-up between them
// shows.
fn compare_with_model(seed: Int, changes_paths: Bool, sets_paths: Bool = false) {
  with_server(() => {
    var site = set_up()
    _ = add_volume(site.ann, "logs", [1, 2], ["z", "c", "a", "B"])
    var volumes = [Model(["a", "b"]), Model(["z", "c", "a", "B"])], rng = random.new(seed)
    for round in 0..2 {
      if round > 0 {
        kill()
        move_clock(1h)
        start([])
        wait(5s)
        for edit volume in volumes { volume.forgive_all() }
      }

      for _ in 0..33 {
        at = rng.below(2)
        if sets_paths and rng.below(4) == 0 {
          site.set_random_paths(at + 1, edit volumes[at], edit rng)
        } else if changes_paths and rng.below(5) < 2 {
          site.take_random_path_step(at + 1, edit volumes[at], edit rng)
        } else {
          site.take_random_step(at + 1, edit volumes[at], edit rng)
        }

        site.expect_to_show(at + 1, volumes[at])
      }

      for at, volume in volumes { site.expect_to_show(at + 1, volume) }
    }
  })
}

test "two volumes on the server each agree with a plain model" {
  set_time_limit(120s)
  compare_with_model(each(0..30), changes_paths: false)
}

test "they also agree with it while paths are probed, disabled and enabled" {
  set_time_limit(120s)
  compare_with_model(each(0..20), changes_paths: true)
}

test "they also agree with it while paths are added and left out" {
  set_time_limit(120s)
  compare_with_model(each(0..20), changes_paths: true, sets_paths: true)
}

// ## Races and failures

// There are more of them than the server has connections to the database.
test "changes that are waiting for one volume hold up no other" {
  with_server(() => {
    site = set_up()
    host_id = add_host(site.ann, "db3")
    _ = add_volume(site.ann, "logs", [host_id])
    db3 = with_key("db3", add_key(site.ann, host_id))
    revoke_oldest_key(site.ann, 2)
    route = each(VolumeRoute.all)
    (_, replies, _) = tasks.all(
      () => hold_volumes(2500ms),
      () => after(100ms, () => tasks.map_index(20, _ => site.change(route))),
      () => after(1s, () => {
        began = Clock.monotonic()
        expect db3.post("/host/volumes/2/reports", `{"reports":[]}`).status() == 200
        expect pin(site.ann, "b", volume_id: 2).status() == 200
        expect site.ann.get("/volumes/1").status() == 200

        // Nor can a host that isn't attached tell that it's busy.
        expect dispatch(db3).status() == 404
        expect Clock.monotonic() - began < 500ms
      }),
    )

    expect replies.all(reply => reply.status() is 200 | 201)
  })
}

test "a change that gets no turn in 25 seconds is refused, and can be sent again" {
  with_server(() => {
    Site { ann, db1, db2: _ } = set_up()
    (_, replies) = tasks.all(
      () => hold_volumes(27s),
      () => after(100ms, () => tasks.map_index(3, i => submit(db1, [barrier], "{i}"))),
    )

    expect replies.map(reply => reply.status()).sorted() == [201, 201, 503]
    expect ids_in(ann.get("/volumes/1")) == [1, 2]
    for i in 0..3 { expect submit(db1, [barrier], "{i}").status() == 201 }
    expect ids_in(ann.get("/volumes/1")) == [1, 2, 3]
  })
}

test "probes that arrive at once each count, for their own host" {
  with_server(() => {
    Site { ann, db1, db2 } = set_up()
    _ = probe(db1, probes_of("b", "error"))
    _ = simulate(
      only: [],
      () => tasks.map_index(3, i => probe(if i < 2 { db1 } else { db2 }, probes_of("b", "error"))),
    )

    expect paths_in(ann.get("/volumes/1")) == "a up 0, b down 200000" and marks_on(ann) == [[], [1]]
  })
}

test "when both paths are disabled at once, one is refused, and the volume is on that one" {
  with_server(() => {
    ann = set_up().ann
    (a, b) = simulate(only: [], () => tasks.all(() => disable(ann, "a"), () => disable(ann, "b")))
    (accepted, refused, kept) = if a.status() == 200 { (a, b, "b") } else { (b, a, "a") }
    expect accepted.status() == 200 and is_refused(refused, 409, "last_path")
    expect ann.get("/volumes/1").text_at("active_path") == kept and paths_up(ann) == 1
  })
}

test "a pin that races with a disabling never leaves the volume on a disabled path" {
  with_server(() => {
    ann = set_up().ann
    (pinned, disabled) =
      simulate(only: [], () => tasks.all(() => pin(ann, "b"), () => disable(ann, "b")))
    if pinned.status() == 200 {
      expect is_refused(disabled, 409, "path_pinned") and routing_of(ann) == ("b", none)
    } else {
      expect is_refused(pinned, 409, "path_not_up") and routing_of(ann) == ("a", none)
      expect disabled.status() == 200
    }
  })
}

test "a dispatch that races with leaving out its path gets its command on a path that stays" {
  with_server(() => {
    Site { ann, db1, db2: _ } = set_up()
    _ = submit(db1, [write_to(1)])

    // Both wait for the lock, and the list arrives before, with or after the dispatch.
    delay = each(100ms, 200ms, 300ms)
    (_, set, sent) = simulate(
      only: [],
      () => tasks.all(
        () => hold_volumes(1s),
        () => after(delay, () => set_paths(ann, "c")),
        () => after(200ms, () => dispatch(db1)),
      ),
    )

    if set.status() == 200 {
      expect sent.text_at("volume.active_path") == "c" and paths_in(probe(db1, [])) == "c up 0"
    } else {
      expect is_refused(set, 409, "path_in_use") and sent.text_at("volume.active_path") == "a"
      expect paths_in(probe(db1, [])) == "a up 0, b up 0"
    }

    expect ids_in(sent) == [1] and report(db1, 1, "ok").json_at("recorded") == "[1]"
  })
}

test "when a path is pinned and left out at once, one of the two is refused" {
  with_server(() => {
    ann = set_up().ann
    (pinned, set) =
      simulate(only: [], () => tasks.all(() => pin(ann, "b"), () => set_paths(ann, "a")))
    if pinned.status() == 200 {
      expect is_refused(set, 409, "path_pinned") and routing_of(ann) == ("b", none)
    } else {
      expect is_refused(pinned, 400, "unknown_path") and routing_of(ann) == ("a", none)
      expect set.status() == 200
    }
  })
}

test "lists that are set at once aren't mixed, and a probe of a path that stays isn't lost" {
  with_server(() => {
    Site { ann, db1, db2: _ } = set_up()
    replies = simulate(only: [], () => tasks.map_index(3, i => match i {
      0 => set_paths(ann, "a b c")
      1 => set_paths(ann, "b d")
      else => probe(db1, three_errors("b"))
    }))

    expect replies.all(reply => reply.status() == 200)
    expect paths_in(ann.get("/volumes/1")) is "a up 0, b down 150000, c up 0"
      | "b down 150000, d up 0"
  })
}

test "whatever fails, a volume has its old paths or its new ones, and the list can be sent again" {
  set_time_limit(120s)
  with_server(() => {
    Site { ann, db1, db2: _ } = set_up()
    _ = submit(db1, [write_to(9), write_to(1)])
    reply = simulate(() => set_paths(ann, "d c"))

    expect becomes_true(5m, () => ann.get("/volumes/1").end is :status(200))
    shown = ann.get("/volumes/1")
    state = (shown.text_at("active_path"), paths_in(shown), ids_in(shown))
    expect state == ("c", "c up 0, d up 0", [2, 1])
      or (state == ("a", "a up 0, b up 0", [1, 2]) and reply.end is not :status(200))
    expect becomes_true(5m, () => set_paths(ann, "d c").end is :status(200))
    expect routing_of(ann) == ("c", none)
  })
}

// ## When a session or a key ends

test "a slow request is accepted, as long as its session or key lasts" {
  with_server(() => {
    Site { ann, db1, db2: _ } = set_up()
    slow_ann = ann.with_slow_body(2s)
    expect pin(slow_ann, "b").status() == 200 and add_key(slow_ann, 1).status() == 201
    expect add_colleague(slow_ann, "bo").status() == 201
    expect submit(db1.with_slow_body(2s), [barrier]).status() == 201
  })
}

test "a request that's still arriving when its session ends changes nothing" {
  with_server(() => {
    handover = before_handover()
    (ann, bo_id) =
      (handover.site.ann.with_slow_body(2900ms), handover.bo.get("/admins").text_at("items.1.id"))
    ending = each(Ending.by_colleague, :by_logout, :by_new_password, :by_logins, :by_removal)
    revoke_oldest_key(handover.bo, 2)

    // A removal takes away ann's own row, and no other.
    before =
      saved_rows().filter(row => ending != :by_removal or row != [some(copy handover.ann_id)])
    (replies, _) = tasks.all(
      () => tasks.map_index(14, i => match i {
        0 => pin(ann, "b")
        1 => ann.call("DELETE", "/volumes/1/pin", "\{}")
        2 => ann.post("/hosts", `{"name":"db3"}`)
        3 => add_volume(ann, "logs", [1])
        4 => add_key(ann, 1)
        5 => ann.call("DELETE", "/hosts/1/keys/{handover.key_id}", "\{}")
        6 => add_colleague(ann, "cy")
        7 => end_sessions(ann, bo_id)
        8 => ann.post("/volumes/1/hosts/2/clear", "\{}")
        9 => remove(ann, bo_id)
        10 => disable(ann, "b")
        11 => enable(ann, "b")
        12 => set_paths(ann, "a c")
        else => ann.put(
          "/password",
          `{"password":"the password of ann","new_password":"a thief chose this"}`,
        )
      }),
      () => after(500ms, () => handover.end(ending)),
    )

    expect replies.map(reply => reply.status()) == List.filled(14, 401)
    expect saved_rows() == before and handover.bo.get("/admins").status() == 200
    expect try_login("ann", "a thief chose this").status() == 401
  })
}

test "a right password whose session has just been ended gets 401, and isn't held against anyone" {
  with_server(() => {
    handover = before_handover()
    (replies, _) = tasks.all(
      () => tasks.map_index(12, _ => add_key(handover.site.ann.with_slow_body(2s), 1)),
      () => after(1s, () => handover.end(:by_colleague)),
    )

    expect replies.map(reply => reply.status()) == List.filled(12, 401)
    began = Clock.monotonic()
    expect add_key(log_in("ann"), 1).status() == 201 and Clock.monotonic() - began < 1s
  })
}

// The routes that take the caller's password.
type PasswordRoute = add_key | add_colleague | remove | end_sessions | change_password

// Returns the reply to ann's right password, and the status that it has while her session lasts.
fn give_password(ann: TestClient, route: PasswordRoute) -> (Reply, Int) {
  same = `{"password":"the password of ann","new_password":"the password of ann"}`
  match route {
    :add_key => (add_key(ann, 1), 201)
    :add_colleague => (add_colleague(ann, "colleague{Random.below(1 << 60)}"), 201)
    :remove => (remove(ann, "nobody"), 404)
    :end_sessions => (end_sessions(ann, "nobody"), 404)
    :change_password => (ann.put("/password", same), 200)
  }
}

test "whenever its session is ended, a request with the right password is served or gets 401" {
  set_time_limit(120s)
  with_server(() => {
    handover = before_handover()
    route = each(PasswordRoute.all)
    var served = 0, refused = 0
    for step in 0..60 {
      ann = log_in("ann")
      (_, (reply, usual)) = tasks.all(
        () => after(20ms, () => handover.end(:by_colleague)),
        () => after(1500us * step, () => give_password(ann, route)),
      )

      expect reply.status() == usual or reply.status() == 401
      if reply.status() == 401 { refused += 1 } else { served += 1 }
    }

    expect served > 0 and refused > 0
    expect handover.bo.get("/hosts/1/keys").int_at("items.size")
      == 1 + if route == :add_key { served } else { 0 }
  })
}

test "a request that's still arriving when its key is revoked changes nothing" {
  with_server(() => {
    handover = before_handover()
    slow = Site { ..handover.site, db1: handover.site.db1.with_slow_body(2s) }
    (replies, before) = tasks.all(
      () => tasks.map_index(routes_of_hosts.size, at => slow.change(routes_of_hosts[at])),
      () => after(1s, () => {
        handover.end(:by_revoking)
        saved_rows()
      }),
    )

    expect replies.all(reply => reply.status() == 401) and saved_rows() == before
  })
}

// Makes a change while its session or key is being ended. Once the ending has been answered,
// nothing more may be saved, and the change's reply has to say whether it was.
fn Handover.race(self, ending: Ending, delay: Duration) {
  (reply, when_ended) = tasks.all(
    () => if ending == :by_revoking { submit(@site.db1, [barrier]) } else { pin(@site.ann, "b") },
    () => after(delay, () => {
      @end(ending)
      saved_rows()
    }),
  )

  expect saved_rows() == when_ended
  volume = @bo.get("/volumes/1")
  is_saved = volume.text_at("pinned_path") == "b" or ids_in(volume).size == 3
  expect if is_saved { reply.status() is 200 | 201 } else { reply.status() == 401 }
}

test "a change that's waiting for its volume isn't saved after its session or key has ended" {
  with_server(() => {
    handover = before_handover()
    ending = each(Ending.all)
    _ = tasks.all(() => hold_volumes(5s), () => after(500ms, () => handover.race(ending, 500ms)))
  })
}

test "however a session ends, and whatever its change is waiting for, that isn't saved afterward" {
  set_time_limit(120s)
  with_server(() => {
    handover = before_handover()
    ann = handover.site.ann
    revoke_oldest_key(ann, 2)
    ending = each(Ending.by_colleague, :by_logout, :by_new_password, :by_logins, :by_removal)
    (_, replies, when_ended) = tasks.all(
      () => hold(3s, "lock table volume, host in exclusive mode"),
      () => after(100ms, () => tasks.map_index(5, i => match i {
        0 => ann.post("/hosts", `{"name":"db3"}`)
        1 => add_volume(ann, "logs", [1])
        2 => add_key(ann, 1)
        3 => set_paths(ann, "a c")
        else => clear(ann, 2)
      })),
      () => after(500ms, () => {
        handover.end(ending)
        saved_rows()
      }),
    )

    expect saved_rows() == when_ended and ann.get("/admins").status() == 401
    expect replies.all(reply => reply.status() is 200 | 201 | 401)
  })
}

test "a pin that's waiting when a 21st login ends its session isn't saved afterward" {
  with_server(() => {
    ann = set_up(three_paths).ann
    _ = add_colleague(ann, "bo")
    bo = log_in("bo")
    (_, pinned, when_ended) = tasks.all(
      () => hold_volumes(6s),
      () => after(100ms, () => pin(bo, "b")),
      () => after(500ms, () => {
        for _ in 0..20 { _ = log_in("bo") }
        expect bo.get("/admins").status() == 401
        ann.get("/volumes/1").json_at("pinned_path")
      }),
    )

    expect ann.get("/volumes/1").json_at("pinned_path") == when_ended
    expect pinned.status() == if when_ended == "null" { 401 } else { 200 }
  })
}

test "a waiting pin isn't saved once its session has been refused for being a week old" {
  with_server(() => {
    ann = set_up().ann
    for _ in 0..20 {
      move_clock(8h)
      _ = ann.get("/admins")
    }

    move_clock(8h - 5s)
    (_, pinned, listed) = tasks.all(
      () => hold_volumes(10s),
      () => after(100ms, () => pin(ann, "b")),
      () => after(7s, () => ann.get("/admins")),
    )

    expect listed.status() == 401 and pinned.status() == 401
    expect log_in("ann").get("/volumes/1").json_at("pinned_path") == "null"
  })
}

test "a change that races with the end of its session or key is saved before it, or not at all" {
  with_server(() => {
    handover = before_handover()
    ending = each(Ending.by_colleague, :by_removal, :by_revoking)
    simulate(only: [], () => handover.race(ending, 0s))
  })
}

// ## Stuck volumes

// Afterward db1 is on volumes 1 to `last` + 1, db2 shares the last of those, and the next is db2's.
fn add_volumes(ann: TestClient, last: Int) {
  for id in 2..=last + 2 {
    host_ids: List<Int> = if id <= last { [1] } else if id == last + 1 { [1, 2] } else { [2] }
    expect add_volume(ann, "data{id}", host_ids, three_paths).int_at("id") == id
  }
}

fn count_commands_of_db1() -> List<List<Text?>> {
  test_db.rows("select count(*) from command where host_id = 1")
}

test "revoking the key of a host that's waiting for a stuck volume holds up no other host" {
  with_server(() => {
    Site { ann, db1, db2 } = set_up(three_paths)
    add_volumes(ann, 13)
    is_shared = each(true, false)
    (_, first, when_revoked, (others, _)) = tasks.all(
      () => hold_volumes(6s),
      () => after(400ms, () => submit(db1, [write_to(1)])),
      () => after(800ms, () => {
        revoke_oldest_key(ann, 1)
        count_commands_of_db1()
      }),
      () => tasks.all(
        () => after(1200ms, () => if is_shared {
          tasks.map_index(2, _ => submit(db1, [write_to(1)], volume_id: 14))
        } else {
          tasks.map_index(12, i => dispatch(db1, 1, volume_id: 2 + i))
        }),
        () => after(1600ms, () => {
          id = if is_shared { 14 } else { 15 }
          expect within_a_second(() => submit(db2, [write_to(1)], volume_id: id)).status() == 201
        }),
      ),
    )

    statuses = [first.status()] + others.map(reply => reply.status())
    expect statuses.all(status => status is 200 | 201 | 401)
    expect when_revoked == [[some("{statuses.count(status => status == 201)}")]]
    expect count_commands_of_db1() == when_revoked
  })
}

test "fifty stuck volumes hold up no other, and their changes go through once they're free" {
  set_time_limit(120s)
  with_server(() => {
    Site { ann, db1, db2 } = set_up(three_paths)
    add_volumes(ann, 50)
    (_, replies, _) = tasks.all(
      () => hold_volumes(5s, last: 50),
      () => after(
        100ms,
        () => tasks.map_index(100, i => submit(db1, [write_to(1)], volume_id: 1 + i / 2)),
      ),
      () => after(200ms, () => {
        expect within_a_second(() => submit(db2, [write_to(1)], volume_id: 52)).status() == 201
        expect within_a_second(() => pin(ann, "b", volume_id: 52)).status() == 200
      }),
    )

    expect replies.all(reply => reply.status() == 201)
    listed = ann.get("/volumes")
    for at in 0..50 { expect listed.int_at("items.{at}.queued") == 2 }
  })
}

test "changes to a volume that stays stuck get 503, save nothing, and can be sent again" {
  with_server(() => {
    Site { ann, db1, db2: _ } = set_up(three_paths)
    (_, replies) = tasks.all(
      () => hold_volumes(35s),
      () => after(100ms, () => tasks.map_index(4, i => submit(db1, [write_to(i)], "{i}"))),
    )

    expect replies.map(reply => reply.status()) == [503, 503, 503, 503]
    expect ids_in(ann.get("/volumes/1")).is_empty()
    for i in 0..4 { expect submit(db1, [write_to(i)], "{i}").status() == 201 }
    expect ids_in(ann.get("/volumes/1")) == [1, 2, 3, 4]
  })
}

test "changes that waited for a stuck volume are made in the order that they came" {
  with_server(() => {
    Site { ann, db1, db2: _ } = set_up(three_paths)
    (_, ids, _) = tasks.all(
      () => hold_volumes(3s + 37ms * each(0..6)),
      () => tasks.map_index(8, i => after(400ms * (i + 1), () => {
        submit(db1, [write_to(1)]).int_at("ids.0")
      })),
      () => tasks.map_index(3, i => after(400ms * (i + 1), () => pin(ann, three_paths[i]))),
    )

    expect ids == [1, 2, 3, 4, 5, 6, 7, 8] and ann.get("/volumes/1").text_at("pinned_path") == "c"
  })
}

// Ann and db1 keep sending changes, to stuck volumes and to others, before and after the ending.
test "whichever changes are waiting, and whatever is being ended, other volumes are served" {
  set_time_limit(120s)
  with_server(() => {
    handover = before_handover()
    Site { ann, db1: _, db2 } = handover.site
    add_volumes(ann, 20)
    (ending, stuck) = (each(Ending.all), each(1, 20))
    var rng = random.new(Int(ending) * 100 + stuck)
    changes = List.filled_by(80, i => {
      volume_id = 1 + if i < 20 { i % stuck } else { rng.below(21) }
      route = VolumeRoute.all[rng.below(VolumeRoute.all.size)]
      (route, Target { volume_id, pinned: "b", spare: "c", cleared_host: 1 })
    })

    (_, replies, _, _) = tasks.all(
      () => hold_volumes(4s, last: stuck),
      () => tasks.map_index(80, i => after(100ms + 20ms * i, () => {
        handover.site.change(changes[i].0, changes[i].1)
      })),
      () => after(600ms, () => handover.end(ending)),
      () => for _ in 0..4 {
        wait(600ms)
        for id in [21, 22] {
          expect within_a_second(() => submit(db2, [write_to(1)], volume_id: id)).status() == 201
          expect within_a_second(() => pin(handover.bo, "b", volume_id: id)).status() == 200
        }
      },
    )

    expect replies.all(reply => reply.status() < 500)
  })
}
