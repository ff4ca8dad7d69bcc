// These tests run the real server beside an empty database, on a simulated network and clock.
import json
import random
import tasks
import server/scenarios { Reply, TestClient, kill, move_clock, start, wait }
import server/test_db
import /src/model { Model }
import ./scenes/helpers/handover { Ending, Handover, before_handover }
import ./scenes/helpers/replies { ids_in, is_refused, read_at, saved_rows }
import ./scenes/helpers/requests {
  add_colleague, add_host, add_key, add_volume, barrier, clear, disable, dispatch, enable,
  end_sessions, log_in, pin, post_once, probe, remove, revoke_oldest_key, set_paths, submit,
  try_login, unpin, with_key, write_to,
}
import ./scenes/helpers/site { Site, Target, VolumeRoute, routes_of_hosts, set_up, three_paths }
import ./scenes/helpers/timing { after, hold, hold_volumes, within_a_second }

with main

// ## Against a plain model

fn random_operation(edit rng: random.Rng) -> model.Operation {
  if rng.below(8) == 0 { return model.Operation { kind: :barrier } }
  kind: model.Kind = if rng.below(2) == 0 { :read } else { :write }
  model.Operation { kind, block: rng.below(16), count: 1 + rng.below(3) }
}

// Most are on commands in flight, but some are repeats, stale, early or another host's.
fn random_reports(edit rng: random.Rng, volume: Model) -> List<model.Report> {
  var reports = List<model.Report>()
  for command in volume.commands {
    for _ in 0..rng.below(if command.state == :in_flight { 3 } else { 2 }) {
      reports.push(model.Report {
        id: command.id,
        attempt: command.attempt - if rng.below(8) == 0 { 1 } else { 0 },
        outcome: model.Outcome.all[rng.below(3)],
        latency_us: [0, 900, 30_000, 900_000][rng.below(4)],
      })
    }
  }

  rng.shuffle(edit reports)
  reports
}

fn random_path(edit rng: random.Rng, volume: Model) -> Text {
  volume.paths[rng.below(volume.paths.size)].name
}

// They come in short runs that are alike, so that marks are often made and lifted.
fn random_probes(edit rng: random.Rng, volume: Model) -> List<model.Probe> {
  List
    .filled_by(rng.below(4), _ => model.Probe {
      path: random_path(edit rng, volume),
      outcome: if rng.below(2) == 0 { :ok } else { :error },
      latency_us: [0, 900, 30_000, 900_000][rng.below(4)],
    })
    .flat_map(run => List.filled(1 + rng.below(4), run))
}

// Takes one step on the server and in the model, and compares their answers.
fn Site.take_random_step(edit self, id: Int, edit volume: Model, edit rng: random.Rng) {
  host_id = 1 + rng.below(2)
  host = if host_id == 1 { @db1 } else { @db2 }
  match rng.below(13) {
    0..=2 => {
      operations = List.filled_by(rng.below(6), _ => random_operation(edit rng))
      reply = submit(host, operations.map(operation => json.encode(operation)), volume_id: id)
      expect read_at<List<Int>>(reply, "ids") == volume.submit(host_id, operations)
    }
    3..=6 => {
      limit = 1 + rng.below(4)
      reply = dispatch(host, limit, volume_id: id)
      expect read_at<List<model.Command>>(reply, "commands") == volume.dispatch(host_id, limit)
      expect read_at<model.Routing>(reply, "volume") == volume.routing()
    }
    7..=9 => {
      reports = random_reports(edit rng, volume)
      body = json.object().put("reports", reports).finish()
      reply = post_once(host, "reports", body, volume_id: id)
      expect read_at<List<Int>>(reply, "recorded") == volume.report(host_id, reports)
      expect read_at<model.Routing>(reply, "volume") == volume.routing()
    }
    10 => {
      revoke_oldest_key(@ann, host_id)
      reply = clear(@ann, host_id, id)
      expect read_at<List<model.Command>>(reply, "cleared") == volume.clear(host_id)
      expect read_at<model.Routing>(reply, "volume") == volume.routing()
      revived = with_key("db{host_id}", add_key(@ann, host_id))
      if host_id == 1 { @db1 = revived } else { @db2 = revived }
    }
    else => {
      path: Text? = if volume.pinned_path is none { random_path(edit rng, volume) } else { none }
      refusal = volume.pin(path)
      reply = match path {
        some(name) => pin(@ann, name, id)
        none => unpin(@ann, id)
      }

      expect_routing_or(refusal, reply, volume)
    }
  }
}

fn expect_routing_or(refusal: Text?, reply: Reply, volume: Model) {
  match refusal {
    some(code) => expect is_refused(reply, 409, code)
    none => expect json.decode<model.Routing>(reply.body) == volume.routing()
  }
}

// Like `take_random_step`, for the routes that change a path's state.
fn Site.take_random_path_step(self, id: Int, edit volume: Model, edit rng: random.Rng) {
  path = random_path(edit rng, volume)
  match rng.below(6) {
    0 => {
      refusal = volume.disable(path)
      expect_routing_or(refusal, disable(@ann, path, id), volume)
    }
    1 => {
      volume.enable(path)
      expect_routing_or(none, enable(@ann, path, id), volume)
    }
    else => {
      (host_id, probes) = (1 + rng.below(2), random_probes(edit rng, volume))
      host = if host_id == 1 { @db1 } else { @db2 }
      reply = probe(host, probes.map(one => json.encode(one)), volume_id: id)
      volume.probe(host_id, probes)
      expect read_at<model.Routing>(reply, "volume") == volume.routing()
      expect read_at<List<model.Path>>(reply, "paths")
        == volume.paths.map(shown => model.Path { ..shown, down_for: [] })
    }
  }
}

// The list keeps about half of the volume's paths, and often brings back one that it used to have.
fn Site.set_random_paths(self, id: Int, edit volume: Model, edit rng: random.Rng) {
  var names = volume.paths.filter(_ => rng.below(2) == 0).map(path => copy path.name)
  while names.is_empty() or rng.below(2) == 0 {
    names.push_unique(["a", "b", "c", "z", "B"][rng.below(5)])
  }

  rng.shuffle(edit names)
  refusal = volume.set_paths(names)
  expect_routing_or(refusal, set_paths(@ann, names.join(" "), id), volume)
}

fn Site.expect_to_show(self, id: Int, volume: Model) {
  shown = @ann.get("/volumes/{id}")
  expect json.decode<model.Routing>(shown.body) == volume.routing()
  expect read_at<List<model.Path>>(shown, "paths") == volume.paths
  expect read_at<List<model.Command>>(shown, "commands") == volume.commands

  own = read_at<List<model.Command>>(@db2.get("/host/volumes/{id}/commands"), "commands")
  expect own == volume.commands.filter(command => command.host_id == 2)

  summary = json.parse(@ann.get("/volumes").json_at("items.{id - 1}"))
  in_flight = volume.commands.count(command => command.state == :in_flight)
  expect summary.at("in_flight").int() == in_flight
  expect summary.at("queued").int() == volume.commands.size - in_flight
  expect summary.at("active_path").text() == volume.active_path
  expect summary.at("pinned_path").opt_text() == volume.pinned_path
  expect summary.at("paths_up").int() == volume.paths.count(path => path.state == :up)
}

// The proofs stop at one volume in memory, so this covers the routes, saving and loading. The
// volumes share their hosts, their commands' ids and a path's name, so that any mix-up between them
// shows.
fn compare_with_model(seed: Int, changes_paths: Bool, sets_paths: Bool = false) {
  with_server(() => {
    var site = set_up()
    _ = add_volume(site.ann, "logs", [1, 2], ["z", "c", "a", "B"])
    var volumes = [Model(["a", "b"]), Model(["z", "c", "a", "B"])], rng = random.new(seed)
    for round in 0..2 {
      if round > 0 {
        kill()
        move_clock(1h)
        start([])
        wait(5s)
        for edit volume in volumes { volume.forgive_all() }
      }

      for _ in 0..33 {
        at = rng.below(2)
        if sets_paths and rng.below(4) == 0 {
          site.set_random_paths(at + 1, edit volumes[at], edit rng)
        } else if changes_paths and rng.below(5) < 2 {
          site.take_random_path_step(at + 1, edit volumes[at], edit rng)
        } else {
          site.take_random_step(at + 1, edit volumes[at], edit rng)
        }

        site.expect_to_show(at + 1, volumes[at])
      }

      for at, volume in volumes { site.expect_to_show(at + 1, volume) }
    }
  })
}

test "two volumes on the server each agree with a plain model" {
  set_time_limit(120s)
  compare_with_model(each(0..30), changes_paths: false)
}

test "they also agree with it while paths are probed, disabled and enabled" {
  set_time_limit(120s)
  compare_with_model(each(0..20), changes_paths: true)
}

test "they also agree with it while paths are added and left out" {
  set_time_limit(120s)
  compare_with_model(each(0..20), changes_paths: true, sets_paths: true)
}

// ## Races and failures

// There are more of them than the server has connections to the database.
test "changes that are waiting for one volume hold up no other" {
  with_server(() => {
    site = set_up()
    host_id = add_host(site.ann, "db3")
    _ = add_volume(site.ann, "logs", [host_id])
    db3 = with_key("db3", add_key(site.ann, host_id))
    revoke_oldest_key(site.ann, 2)
    route = each(VolumeRoute.all)
    (_, replies, _) = tasks.all(
      () => hold_volumes(2500ms),
      () => after(100ms, () => tasks.map_index(20, _ => site.change(route))),
      () => after(1s, () => {
        began = Clock.monotonic()
        expect db3.post("/host/volumes/2/reports", `{"reports":[]}`).status() == 200
        expect pin(site.ann, "b", volume_id: 2).status() == 200
        expect site.ann.get("/volumes/1").status() == 200

        // Nor can a host that isn't attached tell that it's busy.
        expect dispatch(db3).status() == 404
        expect Clock.monotonic() - began < 500ms
      }),
    )

    expect replies.all(reply => reply.status() is 200 | 201)
  })
}

test "a change that gets no turn in 25 seconds is refused, and can be sent again" {
  with_server(() => {
    Site { ann, db1, db2: _ } = set_up()
    (_, replies) = tasks.all(
      () => hold_volumes(27s),
      () => after(100ms, () => tasks.map_index(3, i => submit(db1, [barrier], "{i}"))),
    )

    expect replies.map(reply => reply.status()).sorted() == [201, 201, 503]
    expect ids_in(ann.get("/volumes/1")) == [1, 2]
    for i in 0..3 { expect submit(db1, [barrier], "{i}").status() == 201 }
    expect ids_in(ann.get("/volumes/1")) == [1, 2, 3]
  })
}

// ## When a session or a key ends

test "a slow request is accepted, as long as its session or key lasts" {
  with_server(() => {
    Site { ann, db1, db2: _ } = set_up()
    slow_ann = ann.with_slow_body(2s)
    expect pin(slow_ann, "b").status() == 200 and add_key(slow_ann, 1).status() == 201
    expect add_colleague(slow_ann, "bo").status() == 201
    expect submit(db1.with_slow_body(2s), [barrier]).status() == 201
  })
}

test "a request that's still arriving when its session ends changes nothing" {
  with_server(() => {
    handover = before_handover()
    (ann, bo_id) =
      (handover.site.ann.with_slow_body(2900ms), handover.bo.get("/admins").text_at("items.1.id"))
    ending = each(Ending.by_colleague, :by_logout, :by_new_password, :by_logins, :by_removal)
    revoke_oldest_key(handover.bo, 2)

    // A removal takes away ann's own row, and no other.
    before =
      saved_rows().filter(row => ending != :by_removal or row != [some(copy handover.ann_id)])
    (replies, _) = tasks.all(
      () => tasks.map_index(14, i => match i {
        0 => pin(ann, "b")
        1 => ann.call("DELETE", "/volumes/1/pin", "\{}")
        2 => ann.post("/hosts", `{"name":"db3"}`)
        3 => add_volume(ann, "logs", [1])
        4 => add_key(ann, 1)
        5 => ann.call("DELETE", "/hosts/1/keys/{handover.key_id}", "\{}")
        6 => add_colleague(ann, "cy")
        7 => end_sessions(ann, bo_id)
        8 => ann.post("/volumes/1/hosts/2/clear", "\{}")
        9 => remove(ann, bo_id)
        10 => disable(ann, "b")
        11 => enable(ann, "b")
        12 => set_paths(ann, "a c")
        else => ann.put(
          "/password",
          `{"password":"the password of ann","new_password":"a thief chose this"}`,
        )
      }),
      () => after(500ms, () => handover.end(ending)),
    )

    expect replies.map(reply => reply.status()) == List.filled(14, 401)
    expect saved_rows() == before and handover.bo.get("/admins").status() == 200
    expect try_login("ann", "a thief chose this").status() == 401
  })
}

test "a right password whose session has just been ended gets 401, and isn't held against anyone" {
  with_server(() => {
    handover = before_handover()
    (replies, _) = tasks.all(
      () => tasks.map_index(12, _ => add_key(handover.site.ann.with_slow_body(2s), 1)),
      () => after(1s, () => handover.end(:by_colleague)),
    )

    expect replies.map(reply => reply.status()) == List.filled(12, 401)
    began = Clock.monotonic()
    expect add_key(log_in("ann"), 1).status() == 201 and Clock.monotonic() - began < 1s
  })
}

// The routes that take the caller's password.
type PasswordRoute = add_key | add_colleague | remove | end_sessions | change_password

// Returns the reply to ann's right password, and the status that it has while her session lasts.
fn give_password(ann: TestClient, route: PasswordRoute) -> (Reply, Int) {
  same = `{"password":"the password of ann","new_password":"the password of ann"}`
  match route {
    :add_key => (add_key(ann, 1), 201)
    :add_colleague => (add_colleague(ann, "colleague{Random.below(1 << 60)}"), 201)
    :remove => (remove(ann, "nobody"), 404)
    :end_sessions => (end_sessions(ann, "nobody"), 404)
    :change_password => (ann.put("/password", same), 200)
  }
}

test "whenever its session is ended, a request with the right password is served or gets 401" {
  set_time_limit(120s)
  with_server(() => {
    handover = before_handover()
    route = each(PasswordRoute.all)
    var served = 0, refused = 0
    for step in 0..60 {
      ann = log_in("ann")
      (_, (reply, usual)) = tasks.all(
        () => after(20ms, () => handover.end(:by_colleague)),
        () => after(1500us * step, () => give_password(ann, route)),
      )

      expect reply.status() == usual or reply.status() == 401
      if reply.status() == 401 { refused += 1 } else { served += 1 }
    }

    expect served > 0 and refused > 0
    expect handover.bo.get("/hosts/1/keys").int_at("items.size")
      == 1 + if route == :add_key { served } else { 0 }
  })
}

test "a request that's still arriving when its key is revoked changes nothing" {
  with_server(() => {
    handover = before_handover()
    slow = Site { ..handover.site, db1: handover.site.db1.with_slow_body(2s) }
    (replies, before) = tasks.all(
      () => tasks.map_index(routes_of_hosts.size, at => slow.change(routes_of_hosts[at])),
      () => after(1s, () => {
        handover.end(:by_revoking)
        saved_rows()
      }),
    )

    expect replies.all(reply => reply.status() == 401) and saved_rows() == before
  })
}

// Makes a change while its session or key is being ended. Once the ending has been answered,
// nothing more may be saved, and the change's reply has to say whether it was.
fn Handover.race(self, ending: Ending, delay: Duration) {
  (reply, when_ended) = tasks.all(
    () => if ending == :by_revoking { submit(@site.db1, [barrier]) } else { pin(@site.ann, "b") },
    () => after(delay, () => {
      @end(ending)
      saved_rows()
    }),
  )

  expect saved_rows() == when_ended
  volume = @bo.get("/volumes/1")
  is_saved = volume.text_at("pinned_path") == "b" or ids_in(volume).size == 3
  expect if is_saved { reply.status() is 200 | 201 } else { reply.status() == 401 }
}

test "a change that's waiting for its volume isn't saved after its session or key has ended" {
  with_server(() => {
    handover = before_handover()
    ending = each(Ending.all)
    _ = tasks.all(() => hold_volumes(5s), () => after(500ms, () => handover.race(ending, 500ms)))
  })
}

test "however a session ends, and whatever its change is waiting for, that isn't saved afterward" {
  set_time_limit(120s)
  with_server(() => {
    handover = before_handover()
    ann = handover.site.ann
    revoke_oldest_key(ann, 2)
    ending = each(Ending.by_colleague, :by_logout, :by_new_password, :by_logins, :by_removal)
    (_, replies, when_ended) = tasks.all(
      () => hold(3s, "lock table volume, host in exclusive mode"),
      () => after(100ms, () => tasks.map_index(5, i => match i {
        0 => ann.post("/hosts", `{"name":"db3"}`)
        1 => add_volume(ann, "logs", [1])
        2 => add_key(ann, 1)
        3 => set_paths(ann, "a c")
        else => clear(ann, 2)
      })),
      () => after(500ms, () => {
        handover.end(ending)
        saved_rows()
      }),
    )

    expect saved_rows() == when_ended and ann.get("/admins").status() == 401
    expect replies.all(reply => reply.status() is 200 | 201 | 401)
  })
}

test "a pin that's waiting when a 21st login ends its session isn't saved afterward" {
  with_server(() => {
    ann = set_up(three_paths).ann
    _ = add_colleague(ann, "bo")
    bo = log_in("bo")
    (_, pinned, when_ended) = tasks.all(
      () => hold_volumes(6s),
      () => after(100ms, () => pin(bo, "b")),
      () => after(500ms, () => {
        for _ in 0..20 { _ = log_in("bo") }
        expect bo.get("/admins").status() == 401
        ann.get("/volumes/1").json_at("pinned_path")
      }),
    )

    expect ann.get("/volumes/1").json_at("pinned_path") == when_ended
    expect pinned.status() == if when_ended == "null" { 401 } else { 200 }
  })
}

test "a waiting pin isn't saved once its session has been refused for being a week old" {
  with_server(() => {
    ann = set_up().ann
    for _ in 0..20 {
      move_clock(8h)
      _ = ann.get("/admins")
    }

    move_clock(8h - 5s)
    (_, pinned, listed) = tasks.all(
      () => hold_volumes(10s),
      () => after(100ms, () => pin(ann, "b")),
      () => after(7s, () => ann.get("/admins")),
    )

    expect listed.status() == 401 and pinned.status() == 401
    expect log_in("ann").get("/volumes/1").json_at("pinned_path") == "null"
  })
}

test "a change that races with the end of its session or key is saved before it, or not at all" {
  with_server(() => {
    handover = before_handover()
    ending = each(Ending.by_colleague, :by_removal, :by_revoking)
    simulate(only: [], () => handover.race(ending, 0s))
  })
}

// ## Stuck volumes

// Afterward db1 is on volumes 1 to `last` + 1, db2 shares the last of those, and the next is db2's.
fn add_volumes(ann: TestClient, last: Int) {
  for id in 2..=last + 2 {
    host_ids: List<Int> = if id <= last { [1] } else if id == last + 1 { [1, 2] } else { [2] }
    expect add_volume(ann, "data{id}", host_ids, three_paths).int_at("id") == id
  }
}

fn count_commands_of_db1() -> List<List<Text?>> {
  test_db.rows("select count(*) from command where host_id = 1")
}

test "revoking the key of a host that's waiting for a stuck volume holds up no other host" {
  with_server(() => {
    Site { ann, db1, db2 } = set_up(three_paths)
    add_volumes(ann, 13)
    is_shared = each(true, false)
    (_, first, when_revoked, (others, _)) = tasks.all(
      () => hold_volumes(6s),
      () => after(400ms, () => submit(db1, [write_to(1)])),
      () => after(800ms, () => {
        revoke_oldest_key(ann, 1)
        count_commands_of_db1()
      }),
      () => tasks.all(
        () => after(1200ms, () => if is_shared {
          tasks.map_index(2, _ => submit(db1, [write_to(1)], volume_id: 14))
        } else {
          tasks.map_index(12, i => dispatch(db1, 1, volume_id: 2 + i))
        }),
        () => after(1600ms, () => {
          id = if is_shared { 14 } else { 15 }
          expect within_a_second(() => submit(db2, [write_to(1)], volume_id: id)).status() == 201
        }),
      ),
    )

    statuses = [first.status()] + others.map(reply => reply.status())
    expect statuses.all(status => status is 200 | 201 | 401)
    expect when_revoked == [[some("{statuses.count(status => status == 201)}")]]
    expect count_commands_of_db1() == when_revoked
  })
}

test "fifty stuck volumes hold up no other, and their changes go through once they're free" {
  set_time_limit(120s)
  with_server(() => {
    Site { ann, db1, db2 } = set_up(three_paths)
    add_volumes(ann, 50)
    (_, replies, _) = tasks.all(
      () => hold_volumes(5s, last: 50),
      () => after(
        100ms,
        () => tasks.map_index(100, i => submit(db1, [write_to(1)], volume_id: 1 + i / 2)),
      ),
      () => after(200ms, () => {
        expect within_a_second(() => submit(db2, [write_to(1)], volume_id: 52)).status() == 201
        expect within_a_second(() => pin(ann, "b", volume_id: 52)).status() == 200
      }),
    )

    expect replies.all(reply => reply.status() == 201)
    listed = ann.get("/volumes")
    for at in 0..50 { expect listed.int_at("items.{at}.queued") == 2 }
  })
}

test "changes to a volume that stays stuck get 503, save nothing, and can be sent again" {
  with_server(() => {
    Site { ann, db1, db2: _ } = set_up(three_paths)
    (_, replies) = tasks.all(
      () => hold_volumes(35s),
      () => after(100ms, () => tasks.map_index(4, i => submit(db1, [write_to(i)], "{i}"))),
    )

    expect replies.map(reply => reply.status()) == [503, 503, 503, 503]
    expect ids_in(ann.get("/volumes/1")).is_empty()
    for i in 0..4 { expect submit(db1, [write_to(i)], "{i}").status() == 201 }
    expect ids_in(ann.get("/volumes/1")) == [1, 2, 3, 4]
  })
}

test "changes that waited for a stuck volume are made in the order that they came" {
  with_server(() => {
    Site { ann, db1, db2: _ } = set_up(three_paths)
    (_, ids, _) = tasks.all(
      () => hold_volumes(3s + 37ms * each(0..6)),
      () => tasks.map_index(8, i => after(400ms * (i + 1), () => {
        submit(db1, [write_to(1)]).int_at("ids.0")
      })),
      () => tasks.map_index(3, i => after(400ms * (i + 1), () => pin(ann, three_paths[i]))),
    )

    expect ids == [1, 2, 3, 4, 5, 6, 7, 8] and ann.get("/volumes/1").text_at("pinned_path") == "c"
  })
}

// Ann and db1 keep sending changes, to stuck volumes and to others, before and after the ending.
test "whichever changes are waiting, and whatever is being ended, other volumes are served" {
  set_time_limit(120s)
  with_server(() => {
    handover = before_handover()
    Site { ann, db1: _, db2 } = handover.site
    add_volumes(ann, 20)
    (ending, stuck) = (each(Ending.all), each(1, 20))
    var rng = random.new(Int(ending) * 100 + stuck)
    changes = List.filled_by(80, i => {
      volume_id = 1 + if i < 20 { i % stuck } else { rng.below(21) }
      route = VolumeRoute.all[rng.below(VolumeRoute.all.size)]
      (route, Target { volume_id, pinned: "b", spare: "c", cleared_host: 1 })
    })

    (_, replies, _, _) = tasks.all(
      () => hold_volumes(4s, last: stuck),
      () => tasks.map_index(80, i => after(100ms + 20ms * i, () => {
        handover.site.change(changes[i].0, changes[i].1)
      })),
      () => after(600ms, () => handover.end(ending)),
      () => for _ in 0..4 {
        wait(600ms)
        for id in [21, 22] {
          expect within_a_second(() => submit(db2, [write_to(1)], volume_id: id)).status() == 201
          expect within_a_second(() => pin(handover.bo, "b", volume_id: id)).status() == 200
        }
      },
    )

    expect replies.all(reply => reply.status() < 500)
  })
}
