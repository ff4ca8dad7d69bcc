// Takes random steps on the server and in src/model.tests, and compares the two after each.
import json
import random
import server/scenarios { Reply, kill, move_clock, start, wait }
import /src/main { with_server }
import /src/model { Model }
import ./helpers/replies { is_refused, read_at }
import ./helpers/requests {
  add_key, add_volume, clear, disable, dispatch, enable, pin, post_once, probe, revoke_oldest_key,
  set_paths, submit, unpin, with_key,
}
import ./helpers/site { Site, set_up }

with main

fn random_operation(edit rng: random.Rng) -> model.Operation {
  if rng.below(8) == 0 { return model.Operation { kind: :barrier } }
  kind: model.Kind = if rng.below(2) == 0 { :read } else { :write }
  model.Operation { kind, block: rng.below(16), count: 1 + rng.below(3) }
}

// Most are on commands in flight, but some are repeats, stale, early or another host's.
fn random_reports(edit rng: random.Rng, volume: Model) -> List<model.Report> {
  var reports = List<model.Report>()
  for command in volume.commands {
    for _ in 0..rng.below(if command.state == :in_flight { 3 } else { 2 }) {
      reports.push(model.Report {
        id: command.id,
        attempt: command.attempt - if rng.below(8) == 0 { 1 } else { 0 },
        outcome: model.Outcome.all[rng.below(3)],
        latency_us: [0, 900, 30_000, 900_000][rng.below(4)],
      })
    }
  }

  rng.shuffle(edit reports)
  reports
}

fn random_path(edit rng: random.Rng, volume: Model) -> Text {
  volume.paths[rng.below(volume.paths.size)].name
}

// They come in short runs that are alike, so that marks are often made and lifted.
fn random_probes(edit rng: random.Rng, volume: Model) -> List<model.Probe> {
  List
    .filled_by(rng.below(4), _ => model.Probe {
      path: random_path(edit rng, volume),
      outcome: if rng.below(2) == 0 { :ok } else { :error },
      latency_us: [0, 900, 30_000, 900_000][rng.below(4)],
    })
    .flat_map(run => List.filled(1 + rng.below(4), run))
}

// Takes one step on the server and in the model, and compares their answers.
fn Site.take_random_step(edit self, id: Int, edit volume: Model, edit rng: random.Rng) {
  host_id = 1 + rng.below(2)
  host = if host_id == 1 { @db1 } else { @db2 }
  match rng.below(13) {
    0..=2 => {
      operations = List.filled_by(rng.below(6), _ => random_operation(edit rng))
      reply = submit(host, operations.map(operation => json.encode(operation)), volume_id: id)
      expect read_at<List<Int>>(reply, "ids") == volume.submit(host_id, operations)
    }
    3..=6 => {
      limit = 1 + rng.below(4)
      reply = dispatch(host, limit, volume_id: id)
      expect read_at<List<model.Command>>(reply, "commands") == volume.dispatch(host_id, limit)
      expect read_at<model.Routing>(reply, "volume") == volume.routing()
    }
    7..=9 => {
      reports = random_reports(edit rng, volume)
      body = json.object().put("reports", reports).finish()
      reply = post_once(host, "reports", body, volume_id: id)
      expect read_at<List<Int>>(reply, "recorded") == volume.report(host_id, reports)
      expect read_at<model.Routing>(reply, "volume") == volume.routing()
    }
    10 => {
      revoke_oldest_key(@ann, host_id)
      reply = clear(@ann, host_id, id)
      expect read_at<List<model.Command>>(reply, "cleared") == volume.clear(host_id)
      expect read_at<model.Routing>(reply, "volume") == volume.routing()
      revived = with_key("db{host_id}", add_key(@ann, host_id))
      if host_id == 1 { @db1 = revived } else { @db2 = revived }
    }
    else => {
      path: Text? = if volume.pinned_path is none { random_path(edit rng, volume) } else { none }
      refusal = volume.pin(path)
      reply = match path {
        some(name) => pin(@ann, name, id)
        none => unpin(@ann, id)
      }

      expect_routing_or(refusal, reply, volume)
    }
  }
}

fn expect_routing_or(refusal: Text?, reply: Reply, volume: Model) {
  match refusal {
    some(code) => expect is_refused(reply, 409, code)
    none => expect json.decode<model.Routing>(reply.body) == volume.routing()
  }
}

// Like `take_random_step`, for the routes that change a path's state.
fn Site.take_random_path_step(self, id: Int, edit volume: Model, edit rng: random.Rng) {
  path = random_path(edit rng, volume)
  match rng.below(6) {
    0 => {
      refusal = volume.disable(path)
      expect_routing_or(refusal, disable(@ann, path, id), volume)
    }
    1 => {
      volume.enable(path)
      expect_routing_or(none, enable(@ann, path, id), volume)
    }
    else => {
      (host_id, probes) = (1 + rng.below(2), random_probes(edit rng, volume))
      host = if host_id == 1 { @db1 } else { @db2 }
      reply = probe(host, probes.map(one => json.encode(one)), volume_id: id)
      volume.probe(host_id, probes)
      expect read_at<model.Routing>(reply, "volume") == volume.routing()
      expect read_at<List<model.Path>>(reply, "paths")
        == volume.paths.map(shown => model.Path { ..shown, down_for: [] })
    }
  }
}

// The list keeps about half of the volume's paths, and often brings back one that it used to have.
fn Site.set_random_paths(self, id: Int, edit volume: Model, edit rng: random.Rng) {
  var names = volume.paths.filter(_ => rng.below(2) == 0).map(path => copy path.name)
  while names.is_empty() or rng.below(2) == 0 {
    names.push_unique(["a", "b", "c", "z", "B"][rng.below(5)])
  }

  rng.shuffle(edit names)
  refusal = volume.set_paths(names)
  expect_routing_or(refusal, set_paths(@ann, names.join(" "), id), volume)
}

fn Site.expect_to_show(self, id: Int, volume: Model) {
  shown = @ann.get("/volumes/{id}")
  expect json.decode<model.Routing>(shown.body) == volume.routing()
  expect read_at<List<model.Path>>(shown, "paths") == volume.paths
  expect read_at<List<model.Command>>(shown, "commands") == volume.commands

  own = read_at<List<model.Command>>(@db2.get("/host/volumes/{id}/commands"), "commands")
  expect own == volume.commands.filter(command => command.host_id == 2)

  summary = json.parse(@ann.get("/volumes").json_at("items.{id - 1}"))
  in_flight = volume.commands.count(command => command.state == :in_flight)
  expect summary.at("in_flight").int() == in_flight
  expect summary.at("queued").int() == volume.commands.size - in_flight
  expect summary.at("active_path").text() == volume.active_path
  expect summary.at("pinned_path").opt_text() == volume.pinned_path
  expect summary.at("paths_up").int() == volume.paths.count(path => path.state == :up)
}

// The proofs stop at one volume in memory, so this covers the routes, saving and loading. The
// volumes share their hosts, their commands' ids and a path's name, so that any mix-up between them
// shows.
fn compare_with_model(seed: Int, changes_paths: Bool, sets_paths: Bool = false) {
  with_server(() => {
    var site = set_up()
    _ = add_volume(site.ann, "logs", [1, 2], ["z", "c", "a", "B"])
    var volumes = [Model(["a", "b"]), Model(["z", "c", "a", "B"])], rng = random.new(seed)
    for round in 0..2 {
      if round > 0 {
        kill()
        move_clock(1h)
        start([])
        wait(5s)
        for edit volume in volumes { volume.forgive_all() }
      }

      for _ in 0..33 {
        at = rng.below(2)
        if sets_paths and rng.below(4) == 0 {
          site.set_random_paths(at + 1, edit volumes[at], edit rng)
        } else if changes_paths and rng.below(5) < 2 {
          site.take_random_path_step(at + 1, edit volumes[at], edit rng)
        } else {
          site.take_random_step(at + 1, edit volumes[at], edit rng)
        }

        site.expect_to_show(at + 1, volumes[at])
      }

      for at, volume in volumes { site.expect_to_show(at + 1, volume) }
    }
  })
}

test "two volumes on the server each agree with a plain model" {
  set_time_limit(120s)
  compare_with_model(each(0..30), changes_paths: false)
}

test "they also agree with it while paths are probed, disabled and enabled" {
  set_time_limit(120s)
  compare_with_model(each(0..20), changes_paths: true)
}

test "they also agree with it while paths are added and left out" {
  set_time_limit(120s)
  compare_with_model(each(0..20), changes_paths: true, sets_paths: true)
}
