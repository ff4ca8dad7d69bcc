// A volume with its paths and its queue, as a plain value. Every change goes through `apply`, which
// takes three steps that are all in this file: `decay`, `make` and `settle`. `apply` itself is in
// volume_rules.stet, with what it guarantees. The terms that claims use are in volume_specs.stet.
part volume_rules, volume_specs, volume_proofs

import error
import json { Json }
import sql { Row }
import ./marks { Marks, ProbeOutcome, Standing }
import ./ordering { Operation }
import ./queues { Command, Queue }
import ./scores { Latency, Score }

// Each change loads the whole queue, so it has to stay small.
pub const max_commands = 1_000

// The volume's own row.
pub data Header is Row {
  active_path: Text,
  pinned_path: Text? = none,
  last_command_id: Size = 0,
  decays_at: Moment? = none,
}

pub data Path is Row {
  score: Score = 0,
  is_disabled: Bool = false,
  marks: json.AsText<Marks> = json.AsText(Marks {}),
}

pub type PathState = up | down | disabled

pub fn Path.state(self) -> PathState {
  claim (result == :disabled) == @is_disabled
  claim (result == :down)
    == (not @is_disabled and any host_id: Int { @standing(host_id).has_marked })

  if @is_disabled { return :disabled }
  if @marks.value.down_for.is_empty() { :up } else { :down }
}

fn Path.is_up(self) -> Bool { @state() == :up }

// Raises the score for one command or probe.
fn Path.charge(edit self, latency_us: Latency, has_failed: Bool) {
  @score = if has_failed {
    scores.after_error(@score, latency_us)
  } else {
    scores.after_completion(@score, latency_us)
  }
}

// A path is known by its controller's name.
pub data Volume { header: Header, paths: Map<Text, Path> = Map(), queue: Queue = Map() }

// After an `error` the command is queued again. `abandoned` is an error that the host gives up on.
pub type Outcome = ok | error | abandoned

// `attempt` keeps a late or repeated report from being taken for the result of a retry.
pub data Report is Json { id: Int, attempt: Int, outcome: Outcome, latency_us: Latency }

// The result of a host's own test of a path, outside the queue.
pub data Probe is Json { path: Text, outcome: ProbeOutcome, latency_us: Latency }

pub type Change =
  | submit(host_id: Int, operations: List<Operation>)
  | dispatch(host_id: Int, limit: Size)
  | report(host_id: Int, reports: List<Report>)
  | probe(host_id: Int, probes: List<Probe>)
  | clear(host_id: Int)
  | pin(path: Text?)
  | disable(path: Text)
  | enable(path: Text)
  | set_paths(names: List<Text>)
  | decay

// What's true of every stored volume.
pub fn Volume.is_sound(self) -> Bool {
  @paths.has(@header.active_path) and @is_sound_but_may_lack_active_path()
}

// All of that, except that the active path needn't be among the volume's paths.
fn Volume.is_sound_but_may_lack_active_path(self) -> Bool {
  if @header.pinned_path is some(pinned) and not @paths.has(pinned) { return false }
  if @header.decays_at is none and not @has_only_zero_scores() { return false }
  queues.is_in_order(@queue) and every id, command in @queue {
    id <= @header.last_command_id
      and (command.in_flight_on is none or command.in_flight_on == some(@header.active_path))
      and (not command.is_cleared or command.is_queued_barrier())
  }
}

fn Volume.has_only_zero_scores(self) -> Bool {
  every _, path in @paths { path.score == 0 }
}

// The path that the volume is waiting to move to, if any. It's worked out afresh each time, so a
// drain is called off if its reason goes away. An active path that has just been left out counts as
// not being up.
pub fn Volume.draining_to(self) -> Text? {
  claim if @is_sound_but_may_lack_active_path() { (result is not none) == @should_leave() }
  claim if @is_sound_but_may_lack_active_path() and result is some(path) {
    path != @header.active_path and @may_move(@header.active_path, path)
  }

  claim if result is some(path) and @header.pinned_path is none { @is_best(path) }

  if @header.pinned_path is some(pinned) {
    return if pinned != @header.active_path and @paths[pinned].is_up() { pinned } else { none }
  }

  names = @paths.keys().filter(name => @paths[name].is_up())
  best = try names.min_by(name => (@paths[name].score, name[..]))
  active = @paths.get(@header.active_path) else return best
  if not active.is_up() or scores.is_clearly_better(@paths[best].score, active.score) {
    best
  } else {
    none
  }
}

// ## Making a change

// The change itself. `apply` has already caught up on decay, and calls `settle` next.
fn Volume.make(edit self, change: Change, now: Moment) -> List<Int> {
  proved require @is_sound()
  claim fails == (old self).refuses(change)
  claim if succeeds { @can_settle() }
  claim if succeeds { @has_made_header(old self, change, now) }
  claim if succeeds { @has_made_paths(old self, change) }
  claim if succeeds { @has_made_queue(old self, change, result) }
  claim if succeeds { @has_returned(old self, change, result) }

  // These two can raise a score, which then has to decay.
  if change is :report(_, _) | :probe(_, _) and @header.decays_at is none {
    @header.decays_at = now + scores.decay_period
  }

  match change {
    :submit(host_id, operations) => @submit(host_id, operations)
    :dispatch(host_id, limit) => @dispatch(host_id, limit)
    :report(host_id, reports) => @record_all(host_id, reports)
    :probe(host_id, probes) => {
      @count_probes(host_id, probes)
      List<Int>()
    }
    :clear(host_id) => {
      @forget_marks(host_id)
      queues.clear(edit @queue, host_id)
    }
    :decay => List<Int>()
    :pin(path) => {
      @pin(path)
      List<Int>()
    }
    :disable(path) => {
      @disable(path)
      List<Int>()
    }
    :enable(path) => {
      @enable(path)
      List<Int>()
    }
    :set_paths(names) => {
      @set_paths(names)
      List<Int>()
    }
  }
}

fn Volume.submit(edit self, host_id: Int, operations: [Operation]) -> List<Int> {
  proved require @is_sound()
  claim fails == ((old self).queue.size + operations.size > max_commands)
  claim @is_sound()
  claim every id, command in (old self).queue { @queue.get(id) == some(command) }
  claim every id, _ in @queue { (old self).queue.has(id) or (succeeds and result.has(id)) }
  claim if succeeds {
    @header.last_command_id == (old self).header.last_command_id + operations.size
  }

  claim every id, command in @queue {
    (old self).queue.has(id) or (id > (old self).header.last_command_id and command.position == id)
  }

  claim if (old self).is_well_planned() { @is_well_planned() }

  // The new commands are queued in the order given, behind all of the others.
  claim if succeeds {
    result.size == operations.size and every at, operation in operations {
      result[at] == (old self).header.last_command_id + 1 + at
        and is_new(@queue, result[at], host_id, operation)
    }
  }

  if @queue.size + operations.size > max_commands {
    fail error.conflict("The volume's queue has no room for these commands.", code: "queue_full")
  }

  var ids = List<Int>()
  for done, operation in operations {
    invariant ids.size == done
      and @header.last_command_id == (old self).header.last_command_id + done

    @header.last_command_id += 1
    id = @header.last_command_id
    @queue[id] = Command { host_id, operation: json.AsText(copy operation), position: id }
    ids.push(id)
  }

  ids
}

fn Volume.dispatch(edit self, host_id: Int, limit: Size) -> List<Int> {
  proved require @is_sound()
  claim @is_sound()

  if @draining_to() is not none or @paths[@header.active_path].is_disabled { return [] }
  queues.send(edit @queue, host_id, @header.active_path, limit)
}

fn Volume.record_all(edit self, host_id: Int, reports: [Report]) -> List<Int> {
  proved require @is_sound() and @header.decays_at is not none
  claim @is_sound() and @header == (old self).header
  claim every id, command in @queue {
    (old self).queue.get(id) is some(was) and was.position == command.position
  }

  claim every id, command in (old self).queue {
    is_accounted_for(@queue, id, command, host_id, reports)
  }

  spec queue = (old self).queue
  claim every report in counted(queue, host_id, reports) { is_settled(@queue, report) }
  claim result == counted(queue, host_id, reports).map(report => report.id)
  claim is_each_heard(queue, @queue, host_id, reports)
  claim every id, command in queue { @queue.get(id) == some(command) or result.has(id) }
  claim @has_charged(old self, counted(queue, host_id, reports))

  var recorded = List<Int>()
  for done, report in reports {
    invariant every id, command in @queue {
      queue.get(id) is some(was) and was.position == command.position
    }

    invariant recorded == counted(queue, host_id, reports[..done]).map(earlier => earlier.id)
    invariant every earlier in counted(queue, host_id, reports[..done]) {
      is_settled(@queue, earlier)
    }

    invariant every id, command in queue { @queue.get(id) == some(command) or recorded.has(id) }
    invariant @has_charged(old self, counted(queue, host_id, reports[..done]))
    invariant is_each_heard(queue, @queue, host_id, reports[..done])
    invariant @is_sound() and @header == (old self).header
    invariant every id, command in (old self).queue {
      is_accounted_for(@queue, id, command, host_id, reports)
    }

    if @record(host_id, report) { recorded.push(report.id) }
  }

  recorded
}

// Returns false, and changes nothing, unless that attempt of the host's is in flight.
fn Volume.record(edit self, host_id: Int, report: Report) -> Bool {
  proved require @is_sound() and @header.decays_at is not none
  claim @is_sound()

  edit command = @queue.get(report.id) else return false
  if command.host_id != host_id or command.attempts != report.attempt { return false }
  if command.in_flight_on is none { return false }

  match report.outcome {
    :error => command.in_flight_on = none
    :ok | :abandoned => _ = @queue.swap_remove(report.id)
  }

  @paths[@header.active_path].charge(report.latency_us, has_failed: report.outcome != :ok)
  true
}

fn Volume.count_probes(edit self, host_id: Int, probes: [Probe]) {
  claim fails == any probe in probes { not (old self).paths.has(probe.path) }
  claim if succeeds { @has_counted(old self, host_id, probes) }

  for done, probe in probes {
    invariant every earlier in probes[..done] { (old self).paths.has(earlier.path) }
    invariant @has_counted(old self, host_id, probes[..done])

    @check_has_path(probe.path)
    edit path = @paths[probe.path]
    path.marks.value.count(host_id, probe.outcome)
    path.charge(probe.latency_us, has_failed: probe.outcome != :ok)
  }
}

fn Volume.forget_marks(edit self, host_id: Int) {
  claim every name: Text { @paths.has(name) == (old self).paths.has(name) }
  claim every name, path in (old self).paths {
    @paths.get(name) is some(now)
      and now.score == path.score
      and now.is_disabled == path.is_disabled
      and now.standing(host_id) == Standing {}
      and every other: Int {
        other == host_id or now.standing(other) == path.standing(other)
      }
  }

  for _, edit path in @paths { path.marks.value.forget(host_id) }
}

fn Volume.check_has_path(self, name: Text) {
  if not @paths.has(name) {
    fail error.bad_request("The volume has no such path.", code: "unknown_path")
  }
}

fn Volume.pin(edit self, path: Text?) {
  if path is some(name) {
    @check_has_path(name)
    if not @paths[name].is_up() {
      fail error.conflict("The path is down or disabled.", code: "path_not_up")
    }
  }

  @header.pinned_path = path
}

fn Volume.disable(edit self, name: Text) {
  @check_has_path(name)
  if @paths[name].is_disabled { return }
  if @header.pinned_path == some(name) {
    fail error.conflict("The volume is pinned to that path.", code: "path_pinned")
  }

  if not @paths.any((other, path) => other != name and path.is_up()) {
    fail error.conflict("No other path is up.", code: "last_path")
  }

  @paths[name].is_disabled = true
}

fn Volume.enable(edit self, name: Text) {
  @check_has_path(name)
  @paths[name] = Path { score: @paths[name].score }
}

// The active path can only be left out if `settle` will then move the volume off it.
fn Volume.set_paths(edit self, names: [Text]) {
  proved require @is_sound()
  claim fails == not (old self).may_set_paths(names)
  claim if succeeds { @can_settle() }
  claim every name: Text {
    if succeeds { @paths.has(name) == names.has(name) }
  }

  claim every name, path in @paths {
    if succeeds { identical(path, (old self).paths.get(name) else Path {}) }
  }

  if @header.pinned_path is some(pinned) and not names.has(pinned) {
    fail error.conflict("The volume is pinned to a path that's left out.", code: "path_pinned")
  }

  paths = Map.of(names, name => (copy name, copy (@paths.get(name) else Path {})))
  if @paths.any((name, _) => not paths.has(name)) and not paths.any((_, path) => path.is_up()) {
    fail error.conflict("None of the listed paths is up.", code: "last_path")
  }

  if not paths.has(@header.active_path) {
    if @header.pinned_path is some(pinned) and not paths[pinned].is_up() {
      fail error.conflict(
        "The volume can't leave its path while its pinned one is down.",
        code: "pinned_path_down",
      )
    }

    if not queues.is_drained(@queue) {
      fail error.conflict("Commands are in flight on a path that's left out.", code: "path_in_use")
    }
  }

  @paths = paths
}

// ## Before and after every change

// Decays the scores by each period that has ended. Once they're all zero, no more decay is due.
fn Volume.decay(edit self, now: Moment) {
  proved require @is_sound()
  claim @is_sound()
  claim every name: Text { @paths.has(name) == (old self).paths.has(name) }
  claim every name, path in (old self).paths { @paths[name].score <= path.score }
  claim every name, path in (old self).paths {
    identical(@paths[name], Path { ..path, score: @paths[name].score })
  }

  claim every name, path in (old self).paths { @paths[name].is_up() == path.is_up() }

  claim every name, path in (old self).paths {
    if (old self).header.decays_at is some(due) and due <= now and path.score > 0 {
      @paths[name].score < path.score
    }
  }

  claim every name, _ in (old self).paths {
    @paths[name].score == (old self).decayed_score(name, now)
  }

  claim @header.decays_at is none or @header.decays_at == (old self).next_decay(now)
  claim if @header.decays_at is none { (old self).has_decayed_away(now) }
  claim every name, _ in (old self).paths {
    every later: Moment {
      if now <= later {
        @decayed_score(name, later) <= (old self).decayed_score(name, later)
      }
    }
  } by {
    stays_on_course(old self, self, name, now)
  }

  due = @header.decays_at else return
  if now < due { return }

  periods = (now - due).micros() / scores.decay_period.micros() + 1
  for _, edit path in @paths { path.score = scores.decay(path.score, periods) }
  @header.decays_at = if @has_only_zero_scores() {
    none
  } else {
    due + scores.decay_period * periods
  }
}

// Does whatever was waiting for commands to finish: cleared barriers go, and the volume moves.
fn Volume.settle(edit self) {
  proved require @can_settle()
  claim @is_sound()
  claim if (old self).is_well_planned() { @is_well_planned() }

  spec was_on = (old self).header.active_path
  claim every id, command in @queue {
    (old self).queue.get(id) is some(was)
      and command == Command { ..was, position: command.position }
      and (@header.active_path != was_on or command == was)
  }

  claim every id, command in (old self).queue {
    @queue.has(id) == (not command.is_cleared or queues.has_work_ahead(@queue, id))
  }

  claim every id, _ in (old self).queue {
    @queue.has(id) or every other_id, _ in @queue { other_id > id }
  }

  claim if @header.active_path != was_on {
    queues.is_drained((old self).queue)
      and queues.is_drained(@queue)
      and @may_move(was_on, @header.active_path)
      and (@header.pinned_path is not none or @is_best(@header.active_path))
      and queues.is_sorted_by_block(@queue)
      and every _, command in @queue { 0 <= command.position < @queue.size }
  }

  claim if @should_leave() { not queues.is_drained(@queue) }

  queues.drop_spent_barriers(edit @queue)
  prove @can_settle()
  prove if (old self).is_well_planned() { @is_well_planned() }
  @move_if_drained()
}

fn Volume.move_if_drained(edit self) {
  proved require @can_settle()
  claim @is_sound()
  claim if (old self).is_well_planned() { @is_well_planned() }

  if not queues.is_drained(@queue) { return }
  @header.active_path = @draining_to() else return

  // The new positions are below the queue's size, so the next command's id is still behind them.
  prove if @is_well_planned() { @queue.size <= @header.last_command_id } by {
    pigeonhole_in_range(@queue.keys(), id => id, 1, @header.last_command_id + 1)
  }

  queues.replan(edit @queue)
}
