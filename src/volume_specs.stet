// The terms that the rules in volume_rules.stet use. None of this runs. Where one of these works
// out the same thing as the code, keep the two apart, or one slip would change both.
part of volumes

spec fn Volume.refuses(self, change: Change) -> Bool {
  match change {
    :submit(_, operations) => @queue.size + operations.size > max_commands
    :probe(_, probes) => any probe in probes { not @paths.has(probe.path) }
    :pin(some(path)) => not @has_up(path)
    :disable(path) => not @may_disable(path)
    :enable(path) => not @paths.has(path)
    :set_paths(names) => not @may_set_paths(names)
    else => false
  }
}

// ## Paths and moves

spec fn Path.standing(self, host_id: Int) -> Standing { @marks.value.standing(host_id) }

spec fn Volume.has_up(self, name: Text) -> Bool { @paths.get(name) is some(path) and path.is_up() }

// No path that's up scores lower.
spec fn Volume.is_best(self, name: Text) -> Bool {
  @paths.get(name) is some(path)
    and every _, other in @paths { not other.is_up() or path.score <= other.score }
}

spec fn Volume.may_move(self, from: Text, to: Text) -> Bool {
  @paths.has(to) and @paths[to].is_up() and match @header.pinned_path {
    some(pinned) => to == pinned
    none => not @has_up(from) or scores.is_clearly_better(@paths[to].score, @paths[from].score)
  }
}

spec fn Volume.should_leave(self) -> Bool {
  any name, _ in @paths {
    name != @header.active_path and @may_move(@header.active_path, name)
  }
}

// The same, going by the scores as they'll have decayed by this time.
spec fn Volume.should_leave_by(self, now: Moment) -> Bool {
  active = @header.active_path
  any name, path in @paths {
    name != active and path.is_up() and match @header.pinned_path {
      some(pinned) => name == pinned
      none => not @has_up(active)
        or @decayed_score(active, now) >= 2 * @decayed_score(name, now) + 100_000
    }
  }
}

// Whether nothing may be handed out at this time.
spec fn Volume.is_halted(self, now: Moment) -> Bool {
  @should_leave_by(now) or (@paths.get(@header.active_path) is some(path) and path.is_disabled)
}

spec fn Volume.may_disable(self, name: Text) -> Bool {
  @paths.get(name) is some(path)
    and (path.is_disabled
      or (@header.pinned_path != some(name)
        and any other_name, other in @paths { other_name != name and other.is_up() }))
}

spec fn Volume.may_set_paths(self, names: [Text]) -> Bool {
  if every name, _ in @paths { names.has(name) } { return true }
  keeps_active = names.has(@header.active_path)
  (any name in names { @has_up(name) or not @paths.has(name) })
    and (keeps_active or queues.is_drained(@queue))
    and if @header.pinned_path is some(pinned) {
      names.has(pinned) and (keeps_active or @has_up(pinned))
    }
}

// ## What a change does to a path

spec fn Change.keeps(self, name: Text) -> Bool {
  if self is :set_paths(names) { names.has(name) } else { true }
}

spec fn Change.has_path_after(self, was: Volume, name: Text) -> Bool {
  if self is :set_paths(names) { names.has(name) } else { was.paths.has(name) }
}

spec fn Change.is_disabled_after(self, name: Text, path: Path) -> Bool {
  match self {
    :disable(named) if named == name => true
    :enable(named) if named == name => false
    else => path.is_disabled
  }
}

spec fn Change.standing_after(self, name: Text, path: Path, host_id: Int) -> Standing {
  match self {
    :probe(by, probes) if by == host_id => path.standing(host_id).after(outcomes_on(name, probes))
    :clear(cleared) if cleared == host_id => Standing {}
    :enable(named) if named == name => Standing {}
    else => path.standing(host_id)
  }
}

spec fn outcomes_on(name: Text, probes: [Probe]) -> [ProbeOutcome] {
  last = probes.last() else return []
  earlier = outcomes_on(name, probes[..probes.size - 1])
  if last.path == name { earlier + [last.outcome] } else { earlier }
}

// ## The queue

// An empty queue is well planned, and every change keeps it so. That's why `is_sound` needn't
// compare each pair of commands as the server runs.
pub spec fn Volume.is_well_planned(self) -> Bool {
  queues.is_well_planned(@queue)
    and every id, command in @queue { id > 0 and command.position <= @header.last_command_id }
}

spec fn is_new(queue: Queue, id: Int, host_id: Int, operation: Operation) -> Bool {
  queue.get(id) is some(command)
    and command.host_id == host_id
    and command.operation.value == operation
    and command.in_flight_on is none
    and command.attempts == 0
    and not command.is_cleared
}

spec fn still_has(queue: Queue, id: Int, command: Command) -> Bool {
  queue.get(id) is some(kept)
    and kept.operation == command.operation
    and kept.host_id == command.host_id
    and kept.is_cleared == command.is_cleared
}

spec fn is_about(report: Report, host_id: Int, id: Int, command: Command) -> Bool {
  report.id == id
    and report.attempt == command.attempts
    and host_id == command.host_id
    and command.in_flight_on is not none
}

// Of a host's batch, the first report on each attempt that it has in flight.
spec fn counted(queue: Queue, host_id: Int, reports: [Report]) -> [Report] {
  claim every report in result {
    queue.get(report.id) is some(command) and is_about(report, host_id, report.id, command)
  }

  last = reports.last() else return []
  earlier = counted(queue, host_id, reports[..reports.size - 1])
  is_counted = queue.get(last.id) is some(command)
    and is_about(last, host_id, last.id, command)
    and every report in earlier { report.id != last.id }
  if is_counted { earlier + [last] } else { earlier }
}

spec fn is_settled(queue: Queue, report: Report) -> Bool {
  if report.outcome == :error {
    queue.get(report.id) is some(kept)
      and kept.in_flight_on is none
      and kept.attempts == report.attempt
  } else {
    not queue.has(report.id)
  }
}

// ## What a change does to a command

spec fn Change.reports_on(self, id: Int, command: Command) -> Bool {
  self is :report(host_id, reports)
    and any report in reports { is_about(report, host_id, id, command) }
}

spec fn Change.finishes(self, id: Int, command: Command) -> Bool {
  self is :report(host_id, reports) and any report in reports {
    is_about(report, host_id, id, command) and report.outcome != :error
  }
}

spec fn Change.retries(self, id: Int, command: Command) -> Bool {
  self is :report(host_id, reports) and any report in reports {
    is_about(report, host_id, id, command) and report.outcome == :error
  }
}

spec fn Change.clears(self, command: Command) -> Bool {
  self is :clear(host_id) and host_id == command.host_id
}

spec fn Change.is_cleared_after(self, command: Command) -> Bool {
  command.is_cleared or @clears(command)
}

// ## Scores

spec fn Change.charges(self) -> Bool { self is :report(_, _) | :probe(_, _) }

// A score after these reports, by the rule in NOTES.md.
spec fn charged(score: Int, reports: [Report]) -> Int {
  claim if score <= 1_000_000_000 { score <= result <= 1_000_000_000 }
  claim if score <= 1_000_000_000 and any report in reports { report.outcome != :ok } {
    result >= min(score + 50_000, 1_000_000_000)
  }

  last = reports.last() else return score
  charged_once(charged(score, reports[..reports.size - 1]), last.latency_us, last.outcome == :ok)
}

// A path's score after these probes, by the same rule.
spec fn probed(score: Int, name: Text, probes: [Probe]) -> Int {
  claim if score <= 1_000_000_000 { score <= result <= 1_000_000_000 }

  last = probes.last() else return score
  before = probed(score, name, probes[..probes.size - 1])
  if last.path == name {
    charged_once(before, last.latency_us, last.outcome == :ok)
  } else {
    before
  }
}

spec fn charged_once(score: Int, latency_us: Int, is_ok: Bool) -> Int {
  slowness = max(latency_us - score, 0).ceil_div(8)
  min(score + slowness + if is_ok { 0 } else { 50_000 }, 1_000_000_000)
}

// ## Decay

// How many decays are due by this time.
spec fn Volume.periods_ended(self, now: Moment) -> Int {
  if @header.decays_at is some(due) and due <= now { (now - due) / 10s + 1 } else { 0 }
}

spec fn Volume.decayed_score(self, name: Text, now: Moment) -> Int {
  scores.decayed(@paths.get(name)?.score else 0, @periods_ended(now))
}

spec fn Volume.has_decayed_away(self, now: Moment) -> Bool {
  every name, _ in @paths { @decayed_score(name, now) == 0 }
}

spec fn Volume.next_decay(self, now: Moment) -> Moment? {
  @header.decays_at.map(due => due + 10s * @periods_ended(now))
}

// A Moment's arithmetic stops in about 18,000 years.
spec fn is_end_of_time(moment: Moment) -> Bool { moment + 1s == moment }
