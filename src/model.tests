// A plain model of one volume, written from SPEC.md and NOTES.md. It shares no code with the
// server, and its records read the server's JSON. scenes/against_model.tests compares the two.
import json { Json }

pub type Kind = read | write | barrier
pub data Operation is Json { kind: Kind, block: Int? = none, count: Int? = none }
pub type State = queued | in_flight | cleared

pub data Command is Json {
  id: Int,
  host_id: Int,
  operation: Operation,
  state: State = :queued,
  attempt: Int = 0,
}

pub type PathState = up | down | disabled

pub data Path is Json {
  name: Text,
  score: Int = 0,
  state: PathState = :up,
  down_for: List<Int> = [],
}

pub data Routing is Json { active_path: Text, pinned_path: Text?, draining_to: Text? }
pub type Outcome = ok | error | abandoned
pub data Report is Json { id: Int, attempt: Int, outcome: Outcome, latency_us: Int }
pub data Probe is Json { path: Text, outcome: Outcome, latency_us: Int }

// The paths are in the order of their names, and the commands in the planned order.
pub data Model {
  active_path: Text,
  paths: List<Path>,
  pinned_path: Text? = none,
  commands: List<Command> = [],
  last_id: Int = 0,
  probes: List<(Int, Probe)> = [],  // All that haven't been forgotten, each with its host's id.
}

pub fn Model.new(names: [Str]) -> Model {
  Model { active_path: names[0], paths: names.sorted().map(name => Path { name }) }
}

fn Operation.blocks(self) -> List<Int> { List.filled_by(@count else 0, at => (@block else 0) + at) }

fn keep_order(a: Operation, b: Operation) -> Bool {
  if a.kind == :barrier or b.kind == :barrier { return true }
  (a.kind == :write or b.kind == :write) and a.blocks().any(block => b.blocks().has(block))
}

fn Model.path(self, name: Str) -> edit Path {
  @paths.first_where(path => path.name == name) else panic("the path is listed")
}

fn Path.charge(edit self, outcome: Outcome, latency_us: Int) {
  if latency_us > @score { @score += (latency_us - @score + 7) / 8 }
  if outcome != :ok { @score += 50_000 }
  @score = min(@score, 1_000_000_000)
}

fn Path.set_marks(edit self, down_for: [Int]) {
  @down_for = down_for.sorted()
  if @state != :disabled {
    @state = if down_for.is_empty() { :up } else { :down }
  }
}

fn Model.draining_to(self) -> Text? {
  if @pinned_path is some(pinned) {
    return if pinned == @active_path or @path(pinned).state != :up { none } else { pinned }
  }

  active = @path(@active_path)
  better = @paths.filter(path => {
    path.state == :up and (active.state != :up or active.score >= 2 * path.score + 100_000)
  })

  better.min_by(path => (path.score, path.name[..]))?.name
}

pub fn Model.routing(self) -> Routing {
  Routing { active_path: @active_path, pinned_path: @pinned_path, draining_to: @draining_to() }
}

fn Model.move_if_drained(edit self) {
  if @commands.any(command => command.state == :in_flight) { return }
  @active_path = @draining_to() else return

  var plan = List<Command>()
  for command in @commands {
    follows = plan.find_last_where(other => {
      keep_order(other.operation, command.operation)
        or (other.operation.block else 0) <= (command.operation.block else 0)
    })

    plan.insert((follows else -1) + 1, command)
  }

  @commands = plan
}

pub fn Model.submit(edit self, host_id: Int, operations: [Operation]) -> List<Int> {
  operations.map(operation => {
    @last_id += 1
    @commands.push(Command { id: @last_id, host_id, operation })
    @last_id
  })
}

pub fn Model.dispatch(edit self, host_id: Int, limit: Int) -> List<Command> {
  if @draining_to() is not none or @path(@active_path).state == :disabled { return [] }
  var sent = List<Command>()
  unfinished = copy @commands
  for edit command in @commands {
    if sent.size == limit or command.host_id != host_id or command.state != :queued { continue }
    if unfinished.any(
      other => other.id < command.id and keep_order(other.operation, command.operation)
    ) {
      continue
    }

    command.state = :in_flight
    command.attempt += 1
    sent.push(command)
  }

  sent
}

pub fn Model.report(edit self, host_id: Int, reports: [Report]) -> List<Int> {
  var recorded = List<Int>()
  for report in reports {
    at = @commands.find_where(command => command.id == report.id) else continue
    command = @commands[at]
    if (command.host_id, command.state, command.attempt) != (host_id, :in_flight, report.attempt) {
      continue
    }

    if report.outcome == :error { @commands[at].state = :queued } else { _ = @commands.remove(at) }
    @path(@active_path).charge(report.outcome, report.latency_us)
    recorded.push(report.id)
  }

  @drop_cleared_at_front()
  @move_if_drained()
  recorded
}

fn Model.drop_cleared_at_front(edit self) {
  while @commands.first()?.state == some(:cleared) { _ = @commands.remove(0) }
}

pub fn Model.clear(edit self, host_id: Int) -> List<Command> {
  cleared = @commands.filter(command => command.host_id == host_id and command.state != :cleared)
  @commands.retain(command => command.host_id != host_id or command.operation.kind == :barrier)
  for edit command in @commands {
    if command.host_id == host_id { command.state = :cleared }
  }

  @probes.retain(((by, _)) => by != host_id)
  for edit path in @paths { path.set_marks(path.down_for.filter(id => id != host_id)) }
  @drop_cleared_at_front()
  @move_if_drained()
  cleared
}

pub fn Model.probe(edit self, host_id: Int, probes: [Probe]) {
  for probe in probes {
    @probes.push((host_id, probe))
    alike = @probes.filter(((by, earlier)) => by == host_id and earlier.path == probe.path)
    latest = alike.last_items(3).map(((_, earlier)) => earlier.outcome)
    edit path = @path(probe.path)
    path.charge(probe.outcome, probe.latency_us)
    others = path.down_for.filter(id => id != host_id)
    if latest == [:error, :error, :error] { path.set_marks(others + [host_id]) }
    if latest == [:ok, :ok, :ok] { path.set_marks(others) }
  }

  @move_if_drained()
}

// This, `disable` and `set_paths` return the code of their 409, if they're refused.
pub fn Model.pin(edit self, path: Text?) -> Text? {
  if path is some(name) and @path(name).state != :up { return "path_not_up" }
  @pinned_path = path
  @move_if_drained()
  none
}

pub fn Model.disable(edit self, name: Text) -> Text? {
  if @path(name).state == :disabled { return none }
  if @pinned_path == some(name) { return "path_pinned" }
  if @paths.all(path => path.name == name or path.state != :up) { return "last_path" }
  @path(name).state = :disabled
  @move_if_drained()
  none
}

pub fn Model.enable(edit self, name: Text) {
  @probes.retain(((_, probe)) => probe.path != name)
  edit path = @path(name)
  path.state = :up
  path.down_for = []
  @move_if_drained()
}

// It's tried on a copy, in which the paths that are left out are first disabled.
pub fn Model.set_paths(edit self, names: [Text]) -> Text? {
  if names.sorted() == @paths.map(path => copy path.name) { return none }
  if @pinned_path is some(pinned) and not names.has(pinned) { return "path_pinned" }

  var next = copy self
  for name in names {
    if @paths.all(path => path.name != name) { next.paths.push(Path { name }) }
  }

  for edit path in next.paths {
    if not names.has(path.name) { path.state = :disabled }
  }

  if next.paths.all(path => path.state != :up) { return "last_path" }
  next.move_if_drained()
  if not names.has(next.active_path) {
    return if next.draining_to() is none { "pinned_path_down" } else { "path_in_use" }
  }

  next.paths = next.paths.filter(path => names.has(path.name)).sorted_by(path => path.name[..])
  next.probes.retain(((_, probe)) => names.has(probe.path))
  self = next
  none
}

pub fn Model.forgive_all(edit self) {
  for edit path in @paths { path.score = 0 }
}
