// A plain model of one volume, written from SPEC.md and NOTES.md, which main.tests compares with
// the server. It shares no code with the server, and its records read the server's JSON.
import json { Json }

pub type Kind = read | write | barrier
pub data Operation is Json { kind: Kind, block: Int? = none, count: Int? = none }
pub type State = queued | in_flight | cleared

pub data Command is Json {
  id: Int,
  host_id: Int,
  operation: Operation,
  state: State = :queued,
  attempt: Int = 0,
}

pub data Path is Json { name: Text, score: Int = 0 }
pub data Routing is Json { active_path: Text, pinned_path: Text?, draining_to: Text? }
pub type Outcome = ok | error | abandoned
pub data Report is Json { id: Int, attempt: Int, outcome: Outcome, latency_us: Int }

// The paths are in the order of their names, and the commands in the planned order.
pub data Model {
  active_path: Text,
  paths: List<Path>,
  pinned_path: Text? = none,
  commands: List<Command> = [],
  last_id: Int = 0,
}

pub fn Model.new(names: [Str]) -> Model {
  Model { active_path: names[0], paths: names.sorted().map(name => Path { name }) }
}

fn Operation.blocks(self) -> List<Int> { List.filled_by(@count else 0, at => (@block else 0) + at) }

fn keep_order(a: Operation, b: Operation) -> Bool {
  if a.kind == :barrier or b.kind == :barrier { return true }
  (a.kind == :write or b.kind == :write) and a.blocks().any(block => b.blocks().has(block))
}

fn Model.active(self) -> edit Path {
  @paths.first_where(path => path.name == @active_path) else panic("the active path is listed")
}

fn Model.draining_to(self) -> Text? {
  if @pinned_path is some(pinned) {
    return if pinned == @active_path { none } else { pinned }
  }

  better = @paths.filter(path => @active().score >= 2 * path.score + 100_000)
  better.min_by(path => (path.score, path.name[..]))?.name
}

pub fn Model.routing(self) -> Routing {
  Routing { active_path: @active_path, pinned_path: @pinned_path, draining_to: @draining_to() }
}

fn Model.move_if_drained(edit self) {
  if @commands.any(command => command.state == :in_flight) { return }
  @active_path = @draining_to() else return

  var plan = List<Command>()
  for command in @commands {
    follows = plan.find_last_where(other => {
      keep_order(other.operation, command.operation)
        or (other.operation.block else 0) <= (command.operation.block else 0)
    })

    plan.insert((follows else -1) + 1, command)
  }

  @commands = plan
}

pub fn Model.submit(edit self, host_id: Int, operations: [Operation]) -> List<Int> {
  operations.map(operation => {
    @last_id += 1
    @commands.push(Command { id: @last_id, host_id, operation })
    @last_id
  })
}

pub fn Model.dispatch(edit self, host_id: Int, limit: Int) -> List<Command> {
  if @draining_to() is not none { return [] }
  var sent = List<Command>()
  unfinished = copy @commands
  for edit command in @commands {
    if sent.size == limit or command.host_id != host_id or command.state != :queued { continue }
    if unfinished.any(
      other => other.id < command.id and keep_order(other.operation, command.operation)
    ) {
      continue
    }

    command.state = :in_flight
    command.attempt += 1
    sent.push(command)
  }

  sent
}

pub fn Model.report(edit self, host_id: Int, reports: [Report]) -> List<Int> {
  var recorded = List<Int>()
  for report in reports {
    at = @commands.find_where(command => command.id == report.id) else continue
    command = @commands[at]
    if (command.host_id, command.state, command.attempt) != (host_id, :in_flight, report.attempt) {
      continue
    }

    if report.outcome == :error { @commands[at].state = :queued } else { _ = @commands.remove(at) }
    edit path = @active()
    if report.latency_us > path.score { path.score += (report.latency_us - path.score + 7) / 8 }
    if report.outcome != :ok { path.score += 50_000 }
    path.score = min(path.score, 1_000_000_000)
    recorded.push(report.id)
  }

  @drop_cleared_at_front()
  @move_if_drained()
  recorded
}

fn Model.drop_cleared_at_front(edit self) {
  while @commands.first()?.state == some(:cleared) { _ = @commands.remove(0) }
}

pub fn Model.clear(edit self, host_id: Int) -> List<Command> {
  cleared = @commands.filter(command => command.host_id == host_id and command.state != :cleared)
  @commands.retain(command => command.host_id != host_id or command.operation.kind == :barrier)
  for edit command in @commands {
    if command.host_id == host_id { command.state = :cleared }
  }

  @drop_cleared_at_front()
  @move_if_drained()
  cleared
}

pub fn Model.pin(edit self, path: Text?) {
  @pinned_path = path
  @move_if_drained()
}

pub fn Model.forgive_all(edit self) {
  for edit path in @paths { path.score = 0 }
}
