import ./ordering { Block, Extent }

const host = 1
const start = Moment.epoch()

fn writing(block: Block) -> Operation { :write(Extent { block, count: 1 }) }

// Its paths are a, b and c, and a is active.
fn volume_with(operations: [Operation]) -> Volume {
  paths = Map.of(["a", "b", "c"], name => ("{name}", Path {}))
  var volume = Volume { header: Header { active_path: "a" }, paths }
  _ = volume.apply(:submit(host, copy operations), start)
  volume
}

fn Volume.send(edit self, limit: Size = 100) -> List<Int> { @apply(:dispatch(host, limit), start) }

// Returns whether the report was recorded.
fn Volume.tell(
  edit self,
  id: Int,
  outcome: Outcome,
  attempt: Int = 1,
  latency_us: Latency = 0,
  by: Int = host,
  now: Moment = start,
) -> Bool {
  @apply(:report(by, [Report { id, attempt, outcome, latency_us }]), now) == [id]
}

test "a failed command is sent again, still ahead of the barrier" {
  var volume = volume_with([writing(1), :barrier, writing(2)])
  expect volume.send() == [1]
  expect volume.tell(1, :error)
  expect volume.send() == [1]
  expect volume.tell(1, :ok, attempt: 2)
  expect volume.send() == [2]
}

test "an abandoned command counts as an error, and isn't sent again" {
  var volume = volume_with([writing(1)])
  _ = volume.send()
  expect volume.tell(1, :abandoned, latency_us: 800)
  expect volume.queue.is_empty() and volume.paths["a"].score == 50_100
}

test "a report changes nothing unless that attempt of the host's is in flight" {
  var volume = volume_with([writing(1)])
  expect not volume.tell(1, :ok, attempt: 0)
  _ = volume.send()
  expect volume.tell(1, :error) and not volume.tell(1, :error)
  _ = volume.send()

  before = copy volume
  expect not volume.tell(1, :ok, attempt: 1)
  expect not volume.tell(1, :ok, attempt: 2, by: host + 1)
  expect not volume.tell(2, :ok)
  expect volume == before
}

test "a batch that would overfill the queue is refused whole" {
  var volume = volume_with(List.filled(max_commands - 1, Operation.barrier))
  expect volume.apply(:submit(host, [:barrier, :barrier]), start) fails error.Error {
    status: 409,
    ..,
  }

  expect volume.apply(:submit(host, [:barrier]), start) == [max_commands]
}

fn Volume.pin_to(edit self, path: Text?) { _ = @apply(:pin(path), start) }

test "a flaky path is left once its last command is reported, and the queue is replanned" {
  var volume = volume_with([writing(9), writing(5), writing(7), writing(1), :barrier, writing(0)])
  expect volume.send(3) == [1, 2, 3]
  expect volume.tell(1, :error) and volume.draining_to() is none
  expect volume.tell(2, :error) and volume.draining_to() == some("b")
  expect volume.send().is_empty() and volume.header.active_path == "a"

  expect volume.tell(3, :ok) and volume.header.active_path == "b"
  expect volume.send() == [4, 2, 1]
  expect volume.queue[1].in_flight_on == some("b")
}

test "a slow path is left for the best of the others" {
  var volume = volume_with([writing(1)])
  volume.paths["b"].score = 1
  volume.header.decays_at = start + 10s
  _ = volume.send()
  expect volume.tell(1, :ok, latency_us: 800_000) and volume.header.active_path == "c"
}

test "a tie goes to the first name, whatever order the paths are held in" {
  paths = Map.of(["a", "z", "c", "B"], name => ("{name}", Path {}))
  var volume = Volume { header: Header { active_path: "a" }, paths }
  _ = volume.apply(:disable("a"), start)
  expect volume.header.active_path == "B"
}

test "a pin waits for the drain, and then holds whatever the scores are" {
  var volume = volume_with([writing(1), writing(2)])
  _ = volume.send(1)
  volume.pin_to("c")
  expect volume.send().is_empty() and volume.header.active_path == "a"
  expect volume.tell(1, :ok) and volume.header.active_path == "c"

  for attempt in 1..=5 {
    expect volume.send() == [2] and volume.tell(2, :error, attempt)
  }

  expect volume.header.active_path == "c"
  volume.pin_to(none)
  expect volume.header.active_path == "a"
}

test "a drain is called off when its pin is lifted" {
  var volume = volume_with([writing(1), writing(2)])
  _ = volume.send(1)
  volume.pin_to("b")
  volume.pin_to(none)
  expect volume.send() == [2] and volume.header.active_path == "a"
  expect volume.pin_to("z") fails error.Error { status: 400, .. }
}

fn Volume.list(edit self, names: [Text]) { _ = @apply(:set_paths(copy names), start) }

test "a path that stays is untouched, and one that comes back starts afresh" {
  var volume = volume_with([])
  errors = List.filled(4, Probe { path: "b", outcome: :error, latency_us: 0 })
  _ = volume.apply(:probe(host, errors), start)
  _ = volume.apply(:disable("b"), start)
  marked = copy volume.paths["b"]

  volume.list(["d", "b", "a"])
  expect volume.paths.keys().sorted() == ["a", "b", "d"] and volume.paths["b"] == marked
  volume.list(["a"])
  volume.list(["a", "b"])
  expect volume.paths["b"] == Path {} and volume.header.active_path == "a"
}

test "a volume's own path can only be left out once nothing is in flight on it" {
  var volume = volume_with([writing(9), writing(5), writing(1)])
  _ = volume.send(1)
  before = copy volume
  expect volume.list(["c", "b"]) fails error.Error { status: 409, .. }
  expect volume == before

  expect volume.tell(1, :error)
  volume.list(["c", "b"])
  expect volume.is_sound() and volume.header.active_path == "b" and volume.send() == [3, 2, 1]
}

const dead = host + 1

fn Volume.add(edit self, by: Int, operations: [Operation]) {
  _ = @apply(:submit(by, copy operations), start)
}

fn Volume.clear(edit self, host_id: Int) -> List<Int> { @apply(:clear(host_id), start) }

test "a cleared barrier holds back what follows, until nothing is ahead of it" {
  var volume = volume_with([writing(1)])
  volume.add(dead, [:barrier, writing(2), :barrier])
  volume.add(host, [writing(9)])
  expect volume.clear(dead) == [2, 3, 4] and queues.planned_ids(volume.queue) == [1, 2, 4, 5]
  expect volume.clear(dead).is_empty() and volume.queue.size == 4
  expect volume.send() == [1] and volume.apply(:dispatch(dead, 9), start).is_empty()
  expect not volume.tell(2, :ok, attempt: 0, by: dead)

  expect volume.tell(1, each(Outcome.ok, :abandoned)) and volume.queue.keys() == [5]
  expect volume.send() == [5]
}

test "a barrier in flight goes when its host is cleared" {
  var volume = volume_with([:barrier])
  volume.add(dead, [writing(1)])
  expect volume.send() == [1] and volume.clear(host) == [1] and volume.queue.keys() == [2]
}

test "clearing a second host frees the first one's barrier" {
  var volume = volume_with([writing(1)])
  volume.add(dead, [:barrier])
  expect volume.clear(dead) == [2] and volume.clear(host) == [1] and volume.queue.is_empty()
}

test "a cleared barrier keeps its segments when the volume moves" {
  var volume = volume_with([writing(9), writing(8)])
  volume.add(dead, [writing(7), :barrier])
  volume.add(host, [writing(2), writing(1)])
  expect volume.apply(:dispatch(dead, 9), start) == [3]
  volume.pin_to("b")
  expect volume.clear(dead) == [3, 4] and volume.header.active_path == "b"
  expect queues.planned_ids(volume.queue) == [2, 1, 4, 6, 5] and volume.send() == [2, 1]
  expect volume.has_only_zero_scores()
}

// An older build that shares the database can finish the command ahead, and leave the barrier.
test "any change drops a cleared barrier that has been left at the front" {
  var volume = volume_with([:barrier, writing(1)])
  volume.queue[1].is_cleared = true
  expect volume.is_sound() and volume.send().is_empty() and volume.send() == [2]
}

// Path a scores 50_000 at the start, and command 2 is in flight.
fn after_one_error() -> Volume {
  var volume = volume_with([writing(1), writing(2)])
  _ = volume.send()
  _ = volume.tell(1, :error)
  volume
}

fn Volume.score_at(edit self, elapsed: Duration) -> Int {
  _ = @apply(:decay, start + elapsed)
  @paths["a"].score
}

test "scores decay once for each period that has ended, and then rest at zero" {
  var volume = after_one_error()
  expect volume.score_at(9_999ms) == 50_000
  expect volume.score_at(10s) == 43_750 and volume.score_at(10s) == 43_750
  expect volume.score_at(35s) == 33_495 and volume.header.decays_at == some(start + 40s)
  expect volume.score_at(0s) == 33_495  // The clock was set back.
  expect volume.score_at(24h * 36_500) == 0 and volume.header.decays_at is none
}

test "an error isn't forgiven for time that passed before it" {
  var volume = after_one_error()
  expect volume.tell(2, :error, now: start + 1h)
  expect volume.score_at(1h) == 50_000
}
