fn after(host_id: Int, outcomes: [ProbeOutcome], take marks: Marks = Marks {}) -> Marks {
  for outcome in outcomes { marks.count(host_id, outcome) }
  marks
}

expect after(1, [:error, :error, :ok, :error, :error]).down_for.is_empty()
expect after(1, [:error, :error, :error]).down_for.keys() == [1]
expect after(1, [:error, :error, :error, :ok, :ok, :error, :ok, :ok]).down_for.keys() == [1]
expect after(1, [:error, :error, :error, :error, :ok, :ok, :ok]) == Marks {}

test "a host that's forgotten starts from nothing, and the others are as they were" {
  others = after(2, [:error, :error, :error, :ok])
  var marks = after(1, List.filled(each(0..5), ProbeOutcome.error), others)
  marks.forget(1)
  expect marks == others
}

test "a host has marked a path if its latest three alike were errors" (
  probes: List<(Bool, ProbeOutcome)>,
) {
  var marks = Marks {}, histories: List<Text> = ["", ""], expected = [false, false]
  for (is_second, outcome) in probes {
    host_id = if is_second { 1 } else { 0 }
    marks.count(host_id, outcome)
    histories[host_id].add(" {outcome.name}")
    if histories[host_id].ends_with("error error error") { expected[host_id] = true }
    if histories[host_id].ends_with("ok ok ok") { expected[host_id] = false }
    expect [marks.down_for.has(0), marks.down_for.has(1)] == expected
  }
}
