// Scores decay on time, even on a volume that's busy.
import tasks
import server/scenarios { Reply, becomes_true, kill, start, wait }
import server/test_db
import /src/main { with_server }
import ./helpers/replies { ids_in, paths_in, score_of_a }
import ./helpers/requests { dispatch, pin, probe, report, submit, three_errors, unpin, write_to }
import ./helpers/site { Site, set_up }
import ./helpers/timing { after, hold_volumes }

with main

// The decay job passes over a volume that's locked, as a busy one always is. This makes a request
// 11 seconds from now, on a volume that has been locked since before its next decay was due.
fn when_too_busy_to_decay(request: fn() -> Reply) -> Reply {
  wait(9s)
  (_, reply) = tasks.all(() => hold_volumes(2500ms), () => after(2s, () => request()))

  reply
}

test "a score decays on schedule, and catches up on time that the server was down" {
  with_server(() => {
    Site { ann, db1, db2: _ } = set_up()
    _ = (submit(db1, [write_to(1)]), dispatch(db1), report(db1, 1, "error"))
    wait(9s)
    expect score_of_a(ann) == 50_000
    wait(3s)
    expect score_of_a(ann) == 43_750
    wait(10s)
    expect score_of_a(ann) == 38_281

    kill()
    wait(25m)
    start([])
    expect becomes_true(5s, () => score_of_a(ann) == 0)
    expect test_db.rows("select id from volume where decays_at is not null").is_empty()
  })
}

test "what a probe charged decays too, and its mark doesn't" {
  with_server(() => {
    Site { ann, db1, db2: _ } = set_up()
    _ = probe(db1, three_errors("b"))
    wait(12s)
    expect paths_in(ann.get("/volumes/1")) == "a up 0, b down 131250"
  })
}

test "a drain is called off once the errors that began it have decayed" {
  with_server(() => {
    db1 = set_up().db1
    _ = (submit(db1, [write_to(1), write_to(2), write_to(3)]), dispatch(db1))
    _ = (report(db1, 1, "error"), report(db1, 2, "error"))
    expect ids_in(dispatch(db1)).is_empty()
    wait(12s)
    resumed = dispatch(db1)
    expect ids_in(resumed) == [1, 2] and resumed.text_at("volume.active_path") == "a"
  })
}

test "a report and the decay job that wait for one volume each count once" {
  with_server(() => {
    Site { ann, db1, db2: _ } = set_up()
    _ = (submit(db1, [write_to(1), write_to(2)]), dispatch(db1), report(db1, 1, "error"))
    reply = when_too_busy_to_decay(() => report(db1, 2, "error"))
    expect reply.json_at("recorded") == "[2]"
    wait(3s)
    expect score_of_a(ann) == 43_750 + 50_000
    wait(8s)
    expect score_of_a(ann) == 82_031
  })
}

test "a drain is called off on time, even if the volume is too busy for the decay job" {
  with_server(() => {
    db1 = set_up().db1
    _ = (submit(db1, [write_to(1), write_to(2), write_to(3)]), dispatch(db1))
    _ = (report(db1, 1, "error"), report(db1, 2, "error"))
    expect ids_in(when_too_busy_to_decay(() => dispatch(db1))) == [1, 2]
  })
}

test "lifting a busy volume's pin doesn't move it for errors that have decayed" {
  with_server(() => {
    Site { ann, db1, db2: _ } = set_up()
    _ = (pin(ann, "a"), submit(db1, [write_to(1), write_to(2)]), dispatch(db1))
    _ = (report(db1, 1, "error"), report(db1, 2, "error"))
    expect when_too_busy_to_decay(() => unpin(ann)).text_at("active_path") == "a"
  })
}
