// Submitting, dispatching and reporting on commands, and the drain before a move.
import tasks
import server/scenarios { kill, start }
import /src/main { with_server }
import ./helpers/replies { ids_in }
import ./helpers/requests { barrier, dispatch, pin, report, submit, write_to }
import ./helpers/site { Site, set_up }

with main

test "a flaky path drains before the queue moves, and the barrier holds throughout" {
  with_server(() => {
    Site { ann, db1, db2: _ } = set_up()
    queued = submit(db1, [write_to(9), write_to(5), write_to(7), write_to(1), barrier, write_to(0)])
    expect queued.status() == 201 and queued.json_at("ids") == "[1,2,3,4,5,6]"
    expect ids_in(dispatch(db1, 3)) == [1, 2, 3]
    expect report(db1, 1, "error").json_at("volume.draining_to") == "null"
    expect report(db1, 2, "error").text_at("volume.draining_to") == "b"
    expect ids_in(dispatch(db1)).is_empty()

    summary = ann.get("/volumes")
    expect summary.text_at("items.0.active_path") == "a"
    expect summary.int_at("items.0.in_flight") == 1 and summary.int_at("items.0.queued") == 5

    expect report(db1, 3, "ok").text_at("volume.active_path") == "b"
    expect ids_in(ann.get("/volumes/1")) == [4, 2, 1, 5, 6]
    expect ids_in(dispatch(db1)) == [4, 2, 1]
    _ = (report(db1, 4, "ok"), report(db1, 2, "ok", 2))
    expect ids_in(dispatch(db1)).is_empty()
    _ = report(db1, 1, "ok", 2)
    expect ids_in(dispatch(db1)) == [5]
    _ = report(db1, 5, "ok")
    expect dispatch(db1).json_at("commands.0.operation") == write_to(0)
  })
}

test "a malformed command or report is refused" {
  with_server(() => {
    db1 = set_up().db1
    for operation in [
      write_to(-1),
      write_to(1 << 52),
      `{"kind":"write","count":1}`,
      `{"kind":"write","block":1,"count":0}`,
      `{"kind":"trim"}`,
    ] {
      expect submit(db1, [write_to(1), copy operation]).status() == 400
    }

    // It has no key.
    expect db1.post("/host/volumes/1/commands", `{"operations":[]}`).status() == 400
    expect dispatch(db1, 0).status() == 400
    expect report(db1, 1, "ok", latency_us: -1).status() == 400
    expect ids_in(db1.get("/host/volumes/1/commands")).is_empty()
  })
}

test "hosts that submit at once get their own ids, and each batch stays together" {
  with_server(() => {
    Site { ann: _, db1, db2 } = set_up()
    clients = [db1, db2]
    batches = tasks.map_index(4, i => submit(clients[i % 2], [write_to(1), barrier]).json_at("ids"))
    expect batches.sorted() == ["[1,2]", "[3,4]", "[5,6]", "[7,8]"]
  })
}

test "a drain outlasts a crash" {
  with_server(() => {
    Site { ann, db1, db2: _ } = set_up()
    _ = (submit(db1, [write_to(1), write_to(2)]), dispatch(db1, 1), pin(ann, "b"))
    kill()
    start([])
    expect ids_in(dispatch(db1)).is_empty()
    expect report(db1, 1, "ok").text_at("volume.active_path") == "b"
  })
}
