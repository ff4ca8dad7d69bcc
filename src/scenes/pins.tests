// Pinning a volume to a path.
import tasks
import /src/main { with_server }
import ./helpers/replies { ids_in }
import ./helpers/requests { dispatch, pin, report, submit, unpin, write_to }
import ./helpers/site { Site, set_up }

with main

test "a pin waits for every host's commands, and holds until it's lifted" {
  with_server(() => {
    Site { ann, db1, db2 } = set_up()
    _ = (submit(db1, [write_to(1)]), submit(db2, [write_to(2)]), dispatch(db1), dispatch(db2))
    expect pin(ann, "b").text_at("draining_to") == "b"
    expect report(db1, 1, "error").text_at("volume.active_path") == "a"
    expect ids_in(dispatch(db1)).is_empty()
    expect report(db2, 2, "ok").text_at("volume.active_path") == "b"

    expect ids_in(dispatch(db1)) == [1]
    expect report(db1, 1, "error", 2, latency_us: 30_000_000).text_at("volume.active_path") == "b"
    expect unpin(ann).text_at("active_path") == "a"
  })
}

test "only an administrator pins, and only to one of the volume's paths" {
  with_server(() => {
    Site { ann, db1, db2: _ } = set_up()
    expect pin(db1, "b").status() == 401 and unpin(db1).status() == 401
    expect pin(ann, "z").status() == 400
    expect unpin(ann, volume_id: 2).status() == 404
    expect ann.get("/volumes/1").json_at("pinned_path") == "null"
  })
}

test "when a pin races with dispatches, nothing is sent twice or left on the old path" {
  with_server(() => {
    Site { ann, db1, db2: _ } = set_up()
    _ = submit(db1, [write_to(1), write_to(2), write_to(3), write_to(4)])
    replies = simulate(only: [], () => tasks.map_index(4, i => if i == 1 {
      pin(ann, "b")
    } else {
      dispatch(db1, 1)
    }))

    now = ann.get("/volumes/1")
    var sent = List<Int>()
    for i, reply in replies {
      if i == 1 or ids_in(reply).is_empty() { continue }
      expect reply.text_at("volume.active_path") == now.text_at("active_path")
      sent.append(ids_in(reply))
    }

    expect sent.sorted() == List.filled_by(sent.size, at => at + 1)
    expect ann.get("/volumes").int_at("items.0.in_flight") == sent.size
    expect now.text_at("pinned_path") == "b"
  })
}
