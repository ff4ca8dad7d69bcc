// Disabling and enabling a path.
import tasks
import server/scenarios { kill, start }
import /src/main { with_server }
import ./helpers/replies { ids_in, is_refused, paths_in, paths_up, routing_of }
import ./helpers/requests {
  disable, dispatch, enable, pin, probe, report, submit, three_errors, unpin, write_to,
}
import ./helpers/site { Site, set_up, three_paths }

with main

test "a disabled path is drained and left, and isn't used again until it's enabled" {
  with_server(() => {
    Site { ann, db1, db2: _ } = set_up()
    _ = (submit(db1, [write_to(1), write_to(90), write_to(20)]), dispatch(db1, 1))
    expect disable(ann, "a").body
      == `{"id":1,"active_path":"a","pinned_path":null,"draining_to":"b"}`
    kill()
    start([])
    expect ids_in(dispatch(db1)).is_empty() and paths_up(ann) == 1
    expect report(db1, 1, "ok").text_at("volume.active_path") == "b"
    expect ids_in(dispatch(db1)) == [3, 2]

    _ = (report(db1, 2, "error"), report(db1, 3, "error"))
    expect paths_in(ann.get("/volumes/1")) == "a disabled 0, b up 100000"
    expect is_refused(pin(ann, "a"), 409, "path_not_up")
    expect enable(ann, "a").text_at("active_path") == "a" and paths_up(ann) == 2
  })
}

test "neither the pinned path nor the last one that's up can be disabled" {
  with_server(() => {
    ann = set_up().ann
    expect disable(ann, "b").status() == 200 and is_refused(disable(ann, "a"), 409, "last_path")
    _ = pin(ann, "a")
    before = ann.get("/volumes/1").body
    expect is_refused(disable(ann, "a"), 409, "path_pinned")
    expect disable(ann, "b").status() == 200 and enable(ann, "a").status() == 200
    expect ann.get("/volumes/1").body == before
  })
}

test "disabling the path of a volume whose pinned one is down halts it, until the pin is lifted" {
  with_server(() => {
    Site { ann, db1, db2: _ } = set_up(three_paths)
    _ = (submit(db1, [write_to(1), write_to(2)]), dispatch(db1, 1), pin(ann, "b"))
    _ = (probe(db1, three_errors("b")), report(db1, 1, "ok"))
    disabled = disable(ann, "a")
    expect disabled.status() == 200
    expect disabled.body == `{"id":1,"active_path":"a","pinned_path":"b","draining_to":null}`
    expect ids_in(dispatch(db1)).is_empty()

    expect unpin(ann).text_at("active_path") == "c"
    expect ids_in(dispatch(db1)) == [2]
  })
}

test "only an administrator disables or enables, and only one of the volume's paths" {
  with_server(() => {
    Site { ann, db1, db2: _ } = set_up(three_paths)
    expect is_refused(disable(ann, "z"), 400, "unknown_path")
    expect is_refused(enable(ann, "z"), 400, "unknown_path")
    expect disable(db1, "b").status() == 401 and enable(db1, "b").status() == 401
    expect ann.post("/volumes/2/{each("disable", "enable")}", `{"path":"a"}`).status() == 404
    expect paths_in(ann.get("/volumes/1")) == "a up 0, b up 0, c up 0"
  })
}

// ## Races

test "when both paths are disabled at once, one is refused, and the volume is on that one" {
  with_server(() => {
    ann = set_up().ann
    (a, b) = simulate(only: [], () => tasks.all(() => disable(ann, "a"), () => disable(ann, "b")))
    (accepted, refused, kept) = if a.status() == 200 { (a, b, "b") } else { (b, a, "a") }
    expect accepted.status() == 200 and is_refused(refused, 409, "last_path")
    expect ann.get("/volumes/1").text_at("active_path") == kept and paths_up(ann) == 1
  })
}

test "a pin that races with a disabling never leaves the volume on a disabled path" {
  with_server(() => {
    ann = set_up().ann
    (pinned, disabled) =
      simulate(only: [], () => tasks.all(() => pin(ann, "b"), () => disable(ann, "b")))
    if pinned.status() == 200 {
      expect is_refused(disabled, 409, "path_pinned") and routing_of(ann) == ("b", none)
    } else {
      expect is_refused(pinned, 409, "path_not_up") and routing_of(ann) == ("a", none)
      expect disabled.status() == 200
    }
  })
}
