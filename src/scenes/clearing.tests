// Clearing a dead host's commands.
import tasks
import server/scenarios { anonymous, kill, start }
import /src/main { with_server }
import ./helpers/replies { ids_in, is_refused, states_in }
import ./helpers/requests {
  add_host, add_key, add_volume, barrier, clear, dispatch, pin, replace_key, report,
  revoke_oldest_key, submit, with_key, write_to,
}
import ./helpers/site { Site, set_up, three_paths, with_db2_dead }
import ./helpers/timing { after, hold_volumes }

with main

// Clears db2 while it's being given a key, with which it goes straight back to work.
fn Site.race_clear_with_new_key(self, delay: Duration) {
  (cleared, (listed, ids)) = tasks.all(
    () => clear(@ann, 2),
    () => after(delay, () => {
      revived = with_key("db2", add_key(@ann, 2))
      (revived.get("/host/volumes/1/commands"), submit(revived, [write_to(2)]).json_at("ids"))
    }),
  )

  // Nothing that the host has seen or sent under a working key is then taken from it.
  expect ids == "[2]" and ids_in(@ann.get("/volumes/1")) == ids_in(listed) + [2]
  expect cleared.status() == if ids_in(listed).is_empty() { 200 } else { 409 }
}

test "a host with no key is cleared at no cost to any path, and can work again" {
  with_server(() => {
    Site { ann, db1: live, db2: dead } = set_up()
    _ = add_volume(ann, "logs", [2])
    _ = submit(dead, [barrier], "1", volume_id: 2)
    logs = ann.get("/volumes/2")
    expect states_in(logs) == "1 queued"

    _ = submit(dead, [write_to(1), write_to(2), barrier, write_to(3), barrier])
    expect ids_in(dispatch(dead)) == [1, 2]
    _ = submit(live, [write_to(50)])
    (before, listed) = (ann.get("/volumes/1"), dead.get("/host/volumes/1/commands"))
    refused = clear(ann, 2)
    expect refused.status() == 409 and refused.contains("host_has_keys")
    expect ann.get("/volumes/1").body == before.body and ids_in(before).size == 6

    revoke_oldest_key(ann, 2)
    reply = clear(ann, 2)
    expect reply.status() == 200 and reply.json_at("cleared") == listed.json_at("commands")
    expect states_in(reply, "cleared") == "1 in_flight, 2 in_flight, 3 queued, 4 queued, 5 queued"
    expect reply.int_at("cleared.0.attempt") == 1 and reply.int_at("cleared.1.attempt") == 1
    expect reply.json_at("volume") == listed.json_at("volume")
    after = ann.get("/volumes/1")
    expect after.text_at("active_path") == "a" and ids_in(after) == [6]
    expect after.int_at("paths.0.score") == 0 and after.int_at("paths.1.score") == 0
    expect ids_in(dispatch(live)) == [6] and clear(ann, 2).json_at("cleared") == "[]"

    expect ann.get("/volumes/2").body == logs.body
    revived = with_key("db2", add_key(ann, 2))
    expect report(revived, 1, "ok").json_at("recorded") == "[]"
    expect submit(revived, [barrier]).json_at("ids") == "[7]"
  })
}

test "only an administrator clears a host, and only one that's attached" {
  with_server(() => {
    Site { ann, db1, db2: _ } = set_up()
    revoke_oldest_key(ann, 2)
    expect clear(db1, 2).status() == 401 and clear(anonymous(), 2).status() == 401
    expect clear(ann, 2, volume_id: 2).status() == 404 and clear(ann, 3).status() == 404
    expect clear(ann, add_host(ann, "db3")).status() == 404
    _ = add_key(ann, 3)
    expect clear(ann, 3).status() == 404
  })
}

test "a host isn't cleared until its last key is revoked" {
  with_server(() => {
    ann = set_up().ann
    old_id = ann.get("/hosts/2/keys").text_at("items.0.id")
    new_id = replace_key(ann, 2, old_id).text_at("id")
    (first, last) = each((copy old_id, copy new_id), (copy new_id, copy old_id))
    expect ann.delete("/hosts/2/keys/{first}").status() == 204 and clear(ann, 2).status() == 409
    expect ann.delete("/hosts/2/keys/{last}").status() == 204 and clear(ann, 2).status() == 200
  })
}

test "clearing a host that ends a drain moves the volume" {
  with_server(() => {
    Site { ann, db1: live, db2: dead } = set_up()
    _ = (submit(dead, [write_to(1)]), dispatch(dead), submit(live, [write_to(90), write_to(20)]))
    expect pin(ann, "b").text_at("draining_to") == "b"
    revoke_oldest_key(ann, 2)
    reply = clear(ann, 2)
    expect reply.text_at("volume.active_path") == "b"
    expect reply.json_at("volume.draining_to") == "null"
    expect ids_in(ann.get("/volumes/1")) == [3, 2]
  })
}

test "a cleared barrier holds through a restart and a retry, and then goes by itself" {
  with_server(() => {
    Site { ann, db1: live, db2: dead } = set_up()
    _ = (submit(live, [write_to(1)]), dispatch(live))
    _ = (submit(dead, [barrier, write_to(2)]), submit(live, [write_to(9)]))
    revoke_oldest_key(ann, 2)
    expect states_in(clear(ann, 2), "cleared") == "2 queued, 3 queued"
    expect states_in(ann.get("/volumes/1")) == "1 in_flight, 2 cleared, 4 queued"
    expect clear(ann, 2).json_at("cleared") == "[]"

    kill()
    start([])
    expect states_in(ann.get("/volumes/1")) == "1 in_flight, 2 cleared, 4 queued"
    expect ann.get("/volumes").int_at("items.0.queued") == 2
    expect ids_in(dispatch(live)).is_empty()
    revived = with_key("db2", add_key(ann, 2))
    expect states_in(revived.get("/host/volumes/1/commands")) == "2 cleared"

    _ = report(live, 1, "error")
    retried = dispatch(live)
    expect ids_in(retried) == [1] and retried.int_at("commands.0.attempt") == 2
    _ = report(live, 1, "ok", 2)
    expect states_in(ann.get("/volumes/1")) == "4 queued" and ids_in(dispatch(live)) == [4]
  })
}

test "cleared barriers count toward the queue's limit until they go" {
  with_server(() => {
    Site { ann, db1: live, db2: dead } = set_up(three_paths)
    _ = (submit(live, [write_to(1)]), submit(dead, List.filled(999, copy barrier)))
    revoke_oldest_key(ann, 2)
    expect clear(ann, 2).int_at("cleared.size") == 999
    expect is_refused(submit(live, [write_to(2)]), 409, "queue_full")

    expect ids_in(dispatch(live)) == [1] and report(live, 1, "ok").json_at("recorded") == "[1]"
    expect ids_in(ann.get("/volumes/1")).is_empty()
    next = submit(live, [write_to(2)])
    expect next.status() == 201 and next.json_at("ids") == "[1001]"
  })
}

// ## Races

test "a clear that races with a new key comes before it, or is refused" {
  with_server(() => {
    site = with_db2_dead()
    simulate(only: [], () => site.race_clear_with_new_key(0s))
  })
}

// With no pins ahead of it the clear keeps trying the volume's lock, and with two it waits in line.
test "a host that gets a key while its clear is waiting isn't cleared afterward" {
  with_server(() => {
    site = with_db2_dead()
    pins = each(0, 2)
    _ = tasks.all(
      () => hold_volumes(2500ms),
      () => after(100ms, () => tasks.map_index(pins, _ => pin(site.ann, "a"))),
      () => after(500ms, () => site.race_clear_with_new_key(500ms)),
    )
  })
}

test "clears that race with another host's report list each command once, and leave no barrier" {
  with_server(() => {
    Site { ann, db1: live, db2: dead } = set_up()
    _ = (submit(live, [write_to(1)]), dispatch(live))
    _ = (submit(dead, [barrier, write_to(2)]), submit(live, [write_to(9)]))
    revoke_oldest_key(ann, 2)
    (lists, _) = simulate(
      only: [],
      () => tasks.all(
        () => tasks.map_index(2, _ => states_in(clear(ann, 2), "cleared")),
        () => report(live, 1, "ok"),
      ),
    )

    expect lists.sorted() == ["", "2 queued, 3 queued"]
    expect states_in(ann.get("/volumes/1")) == "4 queued"
  })
}
