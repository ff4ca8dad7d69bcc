// Changes that wait for a volume that's locked, while others are served.
import random
import tasks
import server/scenarios { TestClient, wait }
import server/test_db
import /src/main { with_server }
import ./helpers/handover { Ending, before_handover }
import ./helpers/replies { ids_in }
import ./helpers/requests {
  add_host, add_key, add_volume, barrier, dispatch, pin, revoke_oldest_key, submit, with_key,
  write_to,
}
import ./helpers/site { Site, Target, VolumeRoute, set_up, three_paths }
import ./helpers/timing { after, hold_volumes, within_a_second }

with main

// Afterward db1 is on volumes 1 to `last` + 1, db2 shares the last of those, and the next is db2's.
fn add_volumes(ann: TestClient, last: Int) {
  for id in 2..=last + 2 {
    host_ids: List<Int> = if id <= last { [1] } else if id == last + 1 { [1, 2] } else { [2] }
    expect add_volume(ann, "data{id}", host_ids, three_paths).int_at("id") == id
  }
}

fn count_commands_of_db1() -> List<List<Text?>> {
  test_db.rows("select count(*) from command where host_id = 1")
}

// There are more of them than the server has connections to the database.
test "changes that are waiting for one volume hold up no other" {
  with_server(() => {
    site = set_up()
    host_id = add_host(site.ann, "db3")
    _ = add_volume(site.ann, "logs", [host_id])
    db3 = with_key("db3", add_key(site.ann, host_id))
    revoke_oldest_key(site.ann, 2)
    route = each(VolumeRoute.all)
    (_, replies, _) = tasks.all(
      () => hold_volumes(2500ms),
      () => after(100ms, () => tasks.map_index(20, _ => site.change(route))),
      () => after(1s, () => {
        began = Clock.monotonic()
        expect db3.post("/host/volumes/2/reports", `{"reports":[]}`).status() == 200
        expect pin(site.ann, "b", volume_id: 2).status() == 200
        expect site.ann.get("/volumes/1").status() == 200

        // Nor can a host that isn't attached tell that it's busy.
        expect dispatch(db3).status() == 404
        expect Clock.monotonic() - began < 500ms
      }),
    )

    expect replies.all(reply => reply.status() is 200 | 201)
  })
}

test "a change that gets no turn in 25 seconds is refused, and can be sent again" {
  with_server(() => {
    Site { ann, db1, db2: _ } = set_up()
    (_, replies) = tasks.all(
      () => hold_volumes(27s),
      () => after(100ms, () => tasks.map_index(3, i => submit(db1, [barrier], "{i}"))),
    )

    expect replies.map(reply => reply.status()).sorted() == [201, 201, 503]
    expect ids_in(ann.get("/volumes/1")) == [1, 2]
    for i in 0..3 { expect submit(db1, [barrier], "{i}").status() == 201 }
    expect ids_in(ann.get("/volumes/1")) == [1, 2, 3]
  })
}

test "revoking the key of a host that's waiting for a stuck volume holds up no other host" {
  with_server(() => {
    Site { ann, db1, db2 } = set_up(three_paths)
    add_volumes(ann, 13)
    is_shared = each(true, false)
    (_, first, when_revoked, (others, _)) = tasks.all(
      () => hold_volumes(6s),
      () => after(400ms, () => submit(db1, [write_to(1)])),
      () => after(800ms, () => {
        revoke_oldest_key(ann, 1)
        count_commands_of_db1()
      }),
      () => tasks.all(
        () => after(1200ms, () => if is_shared {
          tasks.map_index(2, _ => submit(db1, [write_to(1)], volume_id: 14))
        } else {
          tasks.map_index(12, i => dispatch(db1, 1, volume_id: 2 + i))
        }),
        () => after(1600ms, () => {
          id = if is_shared { 14 } else { 15 }
          expect within_a_second(() => submit(db2, [write_to(1)], volume_id: id)).status() == 201
        }),
      ),
    )

    statuses = [first.status()] + others.map(reply => reply.status())
    expect statuses.all(status => status is 200 | 201 | 401)
    expect when_revoked == [[some("{statuses.count(status => status == 201)}")]]
    expect count_commands_of_db1() == when_revoked
  })
}

test "fifty stuck volumes hold up no other, and their changes go through once they're free" {
  set_time_limit(120s)
  with_server(() => {
    Site { ann, db1, db2 } = set_up(three_paths)
    add_volumes(ann, 50)
    (_, replies, _) = tasks.all(
      () => hold_volumes(5s, last: 50),
      () => after(
        100ms,
        () => tasks.map_index(100, i => submit(db1, [write_to(1)], volume_id: 1 + i / 2)),
      ),
      () => after(200ms, () => {
        expect within_a_second(() => submit(db2, [write_to(1)], volume_id: 52)).status() == 201
        expect within_a_second(() => pin(ann, "b", volume_id: 52)).status() == 200
      }),
    )

    expect replies.all(reply => reply.status() == 201)
    listed = ann.get("/volumes")
    for at in 0..50 { expect listed.int_at("items.{at}.queued") == 2 }
  })
}

test "changes to a volume that stays stuck get 503, save nothing, and can be sent again" {
  with_server(() => {
    Site { ann, db1, db2: _ } = set_up(three_paths)
    (_, replies) = tasks.all(
      () => hold_volumes(35s),
      () => after(100ms, () => tasks.map_index(4, i => submit(db1, [write_to(i)], "{i}"))),
    )

    expect replies.map(reply => reply.status()) == [503, 503, 503, 503]
    expect ids_in(ann.get("/volumes/1")).is_empty()
    for i in 0..4 { expect submit(db1, [write_to(i)], "{i}").status() == 201 }
    expect ids_in(ann.get("/volumes/1")) == [1, 2, 3, 4]
  })
}

test "changes that waited for a stuck volume are made in the order that they came" {
  with_server(() => {
    Site { ann, db1, db2: _ } = set_up(three_paths)
    (_, ids, _) = tasks.all(
      () => hold_volumes(3s + 37ms * each(0..6)),
      () => tasks.map_index(8, i => after(400ms * (i + 1), () => {
        submit(db1, [write_to(1)]).int_at("ids.0")
      })),
      () => tasks.map_index(3, i => after(400ms * (i + 1), () => pin(ann, three_paths[i]))),
    )

    expect ids == [1, 2, 3, 4, 5, 6, 7, 8] and ann.get("/volumes/1").text_at("pinned_path") == "c"
  })
}

// Ann and db1 keep sending changes, to stuck volumes and to others, before and after the ending.
test "whichever changes are waiting, and whatever is being ended, other volumes are served" {
  set_time_limit(120s)
  with_server(() => {
    handover = before_handover()
    Site { ann, db1: _, db2 } = handover.site
    add_volumes(ann, 20)
    (ending, stuck) = (each(Ending.all), each(1, 20))
    var rng = random.new(Int(ending) * 100 + stuck)
    changes = List.filled_by(80, i => {
      volume_id = 1 + if i < 20 { i % stuck } else { rng.below(21) }
      route = VolumeRoute.all[rng.below(VolumeRoute.all.size)]
      (route, Target { volume_id, pinned: "b", spare: "c", cleared_host: 1 })
    })

    (_, replies, _, _) = tasks.all(
      () => hold_volumes(4s, last: stuck),
      () => tasks.map_index(80, i => after(100ms + 20ms * i, () => {
        handover.site.change(changes[i].0, changes[i].1)
      })),
      () => after(600ms, () => handover.end(ending)),
      () => for _ in 0..4 {
        wait(600ms)
        for id in [21, 22] {
          expect within_a_second(() => submit(db2, [write_to(1)], volume_id: id)).status() == 201
          expect within_a_second(() => pin(handover.bo, "b", volume_id: id)).status() == 200
        }
      },
    )

    expect replies.all(reply => reply.status() < 500)
  })
}
