// Requests that are under way when their session or key ends.
import tasks
import server/scenarios { Reply, TestClient, move_clock }
import /src/main { with_server }
import ./helpers/handover { Ending, Handover, before_handover }
import ./helpers/replies { ids_in, saved_rows }
import ./helpers/requests {
  add_colleague, add_key, add_volume, barrier, clear, disable, enable, end_sessions, log_in, pin,
  remove, revoke_oldest_key, set_paths, submit, try_login,
}
import ./helpers/site { Site, routes_of_hosts, set_up, three_paths }
import ./helpers/timing { after, hold, hold_volumes }

with main

// The routes that take the caller's password.
type PasswordRoute = add_key | add_colleague | remove | end_sessions | change_password

// Returns the reply to ann's right password, and the status that it has while her session lasts.
fn give_password(ann: TestClient, route: PasswordRoute) -> (Reply, Int) {
  same = `{"password":"the password of ann","new_password":"the password of ann"}`
  match route {
    :add_key => (add_key(ann, 1), 201)
    :add_colleague => (add_colleague(ann, "colleague{Random.below(1 << 60)}"), 201)
    :remove => (remove(ann, "nobody"), 404)
    :end_sessions => (end_sessions(ann, "nobody"), 404)
    :change_password => (ann.put("/password", same), 200)
  }
}

// Makes a change while its session or key is being ended. Once the ending has been answered,
// nothing more may be saved, and the change's reply has to say whether it was.
fn Handover.race(self, ending: Ending, delay: Duration) {
  (reply, when_ended) = tasks.all(
    () => if ending == :by_revoking { submit(@site.db1, [barrier]) } else { pin(@site.ann, "b") },
    () => after(delay, () => {
      @end(ending)
      saved_rows()
    }),
  )

  expect saved_rows() == when_ended
  volume = @bo.get("/volumes/1")
  is_saved = volume.text_at("pinned_path") == "b" or ids_in(volume).size == 3
  expect if is_saved { reply.status() is 200 | 201 } else { reply.status() == 401 }
}

test "a slow request is accepted, as long as its session or key lasts" {
  with_server(() => {
    Site { ann, db1, db2: _ } = set_up()
    slow_ann = ann.with_slow_body(2s)
    expect pin(slow_ann, "b").status() == 200 and add_key(slow_ann, 1).status() == 201
    expect add_colleague(slow_ann, "bo").status() == 201
    expect submit(db1.with_slow_body(2s), [barrier]).status() == 201
  })
}

test "a request that's still arriving when its session ends changes nothing" {
  with_server(() => {
    handover = before_handover()
    (ann, bo_id) =
      (handover.site.ann.with_slow_body(2900ms), handover.bo.get("/admins").text_at("items.1.id"))
    ending = each(Ending.by_colleague, :by_logout, :by_new_password, :by_logins, :by_removal)
    revoke_oldest_key(handover.bo, 2)

    // A removal takes away ann's own row, and no other.
    before =
      saved_rows().filter(row => ending != :by_removal or row != [some(copy handover.ann_id)])
    (replies, _) = tasks.all(
      () => tasks.map_index(14, i => match i {
        0 => pin(ann, "b")
        1 => ann.call("DELETE", "/volumes/1/pin", "\{}")
        2 => ann.post("/hosts", `{"name":"db3"}`)
        3 => add_volume(ann, "logs", [1])
        4 => add_key(ann, 1)
        5 => ann.call("DELETE", "/hosts/1/keys/{handover.key_id}", "\{}")
        6 => add_colleague(ann, "cy")
        7 => end_sessions(ann, bo_id)
        8 => ann.post("/volumes/1/hosts/2/clear", "\{}")
        9 => remove(ann, bo_id)
        10 => disable(ann, "b")
        11 => enable(ann, "b")
        12 => set_paths(ann, "a c")
        else => ann.put(
          "/password",
          `{"password":"the password of ann","new_password":"a thief chose this"}`,
        )
      }),
      () => after(500ms, () => handover.end(ending)),
    )

    expect replies.map(reply => reply.status()) == List.filled(14, 401)
    expect saved_rows() == before and handover.bo.get("/admins").status() == 200
    expect try_login("ann", "a thief chose this").status() == 401
  })
}

test "a right password whose session has just been ended gets 401, and isn't held against anyone" {
  with_server(() => {
    handover = before_handover()
    (replies, _) = tasks.all(
      () => tasks.map_index(12, _ => add_key(handover.site.ann.with_slow_body(2s), 1)),
      () => after(1s, () => handover.end(:by_colleague)),
    )

    expect replies.map(reply => reply.status()) == List.filled(12, 401)
    began = Clock.monotonic()
    expect add_key(log_in("ann"), 1).status() == 201 and Clock.monotonic() - began < 1s
  })
}

test "whenever its session is ended, a request with the right password is served or gets 401" {
  set_time_limit(120s)
  with_server(() => {
    handover = before_handover()
    route = each(PasswordRoute.all)
    var served = 0, refused = 0
    for step in 0..60 {
      ann = log_in("ann")
      (_, (reply, usual)) = tasks.all(
        () => after(20ms, () => handover.end(:by_colleague)),
        () => after(1500us * step, () => give_password(ann, route)),
      )

      expect reply.status() == usual or reply.status() == 401
      if reply.status() == 401 { refused += 1 } else { served += 1 }
    }

    expect served > 0 and refused > 0
    expect handover.bo.get("/hosts/1/keys").int_at("items.size")
      == 1 + if route == :add_key { served } else { 0 }
  })
}

test "a request that's still arriving when its key is revoked changes nothing" {
  with_server(() => {
    handover = before_handover()
    slow = Site { ..handover.site, db1: handover.site.db1.with_slow_body(2s) }
    (replies, before) = tasks.all(
      () => tasks.map_index(routes_of_hosts.size, at => slow.change(routes_of_hosts[at])),
      () => after(1s, () => {
        handover.end(:by_revoking)
        saved_rows()
      }),
    )

    expect replies.all(reply => reply.status() == 401) and saved_rows() == before
  })
}

test "a change that's waiting for its volume isn't saved after its session or key has ended" {
  with_server(() => {
    handover = before_handover()
    ending = each(Ending.all)
    _ = tasks.all(() => hold_volumes(5s), () => after(500ms, () => handover.race(ending, 500ms)))
  })
}

test "however a session ends, and whatever its change is waiting for, that isn't saved afterward" {
  set_time_limit(120s)
  with_server(() => {
    handover = before_handover()
    ann = handover.site.ann
    revoke_oldest_key(ann, 2)
    ending = each(Ending.by_colleague, :by_logout, :by_new_password, :by_logins, :by_removal)
    (_, replies, when_ended) = tasks.all(
      () => hold(3s, "lock table volume, host in exclusive mode"),
      () => after(100ms, () => tasks.map_index(5, i => match i {
        0 => ann.post("/hosts", `{"name":"db3"}`)
        1 => add_volume(ann, "logs", [1])
        2 => add_key(ann, 1)
        3 => set_paths(ann, "a c")
        else => clear(ann, 2)
      })),
      () => after(500ms, () => {
        handover.end(ending)
        saved_rows()
      }),
    )

    expect saved_rows() == when_ended and ann.get("/admins").status() == 401
    expect replies.all(reply => reply.status() is 200 | 201 | 401)
  })
}

test "a pin that's waiting when a 21st login ends its session isn't saved afterward" {
  with_server(() => {
    ann = set_up(three_paths).ann
    _ = add_colleague(ann, "bo")
    bo = log_in("bo")
    (_, pinned, when_ended) = tasks.all(
      () => hold_volumes(6s),
      () => after(100ms, () => pin(bo, "b")),
      () => after(500ms, () => {
        for _ in 0..20 { _ = log_in("bo") }
        expect bo.get("/admins").status() == 401
        ann.get("/volumes/1").json_at("pinned_path")
      }),
    )

    expect ann.get("/volumes/1").json_at("pinned_path") == when_ended
    expect pinned.status() == if when_ended == "null" { 401 } else { 200 }
  })
}

test "a waiting pin isn't saved once its session has been refused for being a week old" {
  with_server(() => {
    ann = set_up().ann
    for _ in 0..20 {
      move_clock(8h)
      _ = ann.get("/admins")
    }

    move_clock(8h - 5s)
    (_, pinned, listed) = tasks.all(
      () => hold_volumes(10s),
      () => after(100ms, () => pin(ann, "b")),
      () => after(7s, () => ann.get("/admins")),
    )

    expect listed.status() == 401 and pinned.status() == 401
    expect log_in("ann").get("/volumes/1").json_at("pinned_path") == "null"
  })
}

test "a change that races with the end of its session or key is saved before it, or not at all" {
  with_server(() => {
    handover = before_handover()
    ending = each(Ending.by_colleague, :by_removal, :by_revoking)
    simulate(only: [], () => handover.race(ending, 0s))
  })
}
