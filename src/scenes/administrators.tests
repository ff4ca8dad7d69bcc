// Signing in, sessions, and adding and removing colleagues.
import tasks
import server/scenarios { anonymous, as_user, move_clock, start }
import /src/main { with_server }
import ./helpers/handover { before_handover }
import ./helpers/replies { is_refused, names_in }
import ./helpers/requests {
  add_colleague, add_host, add_volume, barrier, clear, dispatch, end_sessions, log_in, password_of,
  pin, remove, revoke_oldest_key, submit, try_login, with_key,
}
import ./helpers/site { Site, set_up }

with main

fn restart_with_admin(name: Str) {
  start(["ADMIN_NAME={name}", "ADMIN_PASSWORD={password_of(name)}"])
}

// ## Sessions

test "the first administrator signs in, but only with their password" {
  with_server(() => {
    expect try_login("ann", "a wrong guess").status() == 401
    expect try_login("bo", password_of("ann")).status() == 401
    expect try_login("ann", password_of("ann")).text_at("token") != ""
  })
}

test "a logout ends one session, and a new password ends the rest" {
  with_server(() => {
    (laptop, phone, tablet) = (log_in("ann"), log_in("ann"), log_in("ann"))
    expect tablet.post("/logout", "").status() == 204 and tablet.get("/admins").status() == 401

    body = `{"password":"the password of ann","new_password":"one that's newer"}`
    renewed = as_user("ann").with_login(laptop.put("/password", body))
    expect renewed.get("/admins").status() == 200 and phone.get("/admins").status() == 401
    expect try_login("ann", password_of("ann")).status() == 401
    expect try_login("ann", "one that's newer").status() == 200
  })
}

test "a session ends after 12 idle hours" {
  with_server(() => {
    (laptop, phone) = (log_in("ann"), log_in("ann"))
    move_clock(12h - 1m)
    expect laptop.get("/admins").status() == 200
    move_clock(2m)
    expect phone.get("/admins").status() == 401 and laptop.get("/admins").status() == 200
    move_clock(12h + 1m)
    expect laptop.post("/hosts", `{"name":"db1"}`).status() == 401
  })
}

test "a session ends after a week however busy it is, and a host's key doesn't" {
  with_server(() => {
    Site { ann, db1, db2: _ } = set_up()
    for _ in 0..20 {
      move_clock(8h)
      expect ann.get("/admins").status() == 200
    }

    move_clock(8h - 1m)
    expect ann.get("/admins").status() == 200
    move_clock(2m)
    expect ann.get("/admins").status() == 401 and pin(ann, "b").status() == 401
    expect log_in("ann").get("/admins").status() == 200

    move_clock(24h * 365)
    expect submit(db1, [barrier]).status() == 201
  })
}

test "a 21st session ends the least recently used" {
  with_server(() => {
    sessions = List.filled_by(21, _ => {
      move_clock(5m)
      log_in("ann")
    })

    expect sessions[0].get("/admins").status() == 401
    expect sessions[1..].all(session => session.get("/admins").status() == 200)
  })
}

test "a handover ends all of a colleague's sessions, and nobody else's" {
  with_server(() => {
    (laptop, phone) = (log_in("ann"), log_in("ann"))
    _ = add_colleague(laptop, "bo")
    bo = log_in("bo")
    ann_id = bo.get("/admins").text_at("items.0.id")

    expect end_sessions(anonymous(), ann_id).status() == 401
    expect end_sessions(bo, "nobody", password_of("bo")).status() == 404
    expect end_sessions(bo, ann_id, password_of("bo")).status() == 204
    expect laptop.get("/admins").status() == 401 and phone.get("/admins").status() == 401
    expect bo.get("/admins").status() == 200
    expect log_in("ann").get("/admins").status() == 200
  })
}

test "ending a colleague's sessions takes the caller's password, and a repeat ends them again" {
  with_server(() => {
    Site { ann, db1, db2: _ } = set_up()
    bo_id = add_colleague(ann, "bo").text_at("id")
    sessions = [log_in("bo"), log_in("bo")]
    expect ann.delete("/admins/{bo_id}/sessions").status() == 404
    expect ann.post("/admins/{bo_id}/end-sessions", "\{}").status() == 400
    for password in ["a wrong guess", "the password of bo"] {
      expect is_refused(end_sessions(ann, bo_id, password), 403, "bad_password")
    }

    expect end_sessions(db1, bo_id).status() == 401
    expect sessions.all(bo => bo.get("/admins").status() == 200)

    once = ann.with_header("idempotency-key", "once")
    expect end_sessions(once, bo_id).status() == 204
    expect sessions.all(bo => bo.get("/admins").status() == 401)
    again = log_in("bo")
    expect end_sessions(once, bo_id).status() == 204 and again.get("/admins").status() == 401
  })
}

test "when two colleagues end each other's sessions at once, just one of them does" {
  with_server(() => {
    handover = before_handover()
    (ann, bo) = (copy handover.site.ann, copy handover.bo)
    bo_id = bo.get("/admins").text_at("items.1.id")
    (anns, bos) = simulate(
      only: [],
      () => tasks.all(
        () => end_sessions(ann, bo_id).status(),
        () => end_sessions(bo, handover.ann_id, password_of("bo")).status(),
      ),
    )

    expect (anns, bos) is (204, 401) | (401, 204)
    expect (ann.get("/admins").status() == 200) == (anns == 204)
    expect (bo.get("/admins").status() == 200) == (bos == 204)
  })
}

// ## Adding and removing colleagues

test "adding a colleague takes the caller's password, and a free name" {
  with_server(() => {
    ann = log_in("ann")
    expect add_colleague(anonymous(), "bo").status() == 401
    expect add_colleague(ann, "bo", "a wrong guess").status() == 403
    expect add_colleague(ann, "bo").status() == 201
    expect add_colleague(ann, "bo").status() == 409
    expect log_in("bo").get("/admins").text_at("items.1.name") == "bo"
  })
}

test "a colleague who was added has every right, and what they did outlasts their sessions" {
  with_server(() => {
    ann = set_up().ann
    _ = add_colleague(ann, "bo")
    bo = log_in("bo")
    expect add_colleague(bo, "cy", password_of("bo")).status() == 201
    expect pin(bo, "b").status() == 200
      and add_volume(bo, "logs", [add_host(bo, "db3")]).status() == 201
    key = bo.post("/hosts/1/keys", `{"password":"the password of bo"}`)

    cy = log_in("cy")
    bo_id = cy.get("/admins").text_at("items.1.id")
    expect end_sessions(cy, bo_id, password_of("cy")).status() == 204
    expect bo.get("/admins").status() == 401
    expect dispatch(with_key("db1", key)).text_at("volume.pinned_path") == "b"
  })
}

test "a removed colleague can't sign in, and their pins and host keys keep working" {
  with_server(() => {
    Site { ann, db1, db2: _ } = set_up()
    bo_id = add_colleague(ann, "bo").text_at("id")
    bo = log_in("bo")
    _ = pin(bo, "b")
    key = bo.post("/hosts/2/keys", `{"password":"the password of bo"}`)
    revoke_oldest_key(ann, 2)

    refused = remove(ann, bo_id, "a wrong guess")
    expect refused.status() == 403 and refused.contains("bad_password")
    expect remove(anonymous(), bo_id).status() == 401 and remove(db1, bo_id).status() == 401
    expect bo.get("/admins").status() == 200

    expect remove(ann, bo_id).status() == 204
    expect bo.get("/admins").status() == 401 and names_in(ann.get("/admins")) == ["ann"]
    (login, strangers) = (try_login("bo", password_of("bo")), try_login("cy", "a guess"))
    expect login.status() == 401 and login.body == strangers.body
    expect dispatch(with_key("db2", key)).text_at("volume.pinned_path") == "b"
    expect clear(ann, 2).status() == 409

    expect remove(ann, bo_id).status() == 404
    own = remove(ann, ann.get("/admins").text_at("items.0.id"))
    expect own.status() == 409 and own.contains("own_account")
  })
}

test "an account that a removed colleague added keeps working" {
  with_server(() => {
    ann = log_in("ann")
    bo_id = add_colleague(ann, "bo").text_at("id")
    expect add_colleague(log_in("bo"), "cy", password_of("bo")).status() == 201
    cy = log_in("cy")
    expect remove(ann, bo_id).status() == 204
    expect cy.get("/admins").status() == 200
    expect names_in(log_in("cy").get("/admins")) == ["ann", "cy"]
  })
}

// Ann came from the settings, and Zoë was added by a colleague.
test "a restart with a removed administrator's name in the settings doesn't bring them back" {
  with_server(() => {
    ann = log_in("ann")
    ids = [ann.get("/admins").text_at("items.0.id"), add_colleague(ann, "Zoë").text_at("id")]
    _ = add_colleague(ann, "bo")
    bo = log_in("bo")
    for id in ids { expect remove(bo, id, password_of("bo")).status() == 204 }

    for name in ["ann", "ANN", "Zoë", "ZOË", "zoe\u{308}"] {
      restart_with_admin(name)
      expect try_login(name, password_of(name)).status() == 401
      expect names_in(bo.get("/admins")) == ["bo"]
    }

    restart_with_admin("cy")
    expect names_in(log_in("cy").get("/admins")) == ["bo", "cy"]
  })
}

test "a colleague can give out a removed name again, and its old sessions stay ended" {
  with_server(() => {
    ann = log_in("ann")
    first_id = add_colleague(ann, "bo").text_at("id")
    first = log_in("bo")
    expect remove(ann, first_id).status() == 204
    second_id = add_colleague(ann, "bo").text_at("id")
    expect log_in("bo").get("/admins").status() == 200 and first.get("/admins").status() == 401
    expect remove(ann, second_id).status() == 204
  })
}

test "when colleagues remove each other at once, one remains and can sign in" {
  with_server(() => {
    handover = before_handover()
    bo_id = handover.bo.get("/admins").text_at("items.1.id")
    (anns, bos) = simulate(
      only: [],
      () => tasks.all(
        () => remove(handover.site.ann, bo_id).status(),
        () => remove(handover.bo, handover.ann_id, password_of("bo")).status(),
      ),
    )

    expect (anns, bos) is (204, 401) | (401, 204)
    (winner, loser) = if anns == 204 { ("ann", "bo") } else { ("bo", "ann") }
    expect names_in(log_in(winner).get("/admins")) == [copy winner]
    expect try_login(loser, password_of(loser)).status() == 401
  })
}

test "a login that races with its administrator's removal gives no session that works" {
  with_server(() => {
    handover = before_handover()
    (login, _) = simulate(
      only: [],
      () => tasks.all(() => try_login("ann", password_of("ann")), () => handover.end(:by_removal)),
    )

    expect login.status() == 401 or as_user("ann").with_login(login).get("/admins").status() == 401
  })
}
