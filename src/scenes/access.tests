// Who may call each route, and what must never leak.
import server/access_test { Customer }
import server/scenarios { TestClient, anonymous, as_user, checkpoint }
import server/two_worlds
import /src/main { with_server }
import ./helpers/replies { ids_in }
import ./helpers/requests {
  add_colleague, add_host, add_key, add_volume, barrier, dispatch, end_sessions, log_in,
  password_of, post_once, probe, probes_of, report, submit, try_login, with_key, write_to,
}
import ./helpers/site { Site, set_up }

with main

fn set_up_team(ann: TestClient, name: Str) -> Customer {
  host_id = add_host(ann, name)
  key = add_key(ann, host_id)
  host = with_key(name, key)
  volume_id = add_volume(ann, name, [host_id]).int_at("id")
  _ = (submit(host, [barrier], "1", volume_id), dispatch(host, 1, "2", volume_id))
  Customer {
    people: [host],
    staff: [copy ann],
    staff_only: ["/admins/*", "/hosts/*", "/volumes/*", "/password", "/logout"],
  }
}

test "a host reaches only its own volumes and commands, and only until its key is revoked" {
  with_server(() => {
    Site { ann, db1, db2 } = set_up()
    _ = submit(db1, [write_to(1), write_to(2)])
    expect ids_in(dispatch(db1, 1)) == [1]
    expect ids_in(dispatch(db2)).is_empty()
      and ids_in(db2.get("/host/volumes/1/commands")).is_empty()
    expect report(db2, 1, "ok").json_at("recorded") == "[]"

    stranger = with_key("db3", add_key(ann, add_host(ann, "db3")))
    for (client, status) in [(stranger, 404), (copy ann, 401), (anonymous(), 401)] {
      expect client.get("/host/volumes/1/commands").status() == status
      expect submit(client, [barrier]).status() == status and dispatch(client).status() == status
      expect report(client, 1, "ok").status() == status
      expect probe(client, probes_of("a", "error")).status() == status
    }

    // A host's key outlasts the sessions of whoever made it.
    key_id = ann.get("/hosts/1/keys").text_at("items.0.id")
    expect end_sessions(ann, ann.get("/admins").text_at("items.0.id")).status() == 204
    expect db1.get("/host/volumes/1/commands").text_at("commands.0.state") == "in_flight"
    _ = log_in("ann").delete("/hosts/1/keys/{key_id}")
    expect report(db1, 1, "ok").status() == 401
  })
}

// This finds each route by itself, including any that's added later.
test "each route keeps hosts apart, and away from what administrators do" {
  set_time_limit(5m)
  access_test.run(with_server, name => set_up_team(log_in("ann"), name))
}

test "a host can't tell that another's volume exists, or what's queued on it" {
  set_time_limit(120s)
  two_worlds.run(with_server, worlds => {
    Site { ann, db1, db2: _ } = set_up()
    owner = with_key("db3", add_key(ann, add_host(ann, "db3"))).with_header("idempotency-key", "1")
    _ = submit(db1, [write_to(7)])
    _ = worlds.secretly(owner: owner, outsiders: [db1, anonymous()], () => {
      _ = add_volume(ann, "payroll", [3], ["x", "y"])
      owner.post("/host/volumes/2/commands", `{"operations":[` + write_to(7) + "]\}")
    })

    worlds.also_get(["/host/volumes/2/commands"])
    _ = dispatch(db1)
    for (route, body) in [
      ("commands", `{"operations":[]}`),
      ("dispatch", `{"limit":1}`),
      ("reports", `{"reports":[]}`),
      ("probes", `{"probes":[{"path":"x","outcome":"error","latency_us":0}]}`),
    ] {
      _ = post_once(db1, route, body, key: route, volume_id: 2)
    }
  })
}

test "no password, session's token or host's key is saved or logged" {
  with_server(() => {
    since = checkpoint()
    login = try_login("ann", password_of("ann"))

    // The reply to a request that has an idempotency key is saved.
    ann = as_user("ann").with_login(login)
    _ = add_volume(ann, "data", [add_host(ann, "db1")])
    _ = add_colleague(ann.with_header("idempotency-key", "1"), "bo")
    key = add_key(ann.with_header("idempotency-key", "2"), 1)
    expect submit(with_key("db1", key), [barrier]).status() == 201
    expect add_colleague(ann, "cy", "a wrong guess").status() == 403
    renewed =
      ann.put("/password", `{"password":"the password of ann","new_password":"one that's newer"}`)
    expect ann.get("/admins").status() == 401

    // The host's name shows that a text which is saved would be found.
    since.check_places_reached(
      [
        ("a host's name", "db1"),
        ("a host's key", key.text_at("key")),
        ("a token", login.text_at("token")),
        ("a renewed token", renewed.text_at("token")),
        ("a password", password_of("ann")),
        ("a colleague's password", password_of("bo")),
        ("a wrong password", "a wrong guess"),
        ("a new password", "one that's newer"),
      ],
      """
        a host's name: peer sql
        a host's key: nowhere
        a token: nowhere
        a renewed token: nowhere
        a password: nowhere
        a colleague's password: nowhere
        a wrong password: nowhere
        a new password: nowhere
        """,
    )
  })
}
