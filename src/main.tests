// These tests run the real server beside an empty database, on a simulated network and clock.
import json
import keys { FakeKeys }
import server/db { Schema }
import server/scenarios { Reply, TestClient, anonymous, as_user }
import server/test_db

with scenarios

// The test database accepts any client, so its password is empty.
with Keys, KeyChecks = FakeKeys.with_keys([("DATABASE_URL", "".bytes)])

fn with_server(scene: fn()) {
  settings: [Str; 2] = ["ADMIN_NAME=ann", "ADMIN_PASSWORD=the password of ann"]
  test_db.run(main, database.Migrations.steps, settings: settings, scene)
}

// ## Administrators

fn password_of(name: Str) -> Text { "the password of {name}" }

fn try_password(name: Str, password: Str) -> Reply {
  anonymous().post("/login", json.object().put("name", name).put("password", password).finish())
}

test "the first administrator signs in, but only with their password" {
  with_server(() => {
    expect try_password("ann", "a wrong guess").status() == 401
    expect try_password("bo", password_of("ann")).status() == 401
    expect try_password("ann", password_of("ann")).text_at("token") != ""
  })
}

fn log_in(name: Str) -> TestClient {
  as_user(name).with_login(try_password(name, password_of(name)))
}

// The caller is ann.
fn add_colleague(ann: TestClient, name: Str, password: Str = "the password of ann") -> Reply {
  body = json.object().put("name", name).put("initial_password", password_of(name))
  ann.post("/admins", body.put("password", password).finish())
}

test "adding a colleague takes the caller's password, and a free name" {
  with_server(() => {
    ann = log_in("ann")
    expect add_colleague(anonymous(), "bo").status() == 401
    expect add_colleague(ann, "bo", "a wrong guess").status() == 403
    expect add_colleague(ann, "bo").status() == 201
    expect add_colleague(ann, "bo").status() == 409
    expect log_in("bo").get("/admins").text_at("items.1.name") == "bo"
  })
}

test "a handover ends all of a colleague's sessions, and nobody else's" {
  with_server(() => {
    (laptop, phone) = (log_in("ann"), log_in("ann"))
    _ = add_colleague(laptop, "bo")
    bo = log_in("bo")
    ann_id = bo.get("/admins").text_at("items.0.id")

    expect anonymous().delete("/admins/{ann_id}/sessions").status() == 401
    expect bo.delete("/admins/nobody/sessions").status() == 404
    expect bo.delete("/admins/{ann_id}/sessions").status() == 204
    expect laptop.get("/admins").status() == 401 and phone.get("/admins").status() == 401
    expect bo.get("/admins").status() == 200
    expect log_in("ann").get("/admins").status() == 200
  })
}

test "a logout ends one session, and a new password ends the rest" {
  with_server(() => {
    (laptop, phone, tablet) = (log_in("ann"), log_in("ann"), log_in("ann"))
    expect tablet.post("/logout", "").status() == 204 and tablet.get("/admins").status() == 401

    body = `{"password":"the password of ann","new_password":"one that's newer"}`
    renewed = as_user("ann").with_login(laptop.put("/password", body))
    expect renewed.get("/admins").status() == 200 and phone.get("/admins").status() == 401
    expect try_password("ann", password_of("ann")).status() == 401
    expect try_password("ann", "one that's newer").status() == 200
  })
}

// ## Hosts

fn add_host(ann: TestClient, name: Str) -> Int {
  ann.post("/hosts", json.object().put("name", name).finish()).int_at("id")
}

fn add_key(ann: TestClient, host_id: Int) -> Reply {
  ann.post("/hosts/{host_id}/keys", `{"password":"the password of ann"}`)
}

fn with_key(name: Str, key: Reply) -> TestClient {
  as_user(name).with_header("authorization", "Bearer {key.text_at("key")}")
}

test "a host's name is checked, and can't be used twice" {
  with_server(() => {
    ann = log_in("ann")
    _ = add_host(ann, "db1")
    expect ann.post("/hosts", `{"name":"db1"}`).status() == 409
    expect ann.post("/hosts", `{"name":"db 1"}`).status() == 400
    expect ann.get("/hosts").int_at("items.size") == 1
  })
}

test "a key takes a password, is shown once, and gives no administrator's rights" {
  with_server(() => {
    ann = log_in("ann")
    id = add_host(ann, "db1")
    expect ann.post("/hosts/{id}/keys", `{"password":"a wrong guess"}`).status() == 403
    expect add_key(ann, id + 1).status() == 404

    key = add_key(ann, id)
    listed = ann.get("/hosts/{id}/keys")
    expect listed.int_at("items.size") == 1 and not listed.contains(key.text_at("key"))
    expect with_key("db1", key).get("/hosts").status() == 401

    expect ann.delete("/hosts/{id + 1}/keys/{key.text_at("id")}").status() == 404
    expect ann.delete("/hosts/{id}/keys/{key.text_at("id")}").status() == 204
    expect ann.get("/hosts/{id}/keys").int_at("items.size") == 0
  })
}

// ## Volumes

fn add_volume(ann: TestClient, name: Str, host_ids: [Int], paths: [Str] = ["a", "b"]) -> Reply {
  body = json.object().put("name", name).put("paths", paths).put("host_ids", host_ids)
  ann.post("/volumes", body.finish())
}

test "a new volume starts on its first path, with nothing queued" {
  with_server(() => {
    ann = log_in("ann")
    id = add_volume(ann, "data", [add_host(ann, "db1")], ["b", "a"]).int_at("id")
    expect ann.get("/volumes/{id}").body
      == `{"id":1,"active_path":"b","pinned_path":null,"draining_to":null,"name":"data",`
        + `"host_ids":[1],"paths":[{"name":"a","score":0},{"name":"b","score":0}],"commands":[]}`
    expect ann.get("/volumes").text_at("items.0.active_path") == "b"
    expect ann.get("/volumes/{id + 1}").status() == 404
    expect anonymous().get("/volumes/{id}").status() == 401
  })
}

test "a volume needs a free name, distinct paths and known hosts" {
  with_server(() => {
    ann = log_in("ann")
    host_id = add_host(ann, "db1")
    expect add_volume(ann, "data", [host_id], []).status() == 400
    expect add_volume(ann, "data", [host_id], ["a", "a"]).status() == 400
    expect add_volume(ann, "data", []).status() == 400
    expect add_volume(ann, "data", [host_id, host_id + 1]).status() == 400
    expect add_volume(ann, "data", [host_id]).status() == 201
    expect add_volume(ann, "data", [host_id]).status() == 409
  })
}
