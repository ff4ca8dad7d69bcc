// The requests that the tests send. One about a volume goes to volume 1, unless it names another.
import json
import server/scenarios { Reply, TestClient, anonymous, as_user }

// ## Administrators

pub fn password_of(name: Str) -> Text { "the password of {name}" }

pub fn try_login(name: Str, password: Str) -> Reply {
  anonymous().post("/login", json.object().put("name", name).put("password", password).finish())
}

pub fn log_in(name: Str) -> TestClient {
  as_user(name).with_login(try_login(name, password_of(name)))
}

// The caller is ann, unless the password says otherwise.
pub fn add_colleague(admin: TestClient, name: Str, password: Str = "the password of ann") -> Reply {
  body = json.object().put("name", name).put("initial_password", password_of(name))
  admin.post("/admins", body.put("password", password).finish())
}

// The caller is ann, unless the password says otherwise.
pub fn end_sessions(admin: TestClient, id: Str, password: Str = "the password of ann") -> Reply {
  admin.post("/admins/{id}/end-sessions", json.object().put("password", password).finish())
}

// The caller is ann, unless the password says otherwise.
pub fn remove(admin: TestClient, id: Str, password: Str = "the password of ann") -> Reply {
  admin.post("/admins/{id}/remove", json.object().put("password", password).finish())
}

// ## Hosts and their keys

pub fn add_host(admin: TestClient, name: Str) -> Int {
  admin.post("/hosts", json.object().put("name", name).finish()).int_at("id")
}

pub fn add_key(ann: TestClient, host_id: Int) -> Reply {
  ann.post("/hosts/{host_id}/keys", `{"password":"the password of ann"}`)
}

pub fn replace_key(ann: TestClient, host_id: Int, key_id: Str) -> Reply {
  body = json.object().put("replaces", key_id).put("password", password_of("ann")).finish()
  ann.post("/hosts/{host_id}/keys", body)
}

pub fn with_key(name: Str, key: Reply) -> TestClient {
  as_user(name).with_header("authorization", "Bearer {key.text_at("key")}")
}

pub fn revoke_oldest_key(admin: TestClient, host_id: Int) {
  key_id = admin.get("/hosts/{host_id}/keys").text_at("items.0.id")
  expect admin.delete("/hosts/{host_id}/keys/{key_id}").status() == 204
}

// ## What administrators do with volumes

pub fn add_volume(
  admin: TestClient,
  name: Str,
  host_ids: [Int],
  paths: [Str] = ["a", "b"],
) -> Reply {
  body = json.object().put("name", name).put("paths", paths).put("host_ids", host_ids)
  admin.post("/volumes", body.finish())
}

pub fn pin(admin: TestClient, path: Str, volume_id: Int = 1) -> Reply {
  admin.put("/volumes/{volume_id}/pin", json.object().put("path", path).finish())
}

pub fn unpin(admin: TestClient, volume_id: Int = 1) -> Reply {
  admin.delete("/volumes/{volume_id}/pin")
}

pub fn disable(admin: TestClient, path: Str, volume_id: Int = 1) -> Reply {
  admin.post("/volumes/{volume_id}/disable", json.object().put("path", path).finish())
}

pub fn enable(admin: TestClient, path: Str, volume_id: Int = 1) -> Reply {
  admin.post("/volumes/{volume_id}/enable", json.object().put("path", path).finish())
}

// The names are the words of `paths`.
pub fn set_paths(admin: TestClient, paths: Str, volume_id: Int = 1) -> Reply {
  admin.put("/volumes/{volume_id}/paths", json.object().put("paths", paths.words().list()).finish())
}

pub fn clear(admin: TestClient, host_id: Int, volume_id: Int = 1) -> Reply {
  admin.post("/volumes/{volume_id}/hosts/{host_id}/clear", "")
}

// ## What hosts do with volumes

// Posts to one of a host's routes under an idempotency key, which is new unless it's given.
pub fn post_once(
  host: TestClient,
  route: Str,
  body: Str,
  key: Str? = none,
  volume_id: Int = 1,
) -> Reply {
  fresh = "{Random.below(1 << 60)}"
  host.with_header("idempotency-key", key else fresh)
    .post("/host/volumes/{volume_id}/{route}", body)
}

pub const barrier: Str = `{"kind":"barrier"}`

pub fn write_to(block: Int) -> Text {
  json.object().put("kind", "write").put("block", block).put("count", 1).finish()
}

pub fn submit(host: TestClient, operations: [Text], key: Str? = none, volume_id: Int = 1) -> Reply {
  post_once(host, "commands", `{"operations":[` + operations.join(",") + "]\}", key, volume_id)
}

pub fn dispatch(host: TestClient, limit: Int = 100, key: Str? = none, volume_id: Int = 1) -> Reply {
  post_once(host, "dispatch", json.object().put("limit", limit).finish(), key, volume_id)
}

pub fn report(
  host: TestClient,
  id: Int,
  outcome: Str,
  attempt: Int = 1,
  latency_us: Int = 0,
  volume_id: Int = 1,
) -> Reply {
  one = json.object()
    .put("id", id)
    .put("attempt", attempt)
    .put("outcome", outcome)
    .put("latency_us", latency_us)
    .finish()
  host.post("/host/volumes/{volume_id}/reports", `{"reports":[` + one + "]\}")
}

// One probe for each word of `outcomes`.
pub fn probes_of(path: Str, outcomes: Str, latency_us: Int = 0) -> List<Text> {
  outcomes.words().map(outcome => {
    json.object().put("path", path).put("outcome", outcome).put("latency_us", latency_us).finish()
  })
}

pub fn three_errors(path: Str) -> List<Text> { probes_of(path, "error error error") }

pub fn probe(host: TestClient, probes: [Text], key: Str? = none, volume_id: Int = 1) -> Reply {
  post_once(host, "probes", `{"probes":[` + probes.join(",") + "]\}", key, volume_id)
}
