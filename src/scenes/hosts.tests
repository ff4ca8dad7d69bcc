// Adding hosts, and their keys.
import /src/main { with_server }
import ./helpers/requests { add_host, add_key, log_in, with_key }

with main

test "a host's name is checked, and can't be used twice" {
  with_server(() => {
    ann = log_in("ann")
    _ = add_host(ann, "db1")
    expect ann.post("/hosts", `{"name":"db1"}`).status() == 409
    expect ann.post("/hosts", `{"name":"db 1"}`).status() == 400
    expect ann.get("/hosts").int_at("items.size") == 1
  })
}

test "a key takes a password, is shown once, and gives no administrator's rights" {
  with_server(() => {
    ann = log_in("ann")
    id = add_host(ann, "db1")
    expect ann.post("/hosts/{id}/keys", `{"password":"a wrong guess"}`).status() == 403
    expect add_key(ann, id + 1).status() == 404

    key = add_key(ann, id)
    listed = ann.get("/hosts/{id}/keys")
    expect listed.int_at("items.size") == 1 and not listed.contains(key.text_at("key"))
    expect with_key("db1", key).get("/hosts").status() == 401

    expect ann.delete("/hosts/{id + 1}/keys/{key.text_at("id")}").status() == 404
    expect ann.delete("/hosts/{id}/keys/{key.text_at("id")}").status() == 204
    expect ann.get("/hosts/{id}/keys").int_at("items.size") == 0
  })
}
