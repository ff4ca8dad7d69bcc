// A site with two administrators, and each way to end a session or a key there.
import server/scenarios { TestClient }
import ./requests {
  add_colleague, dispatch, end_sessions, log_in, password_of, pin, remove, submit, try_login,
  write_to,
}
import ./site { Site, set_up }

pub type Ending = by_colleague | by_logout | by_new_password | by_logins | by_removal | by_revoking

// Ann is the one who loses her session, or db1 its key. Command 1 is in flight, and 2 is queued.
pub data Handover { site: Site, bo: TestClient, anns_phone: TestClient, ann_id: Text, key_id: Text }

pub fn before_handover() -> Handover {
  site = set_up()
  _ = (add_colleague(site.ann, "bo"), pin(site.ann, "a"))
  _ = (submit(site.db1, [write_to(1), write_to(2)]), dispatch(site.db1, 1))
  Handover {
    bo: log_in("bo"),
    anns_phone: log_in("ann"),
    ann_id: site.ann.get("/admins").text_at("items.0.id"),
    key_id: site.ann.get("/hosts/1/keys").text_at("items.0.id"),
    site,
  }
}

pub fn Handover.end(self, ending: Ending) {
  reply = match ending {
    :by_colleague => end_sessions(@bo, @ann_id, password_of("bo"))
    :by_logout => @site.ann.post("/logout", "")
    :by_new_password => @anns_phone.put(
      "/password",
      `{"password":"the password of ann","new_password":"one that's newer"}`,
    )
    :by_logins => {
      for _ in 0..19 { _ = log_in("ann") }
      try_login("ann", password_of("ann"))
    }
    :by_removal => remove(@bo, @ann_id, password_of("bo"))
    :by_revoking => @bo.delete("/hosts/1/keys/{@key_id}")
  }

  expect reply.status() is 200 | 204
}
