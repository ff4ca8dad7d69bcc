// The health check, while the database is lost or a volume is busy.
import tasks
import server/scenarios { PeerResponse, anonymous, becomes_true, set_peer, wait }
import /src/main { with_server }
import ./helpers/requests { revoke_oldest_key }
import ./helpers/site { Site, VolumeRoute, set_up }
import ./helpers/timing { after, hold_volumes }

with main

fn health() -> Int { anonymous().get("/healthz").status() }

// A load balancer is told, within five seconds, whether a host would be served.
fn Site.expect_true_health(self, can_serve: Bool) {
  began = Clock.monotonic()
  wait(2s)
  expect health() == if can_serve { 200 } else { 503 }
  expect Clock.monotonic() - began <= 5s
  expect (@db1.get("/host/volumes/1/commands").end is :status(200)) == can_serve
}

test "the health check fails while the database is down, and passes once it's back" {
  with_server(() => {
    expect health() == 200 and anonymous().get("/healthz").body == "ok"
    set_peer("sql", :down)
    expect becomes_true(5s, () => health() == 503)
    set_peer("sql", :ok)
    expect becomes_true(5s, () => health() == 200)
  })
}

// A database may refuse connections, drop them, or go silent and leave them open.
test "however the database is lost, the health check says whether hosts are served" {
  with_server(() => {
    site = set_up()
    loss = each(PeerResponse.down, :drop, :stall)
    lasts = each(0s, 1m)
    for _ in 0..2 {
      // This leaves several connections open, which may all go bad.
      _ = tasks.map_index(8, _ => site.ann.get("/volumes/1"))
      site.expect_true_health(true)
      set_peer("sql", loss)
      site.expect_true_health(false)
      wait(lasts)
      site.expect_true_health(false)
      set_peer("sql", :ok)
      site.expect_true_health(true)
    }
  })
}

test "the health check passes while changes are waiting for a volume" {
  with_server(() => {
    site = set_up()
    revoke_oldest_key(site.ann, 2)
    _ = tasks.all(
      () => hold_volumes(10s),
      () => after(
        100ms,
        () => tasks.map_index(40, i => site.change(VolumeRoute.all[i % VolumeRoute.all.size])),
      ),
      () => for _ in 0..4 { site.expect_true_health(true) },
    )
  })
}
