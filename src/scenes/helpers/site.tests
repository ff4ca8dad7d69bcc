// The administrator, hosts and volume that most tests start with.
import server/scenarios { Reply, TestClient }
import ./requests {
  add_host, add_key, add_volume, barrier, clear, disable, dispatch, enable, log_in, pin, probe,
  report, revoke_oldest_key, set_paths, submit, three_errors, unpin, with_key, write_to,
}

// Volume 1 starts on the path a, and has the hosts db1 and db2, whose ids are 1 and 2.
pub data Site { ann: TestClient, db1: TestClient, db2: TestClient }

pub const three_paths: [Str; 3] = ["a", "b", "c"]

pub fn set_up(paths: [Str] = ["a", "b"]) -> Site {
  ann = log_in("ann")
  ids = [add_host(ann, "db1"), add_host(ann, "db2")]
  _ = add_volume(ann, "data", ids, paths)
  Site {
    db1: with_key("db1", add_key(ann, ids[0])),
    db2: with_key("db2", add_key(ann, ids[1])),
    ann,
  }
}

// Command 1 is in flight for db2, which has no key and so can be cleared.
pub fn with_db2_dead() -> Site {
  site = set_up()
  _ = (submit(site.db2, [write_to(1)]), dispatch(site.db2))
  revoke_oldest_key(site.ann, 2)
  site
}

// The ten routes that change a volume.
pub type VolumeRoute =
  | pin
  | unpin
  | clear
  | disable
  | enable
  | set_paths
  | submit
  | dispatch
  | report
  | probe

pub const routes_of_admins: [VolumeRoute; 6] = [:pin, :unpin, :clear, :disable, :enable, :set_paths]

pub const routes_of_hosts: [VolumeRoute; 4] = [:submit, :dispatch, :report, :probe]

// What `Site.change` aims at. The spare path is the one that's disabled, enabled or probed.
pub data Target { volume_id: Int = 1, pinned: Text = "a", spare: Text = "b", cleared_host: Int = 2 }

// Ann or db1 sends a change by that route. A clear needs its host to have no key.
pub fn Site.change(self, route: VolumeRoute, target: Target = Target {}) -> Reply {
  volume_id = target.volume_id
  match route {
    :pin => pin(@ann, target.pinned, volume_id)
    :unpin => unpin(@ann, volume_id)
    :clear => clear(@ann, target.cleared_host, volume_id)
    :disable => disable(@ann, target.spare, volume_id)
    :enable => enable(@ann, target.spare, volume_id)
    :set_paths => set_paths(@ann, "a b c", volume_id)
    :submit => submit(@db1, [barrier], volume_id: volume_id)
    :dispatch => dispatch(@db1, volume_id: volume_id)
    :report => report(@db1, 1, "ok", volume_id: volume_id)
    :probe => probe(@db1, three_errors(target.spare), volume_id: volume_id)
  }
}
