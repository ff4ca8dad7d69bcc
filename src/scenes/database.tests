// Databases that an earlier build wrote, or that another program has edited.
import error
import sql
import server/db
import server/scenarios { wait }
import server/test_db
import /src/main { with_old_database, with_server }
import ./helpers/replies { paths_in, paths_up, states_in }
import ./helpers/requests {
  add_key, add_volume, barrier, clear, disable, dispatch, log_in, probe, report, submit,
  three_errors, with_key, write_to,
}
import ./helpers/site { Site, set_up }

with main

test "a queue from before hosts could be cleared still opens, and can be cleared" {
  rows: [Sql; 1] = [
    """
      insert into host (name) values ('db1');
      with added as (insert into path values (1, 'a', 0))
        insert into volume (name, active_path, last_command_id) values ('data', 'a', 1);
      insert into attachment values (1, 1);
      insert into command values (1, 1, 1, jsonb_build_object('kind', 'barrier'), 1, 1, 'a')
      """,
  ]

  with_old_database(steps: 9, rows: rows, () => {
    expect states_in(clear(log_in("ann"), 1), "cleared") == "1 in_flight"
  })
}

test "paths from before they had states start up, and can be probed and disabled" {
  rows: [Sql; 1] = [
    """
      insert into host (name) values ('db1');
      with added as (insert into path values (1, 'a', 0), (1, 'b', 0), (1, 'c', 0))
        insert into volume (name, active_path) values ('data', 'a');
      insert into attachment values (1, 1)
      """,
  ]

  with_old_database(steps: 12, rows: rows, () => {
    ann = log_in("ann")
    expect paths_in(ann.get("/volumes/1")) == "a up 0, b up 0, c up 0" and paths_up(ann) == 3
    _ = probe(with_key("db1", add_key(ann, 1)), three_errors("b"))
    expect disable(ann, "a").text_at("active_path") == "c" and paths_up(ann) == 1
  })
}

test "the database itself refuses an early move, or a volume with no active path" {
  with_server(() => {
    db1 = set_up().db1
    with db.Pool = db.new_pool(), db.Db = test_db.of_scene() {
      expect db.execute(db.unchecked("update volume set active_path = 'z'")) fails error.Error {
        ..,
      }

      expect db.execute(db.unchecked("update volume set active_path = null")) fails error.Error {
        ..,
      }

      _ = (submit(db1, [write_to(1)]), dispatch(db1))
      expect db.execute(db.unchecked("update volume set active_path = 'b'")) fails error.Error {
        ..,
      }

      _ = report(db1, 1, "ok")
      expect db.execute(db.unchecked("update volume set active_path = 'b'")) == 1
    }
  })
}

// The database's own constraints allow each of these edits.
test "a volume that's stored broken takes no changes, and doesn't hold up another's decay" {
  with_server(() => {
    Site { ann, db1, db2: _ } = set_up()
    _ = (submit(db1, [write_to(1), barrier]), dispatch(db1), report(db1, 1, "error"))
    _ = add_volume(ann, "logs", [1])
    with db.Pool = db.new_pool(), db.Db = test_db.of_scene() {
      _ = db.execute(db.unchecked("update path set score = 8000 where volume_id = 2"))
      _ = db.execute(
        db.unchecked("update volume set decays_at = now() + interval '11s' where id = 2")
      )
      _ = match each(0..3) {
        0 => db.execute(db.unchecked("update command set in_flight_on = 'a' where id = 2"))
        1 => db.execute(db.unchecked("update volume set last_command_id = 1 where id = 1"))
        else => db.execute(db.unchecked("update volume set decays_at = null where id = 1"))
      }
    }

    before = ann.get("/volumes/1").body
    expect dispatch(db1).status() == 500 and submit(db1, [barrier]).status() == 500
    wait(18s)
    expect ann.get("/volumes/1").body == before
    expect ann.get("/volumes/2").int_at("paths.0.score") == 7_000
  })
}
