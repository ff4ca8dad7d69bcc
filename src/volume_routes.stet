// What administrators do with volumes.
import error
import format
import json { Json }
import sql { Row }
import server/db { Page, Tx }
import server/http { Created, Request, Response }
import server/idempotency_sql
import server/owned
import server/row_ids { Id }
import server/verbs { Verbs }
import ./access { Volumes }
import ./admins { Admin }
import ./keyless
import ./names { Name }
import ./storage
import ./turns
import ./views { CommandView, PathView, Routing }
import ./volumes { Change }

pub fn add_routes(edit router: http.Router<Text>) {
  router.change("POST /volumes", add)
  router.read("GET /volumes", list)
  router.query("GET /volumes/:id", show)
  turns.change(edit router, "PUT /volumes/:volume_id/pin", line, pin)
  turns.change(edit router, "DELETE /volumes/:volume_id/pin", line, unpin)
  turns.change(edit router, "POST /volumes/:volume_id/disable", line, disable)
  turns.change(edit router, "POST /volumes/:volume_id/enable", line, enable)
  turns.change(edit router, "PUT /volumes/:volume_id/paths", line, set_paths)
  router.with(turns.options, group => {
    group.write("POST /volumes/:volume_id/hosts/:host_id/clear", clear)
  })
}

type PathNames = List<Name> where 1 <= it.size <= 64
type HostIds = List<Int> where 1 <= it.size <= 256

data NewVolume is Json { name: Name, paths: PathNames, host_ids: HostIds }
data Added is Json, Row { id: Id<Volumes> }
data NewPath is Row { volume_id: Int, controller: Text }
data Attachment is Row { volume_id: Int, host_id: Int }

fn check_distinct(paths: PathNames) {
  if Set.of(paths).size < paths.size {
    fail error.bad_request("A path is listed twice.", code: "repeated_path")
  }
}

// The first of its paths starts out active.
fn add(admin: Admin, edit tx: Tx, new: NewVolume) -> Created<Added> {
  check_distinct(new.paths)
  host_ids = tx.all<Int>("select id from {access.hosts(admin)} where id = any({new.host_ids})")
  if not new.host_ids.all(id => host_ids.has(id)) {
    fail error.bad_request("There's no such host.", code: "unknown_host")
  }

  added = tx.execute_one<Added>("""
    insert into {access.volumes(admin)} (name, active_path) values ({new.name}, {new.paths[0]})
    on conflict (name) do nothing returning id
    """)
    else fail error.conflict("A volume already has that name.", code: "name_taken")

  volume_id = added.id.value
  paths = new.paths.map(controller => NewPath { volume_id, controller })
  _ = tx.insert_all(access.paths(admin), paths)
  attachments = host_ids.map(host_id => Attachment { volume_id, host_id })
  _ = tx.insert_all(access.attachments(admin), attachments)
  Created(added)
}

data Summary is Row {
  id: Int,
  name: Text,
  active_path: Text,
  pinned_path: Text?,
  queued: Int,
  in_flight: Int,
  paths_up: Int,
}

Summary is Json { writes_null = true }

fn list(admin: Admin, paging: owned.Wanted<100>) -> Page<Summary> {
  commands = access.commands(admin)
  summaries: sql.Rows<Summary> = """
    select id, name, active_path, pinned_path,
      (select count(*) from {commands} where command.volume_id = volume.id and in_flight_on is null) as queued,
      (select count(in_flight_on) from {commands} where command.volume_id = volume.id) as in_flight,
      (select count(*) from {access.paths(admin)}
        where path.volume_id = volume.id and not is_disabled and marks->'down_for' = '[]') as paths_up
    from {access.volumes(admin)}
    """
  db.page<Summary>(summaries, "id", paging.page())
}

data Details is Json {
  routing: format.Flat<Routing>,
  name: Text,
  host_ids: List<Int>,
  paths: List<PathView>,
  commands: List<CommandView>,
}

fn show(admin: Admin, edit tx: Tx, id: Int) -> Details {
  key = access.volume(admin, id)
  volume = storage.load(edit tx, key)
  Details {
    routing: format.Flat(views.routing(id, volume)),
    name: error.found(tx.one<Text>("select name from {key.header()}")),
    host_ids: tx.all<Int>(
      "select host_id from {access.attachments(admin)} where volume_id = {id} order by host_id"
    ),
    paths: views.paths(volume),
    commands: views.queue(volume),
  }
}

fn line(admin: Admin, volume_id: Int) -> turns.Line { :admins(access.volume(admin, volume_id)) }

fn administer(admin: Admin, edit tx: Tx, volume_id: Int, change: Change) -> Routing {
  (_, volume) = storage.apply(edit tx, access.volume(admin, volume_id), change)
  views.routing(volume_id, volume)
}

data OnePath is Json { path: Text }

// The volume may still have to drain, which the reply's `draining_to` shows.
fn pin(admin: Admin, edit tx: Tx, volume_id: Int, wanted: OnePath) -> Routing {
  administer(admin, edit tx, volume_id, :pin(wanted.path))
}

fn unpin(admin: Admin, edit tx: Tx, volume_id: Int) -> Routing {
  administer(admin, edit tx, volume_id, :pin(none))
}

// The volume stays on a disabled path until that has drained.
fn disable(admin: Admin, edit tx: Tx, volume_id: Int, wanted: OnePath) -> Routing {
  administer(admin, edit tx, volume_id, :disable(wanted.path))
}

fn enable(admin: Admin, edit tx: Tx, volume_id: Int, wanted: OnePath) -> Routing {
  administer(admin, edit tx, volume_id, :enable(wanted.path))
}

data AllPaths is Json { paths: PathNames }

fn set_paths(admin: Admin, edit tx: Tx, volume_id: Int, wanted: AllPaths) -> Routing {
  check_distinct(wanted.paths)
  administer(admin, edit tx, volume_id, :set_paths(wanted.paths))
}

// The administrator vouches that the host is fenced. Unlike the routes above, this one has to look
// at the host's keys before its transaction, so it joins the line by itself.
fn clear(admin: Admin, request: Request, volume_id: Int, host_id: Int) -> Response {
  caller = http.caller_of_staff(admin)

  // A retry of a clear that was saved gets its first reply, and never reaches this refusal.
  found = keyless.find(admin, volume_id, host_id)
    else return idempotency_sql.write(request, caller, _ => fail keyless.host_has_keys())

  turns.wait_in(line(admin, volume_id), () => {
    idempotency_sql.write(request, caller, tx => {
      host = keyless.confirm(edit tx, admin, found)
      (before, ids, after) = storage.apply_with_before(edit tx, host.key, :clear(host.id))

      // A retry may be shown this, since no volume is ever deleted or hidden from an administrator.
      http.json(200, json.encode(views.cleared(volume_id, before, ids, after))).any_repeat()
    })
  })
}
