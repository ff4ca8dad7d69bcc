// What a host does with a volume: it queues commands, takes those that may be sent, and reports on
// them. It also says how its probes of the paths went.
import json { Json }
import server/db { Tx }
import server/http { Created, SignedIn }
import server/row_ids
import server/verbs { Verbs }
import ./access
import ./ordering { Operation }
import ./storage
import ./turns
import ./views { CommandView, ProbedPath, Routing }
import ./volumes { Probe, Report, max_commands }

pub fn add_routes(edit router: http.Router<Text>) {
  router.with(access.host_routes, group => {
    group.read("GET /host/volumes/:volume_id/commands", list)

    // Without a key, a retry would queue a write twice, put commands in flight that the host never
    // hears of, or count a probe twice. A repeated report is recognized by its attempt.
    turns.change(edit group, "POST /host/volumes/:volume_id/commands", line, submit, key: :required)
    turns.change(
      edit group,
      "POST /host/volumes/:volume_id/dispatch",
      line,
      dispatch,
      key: :required,
    )
    turns.change(edit group, "POST /host/volumes/:volume_id/reports", line, report, key: :ignored)
    turns.change(edit group, "POST /host/volumes/:volume_id/probes", line, probe, key: :required)
  })
}

// A host that isn't attached is refused before it joins the line, so it can't tell if there is one.
fn line(caller: SignedIn<Text>, volume_id: Int) -> turns.Line {
  :hosts(access.host_for_read(caller, volume_id).key)
}

data Commands is Json { volume: Routing, commands: List<CommandView> }

// After a restart, this is how a host finds the commands that it still has to report on.
fn list(caller: SignedIn<Text>, volume_id: Int) -> Commands {
  host = access.host_for_read(caller, volume_id)
  volume = db.snapshot(tx => storage.load(edit tx, host.key))
  Commands {
    volume: views.routing(host.key.id, volume),
    commands: views.queue_of_host(volume, host.id),
  }
}

type Operations = List<Operation> where it.size <= max_commands
data Submission is Json { operations: Operations }
data Submitted is Json { ids: List<Int> }

fn submit(
  caller: SignedIn<Text>,
  edit tx: Tx,
  volume_id: Int,
  body: Submission,
) -> Created<Submitted> {
  host = access.host_for_change(edit tx, caller, volume_id)
  (ids, _) = storage.apply(edit tx, host.key, :submit(host.id, body.operations))
  Created(Submitted { ids })
}

type Limit = Int where 1 <= it <= max_commands
data Wanted is Json { limit: Limit }

fn dispatch(caller: SignedIn<Text>, edit tx: Tx, volume_id: Int, wanted: Wanted) -> Commands {
  host = access.host_for_change(edit tx, caller, volume_id)
  (ids, volume) = storage.apply(edit tx, host.key, :dispatch(host.id, wanted.limit))
  Commands { volume: views.routing(host.key.id, volume), commands: views.commands(volume, ids) }
}

type ReportList = List<Report> where it.size <= max_commands
data Reports is Json { reports: ReportList }
data Recorded is Json { volume: Routing, recorded: List<Int> }

fn report(caller: SignedIn<Text>, edit tx: Tx, volume_id: Int, body: Reports) -> Recorded {
  host = access.host_for_change(edit tx, caller, volume_id)
  (recorded, volume) = storage.apply(edit tx, host.key, :report(host.id, body.reports))
  Recorded { volume: views.routing(host.key.id, volume), recorded }
}

type ProbeList = List<Probe> where it.size <= 256
data Probes is Json { probes: ProbeList }

data Probed is Json { volume: Routing, paths: List<ProbedPath> }

// The paths are part of the volume, whose id is in the reply.
Probed is row_ids.Searchable { skip paths }

fn probe(caller: SignedIn<Text>, edit tx: Tx, volume_id: Int, body: Probes) -> Probed {
  host = access.host_for_change(edit tx, caller, volume_id)
  (_, volume) = storage.apply(edit tx, host.key, :probe(host.id, body.probes))
  Probed { volume: views.routing(host.key.id, volume), paths: views.probed_paths(volume) }
}
