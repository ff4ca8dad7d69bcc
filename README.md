# Multipath Drain Scheduler

An HTTP service on Postgres that schedules a storage volume's commands over its controllers. Hosts queue commands, take those that may be sent, and report how each went. When another path scores clearly better, an administrator pins one, or the volume's own is down or disabled, the service stops handing out commands, waits for those in flight, and then moves the queue. It only schedules, and never sees a command's data.

## Running it

Build it with `stet build`, which writes tmp/main. It needs Postgres 14 or later, and any number of copies can share a database. It listens on `HOST` and `PORT`, which default to 127.0.0.1:8080.

    export ADMIN_NAME=ann ADMIN_PASSWORD='choose a long password'  # the first administrator
    DATABASE_URL=postgres://app@localhost/drain tmp/main

To try it on a development database, run `kit/bin/with-database tmp/main` in place of that second line. Then, in another shell:

```sh
api=127.0.0.1:8080
field() { python3 -c "import json, sys; print(json.load(sys.stdin)['$1'])"; }

token=$(curl -s $api/login --json '{"name":"ann","password":"choose a long password"}' | field token)
admin() { curl -s -H "Authorization: Bearer $token" "$@"; }
admin $api/hosts --json '{"name":"db1"}'
admin $api/volumes --json '{"name":"data","paths":["a","b"],"host_ids":[1]}'

key=$(admin $api/hosts/1/keys --json '{"password":"choose a long password"}' | field key)
host() { curl -s -H "Authorization: Bearer $key" -H "Idempotency-Key: $(openssl rand -hex 16)" "$@"; }
host $api/host/volumes/1/commands --json '{"operations":[{"kind":"write","block":64,"count":8},{"kind":"barrier"}]}'
host $api/host/volumes/1/dispatch --json '{"limit":32}'  # the write, on path a

admin $api/volumes/1/pin -X PUT --json '{"path":"b"}'    # still on a, and draining to b
host $api/host/volumes/1/reports --json '{"reports":[{"id":1,"attempt":1,"outcome":"ok","latency_us":900}]}'
host $api/host/volumes/1/dispatch --json '{"limit":32}'  # the barrier, on path b
```

Hosts have no quota, so allow disk space for their polling. Each submission or dispatch, even an empty one, keeps about 600 bytes in the database for a day, and a command that's submitted and handed out adds about 130. That's 0.5 GB for a host that polls ten times a second. A request of probes keeps about 600 bytes too, and for each of the volume's paths about 60 more than its name.

If you're upgrading from a build that can't clear a host, replace every copy before you clear one or remove an administrator. From one that can't take probes, replace every copy before you probe or disable a path, since an old copy takes every path to be up. A copy from before `end-sessions` still ends a colleague's sessions without a password, and can keep a new copy from a volume that it polls hard, so don't run the two together for long.

## Routes

`GET /healthz` is for a load balancer, and needs no token. It answers 200 if this copy gets an answer from its database within two seconds, and otherwise 503.

Administrators send the token from `/login`. Where a body has `password`, it's the caller's own. A wrong one gets 403 `bad_password`, and a session that has ended gets 401.

| Route | Body | What it does |
|-|-|-|
| `POST /login`, `POST /logout` | `name`, `password` to log in | Begins or ends a session |
| `PUT /password` | `password`, `new_password` | Ends the caller's sessions, and returns a new token |
| `GET /admins`, `POST /admins` | `name`, `initial_password`, `password` | Lists or adds administrators |
| `POST /admins/:id/remove` | `password` | Removes a colleague, and ends their sessions |
| `POST /admins/:id/end-sessions` | `password` | Ends all of a colleague's sessions |
| `GET /hosts`, `POST /hosts` | `name` | Lists or adds hosts |
| `GET /hosts/:id/keys`, `POST /hosts/:id/keys` | `password`, and optionally `label` and the id of a key that it `replaces` | Lists keys, or makes one, which is shown once |
| `DELETE /hosts/:id/keys/:key_id` | | Revokes a key |
| `GET /volumes`, `POST /volumes` | `name`, `paths`, `host_ids` | Lists volumes with their queues' sizes and `paths_up`, or adds one |
| `GET /volumes/:id` | | Shows each path's `score`, `state` and `down_for`, and its queue in the planned order |
| `PUT /volumes/:id/pin`, `DELETE /volumes/:id/pin` | `path` | Pins it to a path that's up, or lifts the pin |
| `POST /volumes/:id/disable`, `POST /volumes/:id/enable` | `path` | Takes a path out of use, or puts it back and forgets its marks |
| `PUT /volumes/:id/paths` | `paths` | Replaces its whole list of paths, and replies as a pin does |
| `POST /volumes/:id/hosts/:host_id/clear` | | Drops a dead host's commands and marks, and returns the `volume` and what was `cleared` |

The lists of hosts and volumes come in pages of 100, so pass a page's `next` as `?after=`.

**By clearing a host, you vouch that it's fenced, and that no controller can still carry out its commands.** The service can't check that, and a write that lands afterward could overwrite a newer one. Revoke the host's keys first, or you get 409 `host_has_keys`. `cleared` lists its commands as they were just before, so the writes that are `in_flight` there, or have an `attempt` above 0, are in doubt. Send an `Idempotency-Key` to get the same list from a retry, for a day, whatever keys the host has by then. The retry has to be the same administrator's, though it may be from another session. A colleague's is a new clear, even under the same key. A barrier that still has a command ahead of it stays in the queue, with the state `cleared`, until nothing is.

Hosts send their key, to routes under `/host/volumes/:id`. The first three need an `Idempotency-Key` header, which is new for each request and the same for its retries. A retry is recognized for a day, if it's sent with the same host key or one that `replaces` it.

| Route | Body | What it does |
|-|-|-|
| `POST …/commands` | `operations`: each a `read` or a `write` with its `block` and `count`, or a `barrier` | Queues them in that order, and returns their `ids` |
| `POST …/dispatch` | `limit` | Returns the `commands` that are now in flight, to be sent on `volume.active_path` |
| `POST …/probes` | `probes`: up to 256, each with `path`, `latency_us` and an `outcome` of `ok` or `error` | Counts them, and returns the `volume` and its `paths`, each with its `name`, `score` and `state` |
| `POST …/reports` | `reports`: each with `id`, `attempt`, `latency_us` and an `outcome` | `ok` finishes a command, `error` queues it again, and `abandoned` gives up on it |
| `GET …/commands` | | Lists the host's unfinished commands, as after a restart |

## Probing paths

Only probes measure an idle path, so without them a dead one decays until it looks best. Have each host test every path every few seconds, with a small read outside the queue, and send the results:

```sh
host $api/host/volumes/1/probes --json '{"probes":[{"path":"a","outcome":"error","latency_us":5000},{"path":"b","outcome":"ok","latency_us":300}]}'
```

Three errors in a row from one host mark a path `down`. The volume then keeps off it, unless it's already there and is pinned or has nowhere to go. Keep probing a path that's down, since it takes three `ok`s in a row from that same host to lift the mark. An empty list just returns the paths.

A volume's paths can change, so have the host probe those in the latest reply's `paths`, which is how it learns of a new one. If it names one that has been left out, it gets 400 `unknown_path`, and none of that request's probes count. It should then send an empty list, under a new `Idempotency-Key`, and go on with the paths that come back. A dispatch can name a new path as `active_path` before the host has probed it.

`down_for` shows an administrator whose marks those are. Marks don't expire, so if that host is gone for good, clear it or enable the path. Watch `paths_up` in `GET /volumes` for lost redundancy.

## Servicing a controller

Disabling a path leaves failover working among the others. For each volume that uses the controller:

1. Disable its path. That gets 409 `path_pinned` if the volume is pinned to it, so lift the pin first, and 409 `last_path` if no other path is up.
2. Wait until `active_path` is another path. Until then, commands may still be in flight on this one. If it hasn't moved and `draining_to` is null, the volume has nowhere to go, and hands out nothing until it has: another path has to come up, or its pinned one if it has a pin.
3. Service the controller.
4. Enable the path, which also forgets the marks that hosts made meanwhile. Its score decays as usual, and the volume only goes back if it's clearly better or the volume needs it.

```sh
admin $api/volumes/1/disable --json '{"path":"a"}'
admin $api/volumes/1 | field active_path
admin $api/volumes/1/enable --json '{"path":"a"}'
```

## Replacing a controller

First make sure that every host can reach the new controller, since its path starts `up` at 0, and the volume may move to it at once. Then, for each volume that uses the old one, send the whole new list, in any order. Here c replaces a:

```sh
admin $api/volumes/1/paths -X PUT --json '{"paths":["b","c"]}'
```

Once that gets 200, the old path is gone and nothing is in flight on it. If the volume was on it, the reply's `active_path` is where it has moved. The paths that stay keep their scores, states and marks. A list that leaves a path out gets the first of these 409s that applies, and then nothing is saved:

| Code | Why | What to do |
|-|-|-|
| `path_pinned` | The pinned path is left out | Lift the pin, or pin another path |
| `last_path` | No listed path would be up | List a new path, or enable one |
| `pinned_path_down` | The volume's own path is left out, and it has nowhere to go, since it's pinned to another that's down | Lift the pin, or wait for that path to come up |
| `path_in_use` | The volume's own path is left out, and commands are in flight on it | Send the list again once they've been reported |

A refusal starts no drain, so a busy volume may keep getting `path_in_use`. In that case disable the old path, wait until `active_path` is another, and send the list again. If no other path is up, add the new one first, with a list that has both.

## Stuck volumes

A volume is stuck while something else keeps its row locked in the database. Its changes wait in line, holding no connection, and go through once it's free. After 25 to 28 seconds they get 503 `busy` and save nothing, so send them again under the same `Idempotency-Key`. Other volumes are served meanwhile, however many are stuck: with 1,500 held from psql, a submission to an idle one took under 20 ms.

Two limits remain, and both need a copy of the service that has frozen partway through changes. They assume the default of 16 connections (`SQL_POOL`).

- A frozen copy holds up to 14 volumes, and each change to one of those waits a tenth of a second in the database before it steps aside. So if frozen copies hold more than about 50 volumes at once, other volumes can wait over a second at first.
- Ending the key or the sessions of a frozen change's caller waits for that change, and so does that administrator's login. Postgres usually ends it after 3 seconds, and until then other volumes can wait half a second. If it lasts over 8 seconds they can wait more than one, and after 25 the ending gets 503. So have your health check kill a copy that has stopped answering.

## What's proved

These hold for every submission, dispatch, report, probe, pin, disabling, enabling, change of paths, clear and decay, on any volume (`Volume.apply` in src/volumes.stet). NOTES.md says what makes a path clearly better.

Where a rule says what's accepted or refused, it's about a well-formed request that's within the limits and gets its turn. Which error a refusal gets, and that it saves nothing, are only tested.

Paths:

- A volume changes path only when it has nothing in flight, and a command stays in flight until its own host reports on that attempt or is cleared.
- The one active path is one of the volume's, and everything in flight is on it.
- A volume never moves to a path that's disabled or that any host has marked, and never leaves its pinned path. Nothing is handed out on a disabled path.
- A pinned volume moves only to its pinned path. Any other moves only to the lowest-scoring path that's up. That path has to be clearly better, unless the volume's own isn't up or is left out.
- While a volume is waiting to move, nothing is handed out. It moves as soon as nothing is in flight.
- A pin is refused just when its path is unknown or isn't up.
- A path that's already disabled can always be disabled again. Any other disabling is refused just when the path is unknown or pinned, or no other path is up.
- Only an administrator disables a path. It stays disabled until it's enabled or left out.

Changing the paths:

- Once a list is accepted, the volume's paths are exactly those listed. No path comes or goes in any other way.
- A path that stays keeps its state, every host's marks and counts, and its score, apart from decay that was due. A new one is up at 0, with no marks or counts.
- A path is never dropped while a command is in flight on it. If a path was up before the change, one is up after it.
- A list that leaves nothing out is accepted. Any other is refused just for the four reasons under "Replacing a controller".

Probes:

- A path is down just when it isn't disabled and some host has marked it.
- Three errors in a row from a host mark a path, and three `ok`s in a row from that host lift the mark. It makes no difference how they're split among requests (src/marks.stet).
- Clearing a host forgets its marks and counts, and enabling a path forgets every host's there. Nothing else touches them while the path stays in the list, so only that host or an administrator lifts a mark.
- Probes are refused just when one names an unknown path.

Commands:

- A submission that fits queues each of its commands, under a new id. No command appears in any other way.
- Unless its host is cleared, a command stays until that host reports it done or abandoned, and then it's gone. After an error it's queued again. If a batch has several reports on one attempt, the first decides.
- A command is only handed to its own host, and never while it's already in flight. Unless the volume is draining or its path is disabled, a host gets all of its queued commands that the next rule doesn't hold back, up to its limit.
- No command is in flight while an earlier barrier is unfinished, and no barrier while any earlier command is. The same goes for two commands that share a block, if either writes. Finished doesn't mean carried out, since a command may have been abandoned or cleared.

Clearing a host:

- All of that host's commands go, except a barrier that still has a command ahead of it. Such a barrier is marked as cleared, and is never handed out, so no host flushes for it. It goes as soon as the commands ahead of it have.
- Other hosts keep their commands, apart from barriers that were already cleared, and those in flight stay in flight. No score rises.
- No barrier goes while a command that was submitted before it remains. Until then a cleared one holds back what follows, like any other.
- A clear lists each of the host's commands once, in the planned order, apart from barriers that were already cleared. That the reply shows them as they were before is only tested.

The planned order:

- The commands ahead of a barrier are just those that were submitted before it, and commands that share a written block are in the order that they were submitted.
- New commands join the end, and the others keep their places until the volume moves. After a move, each command starts at no lower a block than the one before it, unless the two have to keep their order.

Scores:

- A report raises the score of the path that its command was on, by the amount in NOTES.md, and of no other. A probe does the same for the path that it names. Nothing else raises a score, and only decay lowers one.
- Every change first catches up on decay, by taking an eighth off each score for every 10 seconds that have ended. While any score is above zero, the next decay is due at the end of the current 10 seconds.
- With no more reports or probes, every score decays to zero within 25 minutes of when the next decay is due. That holds however late or often decay runs, though a score only shows it once decay has run (src/volume_proofs.stet).

And around that:

- Replanning returns a permutation of the queue, with each barrier where it was and the same commands ahead of it (src/ordering.stet).
- The list of commands that's made for an administrator has each unfinished command once, as it is, and none ahead of a barrier or an overlapping write that it has to follow. A host's list is the same, with only its own commands (src/views.stet).
- No route submits, dispatches, reports or probes in a host's name without first locking that host's key and looking up its attachment to the volume, in the same transaction (src/main.stet). That the lock and the lookup do their jobs is only tested.
- No route clears a host without checking its attachment and its keys, and then checking the host again in the transaction that clears it (src/main.stet, src/access.stet). That those checks find a key that works, even one that was just made, is only tested.
- No route ends a colleague's sessions or removes them without first confirming a password (src/main.stet). That it's the caller's own is only tested.
- The route that removes an administrator only does so after confirming the password of a different one (src/admins.stet). That one always remains, when they remove each other at once, is only tested.
- No route changes a volume without first waiting in a line (src/main.stet). That stuck volumes don't hold up the others is only tested. Many that are hard at work can still slow them, since they share the connections to the database.

## Where the proofs stop

- They're about one volume in memory, and about calls that return. They don't rule out a panic, which would fail that request and save nothing.
- They don't cover SQL, the libraries or JSON, or that a route passes on what was asked and sends the right list.
- They don't cover retries under the same `Idempotency-Key`. A dispatch's retry gets its first reply, so it can show a command that has since finished, or a path that has since been disabled or left out.
- They take the time as given. A change reads it as its transaction begins, so it may move the volume for a score that has decayed a moment later.
- They don't say that the decay job runs. It passes over a volume that's locked, so one that's kept locked by refused requests alone may show old scores, until a change is accepted.
- The planned order isn't checked as it's loaded, so another program's edit to the database could spoil it unnoticed. What's handed out would still be safe, since that goes by the order of submission.
- An administrator who clears a host is trusted to have fenced it.
- An administrator who adds a path is trusted to have made it reachable.
- Hosts are trusted to probe truthfully. One host can mark every path of its volume down, for all who share it.
- Hosts are trusted to send a command only on the path that they were given, and to report it only once the controller can no longer carry it out.

## What's only tested or checked at run time

- Checked on every change, as the volume is loaded and as it's saved: that whatever is in flight is on its active path and has nothing to wait for, that only queued barriers are marked as cleared, and that a decay is due if a score needs one. A volume that fails this gets 500 for every change. Foreign keys also make the database refuse a volume with no active path, a move while a command is in flight, or a cleared barrier in flight.
- Tested against a plain model (src/model.tests), with two volumes on the server: the routes, loading and saving, what replies show, `paths_up`, which of several paths with the same score is taken, and that commands are handed out in the planned order.
- Tested with simulated races and faults, and with two real servers in test/two_servers.py: locking, retries, a change of paths against dispatches, that a busy volume's scores decay, that administrators who remove each other leave one, that other volumes are served while many are stuck or a key is revoked, that a right password gets 401 and not 403 if its session has just ended, and that nothing is saved for a session or a key once its ending has been answered.
- Tested with simulated races alone: probes against each other, a disabling against a pin or another disabling, a change of paths against a pin, a probe or another such change, a clear against a new key, a report or another clear, a removal against that administrator's own requests and logins, a waiting change against a 21st login, and that a stuck volume's changes keep their order.
- Tested with two real servers alone: that nothing is handed out on a path once its disabling has been answered, and that ending a frozen change's key or session doesn't keep other volumes waiting for it.
- Tested with examples: that a database from an earlier build opens, signing in, a session's week and idle hours, keys, a clear's retry whatever has happened since, who may call each route, that a removed administrator stays out after a restart, creating a volume, the limits on a list of paths, the pages of a list, and that decay runs on time.
- Tested with simulated outages: that `/healthz` gets 503 within five seconds of the database refusing, dropping or ignoring connections, and 200 once it's back or while a volume is busy.
- Tested for leaks: a host can't tell that a volume exists unless it's attached, and no password, token or key is saved or logged. Hosts that share a volume can tell something of each other's commands, from the ids and from what's held back.
