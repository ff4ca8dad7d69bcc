# Multipath Drain Scheduler

Hosts reach a storage volume over several paths, one for each controller, and have to leave a flaky path without losing the order of their writes. This HTTP service decides when they do. Hosts queue their commands with it, take those that may be sent, and report how each went, which gives each path a score. When another path is clearly better, an administrator pins one, or the volume's own is down or disabled, the service *drains* the volume: it stops handing out commands, waits for those in flight, and then moves the queue. It never sees a command's data.

## Running it

Build it with `stet build`, and start it on a development database:

```sh
export ADMIN_NAME=ann ADMIN_PASSWORD='choose a long password'  # the first administrator
kit/bin/with-database tmp/main
```

In production, set `DATABASE_URL` to Postgres 14 or later, and run tmp/main itself. Any number of copies can share a database. It listens on `HOST` and `PORT`, which default to 127.0.0.1:8080.

In another shell, sign in, and add a host, its key, and a volume with the paths a and b. The examples follow on from each other, starting with an empty database, and a line that begins with `#` shows a reply.

```sh
api=127.0.0.1:8080
field() { python3 -c "import json, sys; print(json.load(sys.stdin)['$1'])"; }

token=$(curl -s $api/login --json '{"name":"ann","password":"choose a long password"}' | field token)
admin() { curl -s -w '\n' -H "Authorization: Bearer $token" "$@"; }
admin $api/hosts --json '{"name":"db1"}'
# {"id":1,"name":"db1"}
admin $api/volumes --json '{"name":"data","paths":["a","b"],"host_ids":[1]}'
# {"id":1}

key=$(admin $api/hosts/1/keys --json '{"password":"choose a long password"}' | field key)
host() { curl -s -w '\n' -H "Authorization: Bearer $key" -H "Idempotency-Key: $(openssl rand -hex 16)" "$@"; }
```

The host queues a write and a barrier. It's only handed the write, to send on path a, since a barrier waits for everything before it.

```sh
host $api/host/volumes/1/commands --json '{"operations":[{"kind":"write","block":64,"count":8},{"kind":"barrier"}]}'
# {"ids":[1,2]}
host $api/host/volumes/1/dispatch --json '{"limit":32}'
# {"volume":{"id":1,"active_path":"a","pinned_path":null,"draining_to":null},"commands":[{"id":1,"host_id":1,"operation":{"kind":"write","block":64,"count":8},"state":"in_flight","attempt":1}]}
```

Now pin the volume to b. It stays on a until the host has reported the write, and then the barrier is handed out on b.

```sh
admin $api/volumes/1/pin -X PUT --json '{"path":"b"}'
# {"id":1,"active_path":"a","pinned_path":"b","draining_to":"b"}
host $api/host/volumes/1/reports --json '{"reports":[{"id":1,"attempt":1,"outcome":"ok","latency_us":900}]}'
# {"volume":{"id":1,"active_path":"b","pinned_path":"b","draining_to":null},"recorded":[1]}
host $api/host/volumes/1/dispatch --json '{"limit":32}'
# {"volume":{"id":1,"active_path":"b","pinned_path":"b","draining_to":null},"commands":[{"id":2,"host_id":1,"operation":{"kind":"barrier"},"state":"in_flight","attempt":1}]}
```

## Looking after a volume

**To service a controller,** disable its path on each volume that uses it, and wait until `active_path` is another. Enable it again afterward. A pinned path can't be disabled, so this lifts the pin first:

```sh
admin $api/volumes/1/pin -X DELETE
# {"id":1,"active_path":"b","pinned_path":null,"draining_to":null}
admin $api/volumes/1/disable --json '{"path":"b"}'
# {"id":1,"active_path":"b","pinned_path":null,"draining_to":"a"}
host $api/host/volumes/1/reports --json '{"reports":[{"id":2,"attempt":1,"outcome":"ok","latency_us":900}]}'
# {"volume":{"id":1,"active_path":"a","pinned_path":null,"draining_to":null},"recorded":[2]}
admin $api/volumes/1/enable --json '{"path":"b"}'
# {"id":1,"active_path":"a","pinned_path":null,"draining_to":null}
```

If the volume hasn't moved and `draining_to` is null, it has nowhere to go. It hands out nothing until another path comes up, or its pinned one if it has a pin.

**To replace a controller,** make sure that every host can reach the new one, since the volume may move to it at once. Then send the volume's whole new list. Here c replaces a:

```sh
admin $api/volumes/1/paths -X PUT --json '{"paths":["b","c"]}'
# {"id":1,"active_path":"c","pinned_path":null,"draining_to":null}
```

While commands are in flight on the old path, that gets 409 `path_in_use` and starts no drain. So on a busy volume, add the new path, disable the old one, and leave it out once the volume has moved. NOTES.md has the other reasons why a list or a disabling is refused.

**To find dead paths,** have each host test every path every few seconds, with a small read outside the queue, and send the results to `…/probes`. Otherwise an idle path's score decays until it looks best, even if it's dead. Three errors in a row from one host mark a path `down`, and three `ok`s in a row from that host lift the mark, so keep probing it. A host should probe the `paths` in its latest reply. If it gets 400 `unknown_path`, an empty list fetches them. Watch `paths_up` in `GET /volumes` for lost redundancy.

**To clear a dead host,** whose commands would hold up a drain forever, fence it, revoke its keys, and send its `clear` with an `Idempotency-Key`. The reply's `cleared` lists its commands as they were. The writes that are `in_flight` there, or have an `attempt` above 0, are in doubt.

## Routes

Administrators send the token from `/login`. A `password` in a body is the caller's own, and a wrong one gets 403 `bad_password`. The lists of hosts and volumes come in pages of 100, so pass a page's `next` as `?after=`.

| Route | Body | What it does |
|-|-|-|
| `POST /login`, `POST /logout` | `name`, `password` to log in | Begins or ends a session |
| `PUT /password` | `password`, `new_password` | Ends the caller's sessions, and returns a new token |
| `GET /admins`, `POST /admins` | `name`, `initial_password`, `password` | Lists or adds administrators |
| `POST /admins/:id/remove` | `password` | Removes a colleague, and ends their sessions |
| `POST /admins/:id/end-sessions` | `password` | Ends all of a colleague's sessions |
| `GET /hosts`, `POST /hosts` | `name` | Lists or adds hosts |
| `GET /hosts/:id/keys`, `POST /hosts/:id/keys` | `password`, and optionally `label` and the id of a key that it `replaces` | Lists keys, or makes one, which is shown once |
| `DELETE /hosts/:id/keys/:key_id` | | Revokes a key. Until then it works, even if it has been replaced |
| `GET /volumes`, `POST /volumes` | `name`, `paths`, `host_ids` | Lists volumes with their queues' sizes and `paths_up`, or adds one |
| `GET /volumes/:id` | | Shows its queue in the planned order, and each path's `score`, `state` and `down_for`, the hosts that have marked it |
| `PUT /volumes/:id/pin`, `DELETE /volumes/:id/pin` | `path` | Pins it to a path that's up, or lifts the pin |
| `POST /volumes/:id/disable`, `POST /volumes/:id/enable` | `path` | Takes a path out of use, or puts it back and forgets its marks |
| `PUT /volumes/:id/paths` | `paths` | Replaces its whole list of paths |
| `POST /volumes/:id/hosts/:host_id/clear` | | Drops a dead host's commands and marks, or gets 409 `host_has_keys` |

Hosts send their key, to routes under `/host/volumes/:id`. The first three need an `Idempotency-Key` header, which is new for each request and the same for its retries. A retry gets the first reply for a day, if it's sent with the same host key or one that `replaces` it.

| Route | Body | What it does |
|-|-|-|
| `POST …/commands` | `operations`: each a `read` or a `write` with its `block` and `count`, or a `barrier` | Queues them in that order, and returns their `ids` |
| `POST …/dispatch` | `limit` | Returns the `commands` that are now in flight, to be sent on `volume.active_path` |
| `POST …/probes` | `probes`: up to 256, each with `path`, `latency_us` and an `outcome` of `ok` or `error` | Counts them, and returns the `volume` and its `paths`, each with its `name`, `score` and `state` |
| `POST …/reports` | `reports`: each with `id`, `attempt`, `latency_us` and an `outcome` | `ok` finishes a command, `error` queues it again, and `abandoned` gives up on it |
| `GET …/commands` | | Lists the host's unfinished commands, as after a restart |

`GET /healthz` needs no token. It answers 200 if this copy hears from its database within two seconds, and otherwise 503.

## Limits that an operator has to know

Hosts:

- **By clearing a host, you vouch that no controller can still carry out its commands.** The service can't check that, and a write that lands afterward could overwrite a newer one.
- Hosts are trusted to send a command only on the path that they were given, and to report it only once the controller can no longer carry it out. They're also trusted to probe truthfully, so one host can mark every path down for all who share its volume.
- Marks don't expire. If the host that made one is gone for good, clear it or enable the path.
- A volume has up to 64 paths, 256 hosts and 1,000 unfinished commands. Hosts have no quota, so one can fill a shared queue.
- Each submission, dispatch or request of probes keeps about 600 bytes in the database for a day, which is 0.5 GB for a host that polls ten times a second. A command adds about 130, and probes add the name of each of the volume's paths and about 60 more.

Retries and backups:

- Make a key's replacement before revoking it. Otherwise `replaces` gets 404, and a retried submission is queued twice.
- A dispatch's retry gets its first reply, so it can show a command that has since finished, or a path that has since been disabled or left out.
- A clear's retry only gets the first list if it's the same administrator's, from any session, within a day. A colleague's is a new clear, even under the same key.
- A request that its client gave up on can still be saved while it waits, even after a later one through another copy. An enabling can undo a disabling that way.
- Restoring a backup hands out finished writes again, and revives revoked keys.

Administrators:

- The host keys and accounts that a removed administrator made still work.
- A stolen session can use up its owner's tries at a password. The owner then gets 429 on changing it or ending their own sessions, so keep a second administrator, who can end them.

Stuck volumes and frozen copies:

- A volume is stuck while something else keeps its row locked in the database. Its changes wait in line, and after 25 to 28 seconds they get 503 `busy` and save nothing, so send them again under the same `Idempotency-Key`. Other volumes are served meanwhile: with 1,500 stuck, a submission to an idle one took under 20 ms. Many busy volumes can still slow the rest, since they share the connections.
- A copy that freezes partway through changes holds up to 14 volumes, with the default of 16 connections (`SQL_POOL`). If frozen copies hold more than about 50 at once, other volumes can wait over a second at first.
- Ending the key or sessions of a frozen change's caller waits for that change, and so does that administrator's login. Postgres usually ends it after 3 seconds, and until then other volumes can wait half a second. If it lasts over 8 seconds they can wait more than one, and after 25 the ending gets 503. So have your health check kill a copy that has stopped answering.
- Those figures of 50 volumes and 8 seconds were worked out, and not measured.

Upgrades:

- Replace every copy before you use a feature that the old build lacks. It may not know of cleared hosts or removed administrators, or may take every path to be up. A copy from before `end-sessions` ends sessions without a password, and can keep a new copy from a volume that it polls hard.

## What's proved

`stet prove` shows that these hold for every change to a volume (src/volume_rules.stet). NOTES.md has the rules for scores and refusals.

- **Moving.** A volume has one active path, and everything in flight is on it. It moves only when nothing is in flight, and only to a path that's up. That's its pinned path, or with no pin the one that scores lowest, which has to be clearly better unless its own isn't up or is left out. Nothing is handed out during a drain or on a disabled path, and the volume moves as soon as it has drained.
- **Order.** No command is in flight while an earlier barrier is unfinished, and no barrier while any earlier command is. The same goes for two commands that share a block, if either writes. A command that was abandoned or cleared counts as finished. Replanning returns a permutation of the queue, with the same commands ahead of each barrier, and commands keep their places until the volume moves.
- **Commands.** A submission that fits queues each of its commands under a new id. A command then stays until its own host reports it done or abandoned, or is cleared. It's only handed to that host, and never while it's already in flight. Unless the volume is draining or its path is disabled, a host gets all of its queued commands that needn't wait for another, up to its limit.
- **Clearing.** A clear lists and removes that host's commands, and loses none of another host's that haven't been cleared. But a cleared barrier stays for as long as a command is ahead of it. It holds back what follows, but is never handed out, so no host flushes for it.
- **Paths.** Three errors in a row from a host mark a path down, and three `ok`s lift the mark, however they're split among requests. Only that host or an administrator lifts a mark, and only an administrator disables or enables a path. An accepted list leaves exactly the listed paths, never drops one with a command in flight, and changes nothing about those that stay, apart from decay that was due.
- **Scores.** Only a report or a probe raises a score, and only decay lowers one, each by the amount in NOTES.md. With no more reports or probes, every score reaches zero within 25 minutes of when the next decay is due, though it only shows that once decay has run (src/volume_proofs.stet).
- **Refusals.** A well-formed change that's within the limits and gets its turn is refused only for a full queue, an unknown path, or the reasons that NOTES.md gives for a pin, a disabling or a list of paths.

It also shows that the list that's made of a volume's or a host's commands has each one once, as it is, and none ahead of one that it has to follow (src/views.stet). And it shows that no route skips these checks (src/main.stet), though that the checks themselves work is only tested:

- A host's change first locks that host's key and looks up its attachment to the volume.
- A clear first checks the host's attachment and keys, and checks the host again in its transaction.
- Ending a colleague's sessions or removing them first confirms a password. For a removal, it's a different administrator's.
- A change to a volume first waits in a line.

## What's only tested

The proofs are about one volume in memory, at a time that they take as given, and about calls that return. A panic would fail its request and save nothing. They don't cover SQL, the libraries, JSON, or that a route passes on what was asked. `stet test --scripts` runs the tests below, and needs `psql`.

- Random steps on the server are compared with a plain model. That covers the routes, saving and loading, what replies show, how ties are broken, and the order in which commands are handed out.
- Simulated races and faults cover locking, retries, the health check, and that nothing is saved for a session or a key once its ending has been answered. They also cover that one administrator always remains, and that stuck volumes keep their changes in order and hold up no others.
- Two real servers on one database race with each other, end sessions and keys that are in use, and take the largest inputs (test/). Only they test that ending a frozen change's caller holds up no other volume.
- Examples cover which error a refusal gets and that it saves nothing, signing in, keys, who may call each route, the pages of a list, that decay runs on time, and that a database from an earlier build opens.
- Tests for leaks show that a host can't tell that a volume exists unless it's attached, and that no password, token or key is saved or logged. Hosts that share a volume can tell something of each other's commands, from the ids and from what's held back.

Some rules are also checked on every change, as the volume is loaded and saved. Whatever is in flight has to be on the active path with nothing to wait for, and a volume that fails a check gets 500 for every change. The database itself refuses a move while a command is in flight. The planned order isn't checked, so another program's edit could spoil it, but what's handed out would still be safe.
