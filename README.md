# Multipath Drain Scheduler

An HTTP service on Postgres that schedules a storage volume's commands over its controllers. Hosts queue commands, take those that may be sent, and report how each went. When another path scores clearly better, or an administrator pins one, the service stops handing out commands, waits for those in flight, and then moves the queue. It only schedules, and never sees a command's data.

## Running it

Build it with `stet build`, which writes tmp/main. It needs Postgres 14 or later, and any number of copies can share a database. It listens on `HOST` and `PORT`, which default to 127.0.0.1:8080.

    export ADMIN_NAME=ann ADMIN_PASSWORD='choose a long password'  # the first administrator
    DATABASE_URL=postgres://app@localhost/drain tmp/main

To try it on a development database, run `kit/bin/with-database tmp/main` in place of that second line. Then, in another shell:

```sh
api=127.0.0.1:8080
field() { python3 -c "import json, sys; print(json.load(sys.stdin)['$1'])"; }

token=$(curl -s $api/login --json '{"name":"ann","password":"choose a long password"}' | field token)
admin() { curl -s -H "Authorization: Bearer $token" "$@"; }
admin $api/hosts --json '{"name":"db1"}'
admin $api/volumes --json '{"name":"data","paths":["a","b"],"host_ids":[1]}'

key=$(admin $api/hosts/1/keys --json '{"password":"choose a long password"}' | field key)
host() { curl -s -H "Authorization: Bearer $key" -H "Idempotency-Key: $(openssl rand -hex 16)" "$@"; }
host $api/host/volumes/1/commands --json '{"operations":[{"kind":"write","block":64,"count":8},{"kind":"barrier"}]}'
host $api/host/volumes/1/dispatch --json '{"limit":32}'  # the write, on path a

admin $api/volumes/1/pin -X PUT --json '{"path":"b"}'    # still on a, and draining to b
host $api/host/volumes/1/reports --json '{"reports":[{"id":1,"attempt":1,"outcome":"ok","latency_us":900}]}'
host $api/host/volumes/1/dispatch --json '{"limit":32}'  # the barrier, on path b
```

## Routes

Administrators send the token from `/login`. Where a body has `password`, it's the caller's own.

| Route | Body | What it does |
|-|-|-|
| `POST /login`, `POST /logout` | `name`, `password` to log in | Begins or ends a session |
| `PUT /password` | `password`, `new_password` | Ends the caller's sessions, and returns a new token |
| `GET /admins`, `POST /admins` | `name`, `initial_password`, `password` | Lists or adds administrators |
| `DELETE /admins/:id/sessions` | | Ends all of a colleague's sessions |
| `GET /hosts`, `POST /hosts` | `name` | Lists or adds hosts |
| `GET /hosts/:id/keys`, `POST /hosts/:id/keys` | `password`, and optionally `label` and the id of a key that it `replaces` | Lists keys, or makes one, which is shown once |
| `DELETE /hosts/:id/keys/:key_id` | | Revokes a key |
| `GET /volumes`, `POST /volumes` | `name`, `paths`, `host_ids` | Lists volumes with their queues' sizes, or adds one |
| `GET /volumes/:id` | | Shows its paths' scores, and its queue in the planned order |
| `PUT /volumes/:id/pin`, `DELETE /volumes/:id/pin` | `path` | Pins it, or lifts the pin |

The lists of hosts and volumes come in pages of 100, so pass a page's `next` as `?after=`.

Hosts send their key, to routes under `/host/volumes/:id`. The first two need an `Idempotency-Key` header, which is new for each request and the same for its retries.

| Route | Body | What it does |
|-|-|-|
| `POST …/commands` | `operations`: each a `read` or a `write` with its `block` and `count`, or a `barrier` | Queues them in that order, and returns their `ids` |
| `POST …/dispatch` | `limit` | Returns the `commands` that are now in flight, to be sent on `volume.active_path` |
| `POST …/reports` | `reports`: each with `id`, `attempt`, `latency_us` and an `outcome` | `ok` finishes a command, `error` queues it again, and `abandoned` gives up on it |
| `GET …/commands` | | Lists the host's unfinished commands, as after a restart |

## What's proved

These hold for every submission, dispatch, report, pin and decay, on any volume (`Volume.apply` in src/volumes.stet):

- A volume changes path only when it has nothing in flight, and a command stays in flight until its own host reports on that attempt.
- The one active path is one of the volume's, and everything in flight is on it.
- No command is in flight while an earlier barrier is unfinished, and no barrier while any earlier command is. The same goes for two commands that share a block, if either writes.
- A command stays until its host reports it done or abandoned. It's only handed to that host, and never while it's already in flight.
- A volume moves only to its pinned path, or if it has none, to a clearly better one. Nothing is handed out while such a path is waiting, and the change that ends the drain makes the move.

And of the functions that those use:

- Replanning returns a permutation of the queue, with each barrier where it was and the same commands ahead of it. Commands that share a written block keep their order (src/ordering.stet).
- Decay never raises a score, lowers any that isn't zero, and takes every score to zero within 150 periods (src/scores.stet).

## What's only tested or checked at run time

- Tested: signing in, ending sessions, keys and who may call each route; retries; creating a volume; that a report scores the right path and removes a finished command; that replanning sorts by block and its order is saved; that decay runs on time; and what replies show.
- The proofs are about one volume in memory. Locking, loading and saving it are tested, with simulated races and faults, and with two real servers in test/two_servers.py.
- Checked on every change: that the volume keeps its rules as it's loaded and as it's saved. Foreign keys also make the database refuse a volume with no active path, or a move while a command is in flight.
- Hosts are trusted to send a command only on the path that they were given, and to report it only once the controller can no longer carry it out.
