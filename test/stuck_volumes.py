#!/usr/bin/env python3
"""Keeps a volume busy, others stuck, and a caller held as a frozen copy would hold it. This needs psql."""
import os
import subprocess
import time
from concurrent.futures import ThreadPoolExecutor
from contextlib import contextmanager

from two_servers import PASSWORD, PORTS, add_host, add_volume, call, ok, oldest_key_id, report_on, timed, two_servers


@contextmanager
def holding(statement):
    """Keeps the locks that a statement takes, from outside the servers."""
    command = ["psql", "-qAt", "-v", "ON_ERROR_STOP=1", os.environ["DATABASE_URL"]]
    with subprocess.Popen(command, stdin=subprocess.PIPE, stdout=subprocess.PIPE, text=True) as psql:
        print(f"begin; select count(*) from ({statement}) held;", file=psql.stdin, flush=True)
        assert int(psql.stdout.readline()) > 0
        yield


def add_volumes(admin, host_id, count):
    return [add_volume(admin, [host_id]) for _ in range(count)]


def submission(key, volume_id):
    return key, "POST", f"/host/volumes/{volume_id}/commands", {"operations": [{"kind": "barrier"}]}, PORTS[0]


def decay_while_busy(admin, host):
    """A host polls a draining volume so hard that it's never unlocked. The servers stay healthy."""
    host_id, key = host
    volume = f"/volumes/{add_volume(admin, [host_id])}"
    operations = [{"kind": "write", "block": n, "count": 1} for n in range(1000)]
    ok(key, "POST", f"/host{volume}/commands", {"operations": operations})
    sent = ok(key, "POST", f"/host{volume}/dispatch", {"limit": 1000})["commands"]
    reports = [report_on(command, "error", 0) for command in sent[:2]]
    assert ok(key, "POST", f"/host{volume}/reports", {"reports": reports})["volume"]["draining_to"] == "b"
    decayed_by = time.time() + 10

    def poll():
        while True:
            is_due = time.time() > decayed_by
            if ok(key, "POST", f"/host{volume}/dispatch", {"limit": 1})["volume"]["draining_to"] is None:
                return
            assert not is_due, "it's still draining for errors that should have decayed"

    with ThreadPoolExecutor(8) as pool:
        workers = [pool.submit(poll) for _ in range(8)]
        while not all(worker.done() for worker in workers):
            assert call(None, "GET", "/healthz")[0] == 200
            time.sleep(0.1)
        for worker in workers:
            worker.result()


def serve_while_stuck(admin, other_host):
    """The volumes stay stuck until the other requests are answered, so none of those can have waited."""
    (host_id, key), (other_id, other_key) = add_host(admin, "waiting"), other_host
    revoked = ok(admin, "POST", f"/hosts/{host_id}/keys", {"password": PASSWORD})
    stuck, idle = add_volumes(admin, host_id, 100), add_volume(admin, [other_id])
    with ThreadPoolExecutor(201) as pool:
        with holding(f"select from volume where id between {stuck[0]} and {stuck[-1]} for update"):
            refused = pool.submit(call, *submission(revoked["key"], stuck[0]))
            waiting = [pool.submit(ok, *submission(key, volume_id)) for volume_id in stuck * 2]
            time.sleep(0.5)
            timed("revoke while stuck", admin, "DELETE", f"/hosts/{host_id}/keys/{revoked['id']}", None, PORTS[0])
            timed("submit while stuck", *submission(other_key, idle))
            timed("pin while stuck", admin, "PUT", f"/volumes/{idle}/pin", {"path": "b"}, PORTS[0])
            assert not any(each.done() for each in waiting)
        assert sorted(each.result()["ids"] for each in waiting) == [[1]] * 100 + [[2]] * 100
        assert refused.result()[0] == 401


def end_while_frozen(admin, other_host):
    """A copy that freezes during a change keeps its caller's row locked, so ending that caller has to
    wait. Their other changes mustn't then take every connection. SQL's timeouts can't be simulated."""
    (host_id, key), (other_id, other_key) = add_host(admin, "frozen"), other_host
    key_id = oldest_key_id(admin, host_id)
    own, idle = add_volumes(admin, host_id, 20), add_volume(admin, [other_id])
    di_id = ok(admin, "POST", "/admins", {"name": "di", "initial_password": PASSWORD, "password": PASSWORD})["id"]
    login, password = {"name": "di", "password": PASSWORD}, {"password": PASSWORD}

    def check(row, ending, changes):
        with ThreadPoolExecutor(21) as pool:
            with holding(f"select from {row} for key share"):
                ended = pool.submit(ok, *ending, PORTS[0])
                time.sleep(0.3)
                sent = [pool.submit(call, *change) for change in changes]
                time.sleep(0.1)
                timed(f"submit during {ending[1]} {ending[2]}", *submission(other_key, idle))
                assert not ended.done(), "another host waited until the ending gave up"
            ended.result()
            assert {each.result()[0] for each in sent} <= {200, 201, 401}

    revocation = admin, "DELETE", f"/hosts/{host_id}/keys/{key_id}", None
    check(f"st_key where id = '{key_id}'", revocation, [submission(key, volume_id) for volume_id in own])
    for ending in [
        lambda di: (None, "POST", "/login", login),
        lambda di: (di, "POST", "/logout", None),
        lambda di: (di, "PUT", "/password", {**password, "new_password": PASSWORD}),
        lambda di: (admin, "POST", f"/admins/{di_id}/end-sessions", password),
        lambda di: (admin, "POST", f"/admins/{di_id}/remove", password),
    ]:
        di = ok(None, "POST", "/login", login)["token"]
        pins = [(di, "PUT", f"/volumes/{volume_id}/pin", {"path": "b"}, PORTS[0]) for volume_id in own]
        check(f"st_member where id = '{di_id}'", ending(di), pins)


with two_servers() as ann:
    db1 = add_host(ann, "db1")
    decay_while_busy(ann, db1)
    serve_while_stuck(ann, db1)
    end_while_frozen(ann, db1)
