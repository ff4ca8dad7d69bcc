#!/usr/bin/env python3
"""Runs two copies of the built server on one database. Hosts race on a volume while an administrator
moves its pin and disables and replaces its paths, and keep their own record of what's in flight.
Sessions and keys are ended on one server while they're used on the other. Then it sends the largest
inputs, keeps a volume busy and others stuck, and has administrators remove each other."""
import http.client
import json
import os
import random
import subprocess
import threading
import time
import uuid
from contextlib import contextmanager
from concurrent.futures import ThreadPoolExecutor
from functools import partial
from urllib.parse import quote

PORTS = [int(os.environ["PORT"]), int(os.environ["PORT"]) + 1]
PASSWORD = "the password of ann"


def call(token, method, path, body=None, port=None):
    headers = {"content-type": "application/json", "idempotency-key": str(uuid.uuid4())}
    if token:
        headers["authorization"] = f"Bearer {token}"
    connection = http.client.HTTPConnection("127.0.0.1", port or random.choice(PORTS), timeout=60)
    try:
        connection.request(method, path, None if body is None else json.dumps(body), headers)
        reply = connection.getresponse()
        return reply.status, reply.read()
    finally:
        connection.close()


def ok(token, method, path, body=None, port=None):
    status, text = call(token, method, path, body, port)
    assert 200 <= status < 300, (method, path, status, text)
    return json.loads(text) if text else None


def wait_until_up(port):
    for _ in range(600):
        try:
            if call(None, "GET", "/healthz", port=port)[0] == 200:
                return
        except OSError:
            pass
        time.sleep(0.1)
    raise AssertionError("the server didn't start")


def add_host(admin, name):
    host_id = ok(admin, "POST", "/hosts", {"name": name})["id"]
    return host_id, ok(admin, "POST", f"/hosts/{host_id}/keys", {"password": PASSWORD})["key"]


def oldest_key_id(admin, host_id):
    return ok(admin, "GET", f"/hosts/{host_id}/keys")["items"][0]["id"]


def add_volume(admin, host_ids, paths=("a", "b"), name=None, send=ok):
    body = {"name": name or str(uuid.uuid4()), "paths": paths, "host_ids": host_ids}
    return send(admin, "POST", "/volumes", body)["id"]


def report_on(command, outcome, latency_us=500):
    return {"id": command["id"], "attempt": command["attempt"], "outcome": outcome, "latency_us": latency_us}


def random_operation():
    if random.random() < 0.1:
        return {"kind": "barrier"}
    return {"kind": random.choice(["read", "write"]), "block": random.randrange(40), "count": random.randint(1, 4)}


def must_wait(later, earlier):
    kinds = {later["kind"], earlier["kind"]}
    if "barrier" in kinds:
        return True
    blocks = [set(range(each["block"], each["block"] + each["count"])) for each in (later, earlier)]
    return "write" in kinds and bool(blocks[0] & blocks[1])


class Absence:
    """One time that a path is out of use: from when that was answered, until it's about to be put back.
    A request only has to keep off the path if the same absence lasted from before it until after it."""

    def __init__(self, path=None):
        self.path, self.is_over = path, path is None

    def last_a_moment(self):
        time.sleep(0.05)
        self.is_over = True


class Race:
    """One volume, and the hosts' own record of what's unfinished and in flight on it."""

    def __init__(self, admin, hosts):
        self.admin = admin
        self.volume = f"/volumes/{add_volume(admin, [host_id for host_id, _ in hosts], ['a', 'b', 'c'])}"
        self.unfinished, self.in_flight, self.paths_used = {}, {}, set()
        self.lock, self.deadline = threading.Lock(), time.time() + 120
        self.disabled, self.left_out = Absence(), Absence()

    # What the hosts do.

    def submit(self, key):
        operations = [random_operation() for _ in range(10)]
        ids = ok(key, "POST", f"/host{self.volume}/commands", {"operations": operations})["ids"]
        self.unfinished.update(zip(ids, operations))

    def work(self, key):
        while self.unfinished and time.time() < self.deadline:
            path, commands = self.dispatch(key)
            self.begin(path, commands)
            time.sleep(random.random() / 50)
            self.finish(key, path, commands)

    def dispatch(self, key):
        disabled, left_out = self.disabled, self.left_out
        sent = ok(key, "POST", f"/host{self.volume}/dispatch", {"limit": 3})
        path = sent["volume"]["active_path"]
        if not disabled.is_over and sent["commands"]:
            assert path != disabled.path, "a command was handed out on a disabled path"
        if not left_out.is_over:
            assert path != left_out.path, "it's on a path that was left out"
        return path, sent["commands"]

    def begin(self, path, commands):
        with self.lock:
            for command in commands:
                number, operation = command["id"], command["operation"]
                assert number not in self.in_flight and self.unfinished[number] == operation, command
                assert set(self.in_flight.values()) <= {path}, "it moved before the drain"
                assert not any(n < number and must_wait(operation, other) for n, other in self.unfinished.items()), command
                self.in_flight[number] = path
                self.paths_used.add(path)

    def finish(self, key, path, commands):
        """Half of the commands on the path a fail."""
        reports = []
        with self.lock:
            for command in commands:
                has_failed = path == "a" and random.random() < 0.5
                reports.append(report_on(command, "error" if has_failed else "ok"))
                del self.in_flight[command["id"]]
                if not has_failed:
                    del self.unfinished[command["id"]]
        if reports:
            recorded = ok(key, "POST", f"/host{self.volume}/reports", {"reports": reports})["recorded"]
            assert recorded == [each["id"] for each in reports]

    # What the administrator does meanwhile.

    def pin_for_a_moment(self):
        """Returns the path that's active once the pin is lifted."""
        ok(self.admin, "PUT", f"{self.volume}/pin", {"path": random.choice("abc")})
        time.sleep(0.05)
        return ok(self.admin, "DELETE", f"{self.volume}/pin")["active_path"]

    def disable_for_a_moment(self, path):
        ok(self.admin, "POST", f"{self.volume}/disable", {"path": path})
        self.disabled = Absence(path)
        self.disabled.last_a_moment()
        ok(self.admin, "POST", f"{self.volume}/enable", {"path": path})

    def leave_out_for_a_moment(self, path):
        status, text = call(self.admin, "PUT", f"{self.volume}/paths", {"paths": sorted(set("abcd") - {path})})
        if status != 200:
            assert status == 409 and b"path_in_use" in text, (status, text)
            return
        with self.lock:
            assert path not in self.in_flight.values(), "a path was left out before its drain"
        self.left_out = Absence(path)
        self.left_out.last_a_moment()
        ok(self.admin, "PUT", f"{self.volume}/paths", {"paths": ["a", "b", "c", "d"]})


def work_while_paths_change(admin, hosts):
    race = Race(admin, hosts)
    for _, key in hosts * 10:
        race.submit(key)

    with ThreadPoolExecutor(4) as pool:
        workers = [pool.submit(race.work, key) for _, key in hosts * 2]
        while not any(worker.done() for worker in workers):
            active = race.pin_for_a_moment()
            time.sleep(0.05)
            race.disable_for_a_moment(active)
            race.leave_out_for_a_moment(ok(admin, "GET", race.volume)["active_path"])
        race.deadline = 0
        for worker in workers:
            worker.result()

    assert not race.unfinished and ok(admin, "GET", race.volume)["commands"] == []
    assert len(race.paths_used) > 1


def end_while_in_use(change, read, end, count_saved):
    """Keeps making a change on the first server, and ends its session or key on the second."""
    statuses, is_done = [], threading.Event()

    def keep_changing():
        while not is_done.is_set():
            statuses.append(change(PORTS[0]))

    # Each server has seen it work, in case either remembers that.
    assert [read(port) for port in PORTS] == [200, 200]
    before = count_saved()
    with ThreadPoolExecutor(4) as pool:
        workers = [pool.submit(keep_changing) for _ in range(4)]
        try:
            while len(statuses) < 10 and not any(worker.done() for worker in workers):
                time.sleep(0.005)
            end(PORTS[1])
            when_ended = count_saved()
            assert [(read(port), change(port)) for port in PORTS] == [(401, 401)] * 2
        finally:
            is_done.set()
        for worker in workers:
            worker.result()

    assert set(statuses) <= {201, 401}, statuses
    assert count_saved() == when_ended, "a change was saved after the ending was answered"
    assert when_ended - before == statuses.count(201) >= 10


def revoke_key_in_use(admin):
    host_id, key = add_host(admin, "revoked")
    key_id = oldest_key_id(admin, host_id)
    volume = f"/volumes/{add_volume(admin, [host_id], ['a'])}"
    end_while_in_use(
        lambda port: call(key, "POST", f"/host{volume}/commands", {"operations": [{"kind": "barrier"}]}, port)[0],
        lambda port: call(key, "GET", f"/host{volume}/commands", port=port)[0],
        lambda port: ok(admin, "DELETE", f"/hosts/{host_id}/keys/{key_id}", port=port),
        lambda: len(ok(admin, "GET", volume)["commands"]),
    )


def count_hosts(admin, query=""):
    page = ok(admin, "GET", f"/hosts{query}")
    return len(page["items"]) + (count_hosts(admin, f"?after={quote(page['next'])}") if page.get("next") else 0)


def end_sessions_in_use(admin):
    password = "the password of bo"
    bo_id = ok(admin, "POST", "/admins", {"name": "bo", "initial_password": password, "password": PASSWORD})["id"]
    for end in [
        lambda port: ok(admin, "POST", f"/admins/{bo_id}/end-sessions", {"password": PASSWORD}, port),
        lambda port: ok(bo, "POST", "/logout", port=port),
        lambda port: ok(bo, "PUT", "/password", {"password": password, "new_password": "one that's newer"}, port),
    ]:
        bo = ok(None, "POST", "/login", {"name": "bo", "password": password})["token"]
        end_while_in_use(
            lambda port: call(bo, "POST", "/hosts", {"name": str(uuid.uuid4())}, port)[0],
            lambda port: call(bo, "GET", "/volumes", port=port)[0],
            end,
            lambda: count_hosts(admin),
        )


def ask_for_keys_while_sessions_end(admin):
    login = {"name": "cy", "password": "the password of cy"}
    body = {"name": "cy", "initial_password": login["password"], "password": PASSWORD}
    cy_id = ok(admin, "POST", "/admins", body)["id"]
    host_id = ok(admin, "POST", "/hosts", {"name": "asked-for"})["id"]
    keys = f"/hosts/{host_id}/keys"

    def ask():
        status, text = call(None, "POST", "/login", login)
        return call(json.loads(text)["token"], "POST", keys, {"password": login["password"]})[0] if status == 200 else status

    with ThreadPoolExecutor(1) as pool:
        asking = pool.submit(lambda: [ask() for _ in range(100)])
        while not asking.done():
            ok(admin, "POST", f"/admins/{cy_id}/end-sessions", {"password": PASSWORD})
            time.sleep(random.random() / 10)
    statuses = asking.result()
    assert set(statuses) <= {201, 401}, statuses
    assert len(ok(admin, "GET", keys)["items"]) == statuses.count(201)


def remove_each_other(admin):
    """Leaves one administrator, who may not be ann."""
    for colleague in ok(admin, "GET", "/admins")["items"][1:]:
        ok(admin, "POST", f"/admins/{colleague['id']}/remove", {"password": PASSWORD})
    for n in range(4):
        ok(admin, "POST", "/admins", {"name": f"rival{n}", "initial_password": PASSWORD, "password": PASSWORD})
        both = ok(admin, "GET", "/admins")["items"]
        logins = [{"name": each["name"], "password": PASSWORD} for each in both]
        tokens = [ok(None, "POST", "/login", login)["token"] for login in logins]

        def remove_other(at):
            return call(tokens[at], "POST", f"/admins/{both[1 - at]['id']}/remove", {"password": PASSWORD}, PORTS[at])[0]

        with ThreadPoolExecutor(2) as pool:
            statuses = list(pool.map(remove_other, range(2)))
        assert sorted(statuses) == [204, 401], statuses
        winner = statuses.index(204)
        admin = ok(None, "POST", "/login", logins[winner])["token"]
        assert ok(admin, "GET", "/admins")["items"] == [both[winner]]


def timed(label, *request):
    began = time.time()
    reply = ok(*request)
    print(f"{label}: {(time.time() - began) * 1000:.0f} ms")
    return reply


def huge_writes(count):
    """No two overlap and they're in reverse order, which is the most work to send and to replan."""
    return [{"kind": "write", "block": 2**52 - 1 - n * 2**32, "count": 2**32} for n in range(count)]


def longest_names(start, end):
    return [f"{n:0223}" for n in range(start, end)]


def largest_inputs(admin, hosts):
    host_id, key = hosts[0]
    others = [ok(admin, "POST", "/hosts", {"name": f"spare{n}"})["id"] for n in range(255)]
    paths = longest_names(0, 64)
    volume_id = add_volume(admin, [host_id] + others, paths, name="v" * 223, send=partial(timed, "add"))
    volume = f"/volumes/{volume_id}"

    operations = huge_writes(1000)
    timed("submit", key, "POST", f"/host{volume}/commands", {"operations": operations})
    assert call(key, "POST", f"/host{volume}/commands", {"operations": operations[:1]})[0] == 409
    sent = timed("dispatch", key, "POST", f"/host{volume}/dispatch", {"limit": 1000})["commands"]
    assert len(timed("watch", admin, "GET", volume)["commands"]) == 1000
    assert len(timed("list", key, "GET", f"/host{volume}/commands")["commands"]) == 1000

    reports = [report_on(command, "error", 2**63 - 1) for command in sent]
    timed("report one", key, "POST", f"/host{volume}/reports", {"reports": reports[:1]})
    moved = timed("report and move", key, "POST", f"/host{volume}/reports", {"reports": reports})
    assert moved["volume"]["active_path"] == paths[1]

    sent = ok(key, "POST", f"/host{volume}/dispatch", {"limit": 1000})["commands"]
    assert [command["operation"] for command in sent] == operations[::-1]
    timed("finish", key, "POST", f"/host{volume}/reports", {"reports": [report_on(each, "ok") for each in sent]})
    assert ok(admin, "GET", volume)["commands"] == []


def largest_clears(admin):
    hosts = [add_host(admin, "dead1"), add_host(admin, "dead2")]
    volume = f"/volumes/{add_volume(admin, [host_id for host_id, _ in hosts])}"
    writes = huge_writes(999)

    def clear(label, at):
        host_id = hosts[at][0]
        key_id = oldest_key_id(admin, host_id)
        ok(admin, "DELETE", f"/hosts/{host_id}/keys/{key_id}")
        reply = timed(label, admin, "POST", f"{volume}/hosts/{host_id}/clear")
        hosts[at] = host_id, ok(admin, "POST", f"/hosts/{host_id}/keys", {"password": PASSWORD})["key"]
        return reply

    ok(hosts[0][1], "POST", f"/host{volume}/commands", {"operations": writes[:1]})
    ok(hosts[0][1], "POST", f"/host{volume}/dispatch", {"limit": 1})
    ok(hosts[1][1], "POST", f"/host{volume}/commands", {"operations": writes})
    ok(admin, "PUT", f"{volume}/pin", {"path": "b"})
    assert clear("clear and move", 0)["volume"]["active_path"] == "b"

    sent = ok(hosts[1][1], "POST", f"/host{volume}/dispatch", {"limit": 1000})["commands"]
    assert len(sent) == 999 and clear("clear in flight", 1)["cleared"] == sent

    ok(hosts[0][1], "POST", f"/host{volume}/commands", {"operations": writes[:1]})
    ok(hosts[1][1], "POST", f"/host{volume}/commands", {"operations": [{"kind": "barrier"}] * 999})
    assert len(clear("clear barriers", 1)["cleared"]) == 999
    assert [command["state"] for command in ok(admin, "GET", volume)["commands"]] == ["queued"] + ["cleared"] * 999
    assert len(clear("drop barriers", 0)["cleared"]) == 1 and ok(admin, "GET", volume)["commands"] == []


def largest_marks(admin):
    """Each of 256 hosts marks each of 64 paths, and is part of the way to lifting its mark."""
    hosts = [add_host(admin, f"prober{n}") for n in range(256)]
    host_ids, key = [host_id for host_id, _ in hosts], hosts[0][1]
    paths = longest_names(0, 64)
    volume = f"/volumes/{add_volume(admin, host_ids, paths)}"
    ok(admin, "PUT", f"{volume}/pin", {"path": paths[0]})

    outcomes = ["error", "error", "error", "ok"]
    body = {"probes": [{"path": path, "outcome": each, "latency_us": 2**63 - 1} for each in outcomes for path in paths]}
    with ThreadPoolExecutor(4) as pool:
        list(pool.map(lambda host: ok(host[1], "POST", f"/host{volume}/probes", body), hosts[1:]))

    writes = huge_writes(1000)
    timed("submit with marks", key, "POST", f"/host{volume}/commands", {"operations": writes})
    timed("probe", key, "POST", f"/host{volume}/probes", body)
    shown = timed("watch with marks", admin, "GET", volume)["paths"]
    assert [(path["state"], path["down_for"]) for path in shown] == [("down", host_ids)] * 64
    assert timed("count paths", admin, "GET", "/volumes")["items"][-1]["paths_up"] == 0

    ok(admin, "DELETE", f"{volume}/pin")
    assert timed("enable and move", admin, "POST", f"{volume}/enable", {"path": paths[1]})["active_path"] == paths[1]
    ok(admin, "POST", f"{volume}/enable", {"path": paths[2]})
    assert timed("disable and move", admin, "POST", f"{volume}/disable", {"path": paths[1]})["active_path"] == paths[2]
    assert len(timed("dispatch with marks", key, "POST", f"/host{volume}/dispatch", {"limit": 1000})["commands"]) == 1000

    key_id = oldest_key_id(admin, host_ids[0])
    ok(admin, "DELETE", f"/hosts/{host_ids[0]}/keys/{key_id}")
    timed("clear marks", admin, "POST", f"{volume}/hosts/{host_ids[0]}/clear")
    assert ok(admin, "GET", volume)["paths"][0]["down_for"] == host_ids[1:]

    def set_paths(label, names):
        reply = timed(label, admin, "PUT", f"{volume}/paths", {"paths": names[::-1]})
        assert [path["name"] for path in ok(admin, "GET", volume)["paths"]] == names
        return reply

    ok(hosts[1][1], "POST", f"/host{volume}/commands", {"operations": writes})
    others = longest_names(64, 128)
    set_paths("set the same paths", paths)
    assert set_paths("replace a path", paths[1:] + others[:1])["active_path"] == others[0]
    assert ok(admin, "GET", volume)["paths"][-2]["down_for"] == host_ids[1:]
    others = longest_names(128, 192)
    assert set_paths("replace every path and move", others)["active_path"] == others[0]


def decay_while_busy(admin, hosts):
    """A host polls a draining volume so hard that it's never unlocked. The servers stay healthy."""
    host_id, key = hosts[0]
    volume = f"/volumes/{add_volume(admin, [host_id])}"
    operations = [{"kind": "write", "block": n, "count": 1} for n in range(1000)]
    ok(key, "POST", f"/host{volume}/commands", {"operations": operations})
    sent = ok(key, "POST", f"/host{volume}/dispatch", {"limit": 1000})["commands"]
    reports = [report_on(command, "error", 0) for command in sent[:2]]
    assert ok(key, "POST", f"/host{volume}/reports", {"reports": reports})["volume"]["draining_to"] == "b"
    decayed_by = time.time() + 10

    def poll():
        while True:
            is_due = time.time() > decayed_by
            if ok(key, "POST", f"/host{volume}/dispatch", {"limit": 1})["volume"]["draining_to"] is None:
                return
            assert not is_due, "it's still draining for errors that should have decayed"

    with ThreadPoolExecutor(8) as pool:
        workers = [pool.submit(poll) for _ in range(8)]
        while not all(worker.done() for worker in workers):
            assert call(None, "GET", "/healthz")[0] == 200
            time.sleep(0.1)
        for worker in workers:
            worker.result()


@contextmanager
def holding(statement):
    """Keeps the locks that a statement takes, from outside the servers."""
    command = ["psql", "-qAt", "-v", "ON_ERROR_STOP=1", os.environ["DATABASE_URL"]]
    with subprocess.Popen(command, stdin=subprocess.PIPE, stdout=subprocess.PIPE, text=True) as psql:
        print(f"begin; select count(*) from ({statement}) held;", file=psql.stdin, flush=True)
        assert int(psql.stdout.readline()) > 0
        yield


def add_volumes(admin, host_id, count):
    return [add_volume(admin, [host_id]) for _ in range(count)]


def submission(key, volume_id):
    return key, "POST", f"/host/volumes/{volume_id}/commands", {"operations": [{"kind": "barrier"}]}, PORTS[0]


def serve_while_stuck(admin, hosts):
    """The volumes stay stuck until the other requests are answered, so none of those can have waited."""
    (host_id, key), (other_id, other_key) = add_host(admin, "waiting"), hosts[0]
    revoked = ok(admin, "POST", f"/hosts/{host_id}/keys", {"password": PASSWORD})
    stuck, idle = add_volumes(admin, host_id, 100), add_volume(admin, [other_id])
    with ThreadPoolExecutor(201) as pool:
        with holding(f"select from volume where id between {stuck[0]} and {stuck[-1]} for update"):
            refused = pool.submit(call, *submission(revoked["key"], stuck[0]))
            waiting = [pool.submit(ok, *submission(key, volume_id)) for volume_id in stuck * 2]
            time.sleep(0.5)
            timed("revoke while stuck", admin, "DELETE", f"/hosts/{host_id}/keys/{revoked['id']}", None, PORTS[0])
            timed("submit while stuck", *submission(other_key, idle))
            timed("pin while stuck", admin, "PUT", f"/volumes/{idle}/pin", {"path": "b"}, PORTS[0])
            assert not any(each.done() for each in waiting)
        assert sorted(each.result()["ids"] for each in waiting) == [[1]] * 100 + [[2]] * 100
        assert refused.result()[0] == 401


def end_while_frozen(admin, hosts):
    """A copy that freezes during a change keeps its caller's row locked, so ending that caller has to
    wait. Their other changes mustn't then take every connection. SQL's timeouts can't be simulated."""
    (host_id, key), (other_id, other_key) = add_host(admin, "frozen"), hosts[0]
    key_id = oldest_key_id(admin, host_id)
    own, idle = add_volumes(admin, host_id, 20), add_volume(admin, [other_id])
    di_id = ok(admin, "POST", "/admins", {"name": "di", "initial_password": PASSWORD, "password": PASSWORD})["id"]
    login, password = {"name": "di", "password": PASSWORD}, {"password": PASSWORD}

    def check(row, ending, changes):
        with ThreadPoolExecutor(21) as pool:
            with holding(f"select from {row} for key share"):
                ended = pool.submit(ok, *ending, PORTS[0])
                time.sleep(0.3)
                sent = [pool.submit(call, *change) for change in changes]
                time.sleep(0.1)
                timed(f"submit during {ending[1]} {ending[2]}", *submission(other_key, idle))
                assert not ended.done(), "another host waited until the ending gave up"
            ended.result()
            assert {each.result()[0] for each in sent} <= {200, 201, 401}

    revocation = admin, "DELETE", f"/hosts/{host_id}/keys/{key_id}", None
    check(f"st_key where id = '{key_id}'", revocation, [submission(key, volume_id) for volume_id in own])
    for ending in [
        lambda di: (None, "POST", "/login", login),
        lambda di: (di, "POST", "/logout", None),
        lambda di: (di, "PUT", "/password", {**password, "new_password": PASSWORD}),
        lambda di: (admin, "POST", f"/admins/{di_id}/end-sessions", password),
        lambda di: (admin, "POST", f"/admins/{di_id}/remove", password),
    ]:
        di = ok(None, "POST", "/login", login)["token"]
        pins = [(di, "PUT", f"/volumes/{volume_id}/pin", {"path": "b"}, PORTS[0]) for volume_id in own]
        check(f"st_member where id = '{di_id}'", ending(di), pins)


def main():
    settings = {**os.environ, "ADMIN_NAME": "ann", "ADMIN_PASSWORD": PASSWORD}
    servers = [subprocess.Popen([os.environ["PROGRAM"]], env={**settings, "PORT": str(port)}) for port in PORTS]
    try:
        for port in PORTS:
            wait_until_up(port)
        admin = ok(None, "POST", "/login", {"name": "ann", "password": PASSWORD})["token"]
        hosts = [add_host(admin, "db1"), add_host(admin, "db2")]
        work_while_paths_change(admin, hosts)
        revoke_key_in_use(admin)
        end_sessions_in_use(admin)
        ask_for_keys_while_sessions_end(admin)
        largest_inputs(admin, hosts)
        largest_clears(admin)
        largest_marks(admin)
        decay_while_busy(admin, hosts)
        serve_while_stuck(admin, hosts)
        end_while_frozen(admin, hosts)
        remove_each_other(admin)
    finally:
        for server in servers:
            server.terminate()
        for server in servers:
            server.wait()


main()
