#!/usr/bin/env python3
"""Hosts race on a volume through both servers, and keep their own record of what's in flight, while an
administrator moves its pin and disables and replaces its paths."""
import random
import threading
import time
from concurrent.futures import ThreadPoolExecutor

from two_servers import add_host, add_volume, call, ok, report_on, two_servers


def random_operation():
    if random.random() < 0.1:
        return {"kind": "barrier"}
    return {"kind": random.choice(["read", "write"]), "block": random.randrange(40), "count": random.randint(1, 4)}


def must_wait(later, earlier):
    kinds = {later["kind"], earlier["kind"]}
    if "barrier" in kinds:
        return True
    blocks = [set(range(each["block"], each["block"] + each["count"])) for each in (later, earlier)]
    return "write" in kinds and bool(blocks[0] & blocks[1])


class Absence:
    """One time that a path is out of use: from when that was answered, until it's about to be put back.
    A request only has to keep off the path if the same absence lasted from before it until after it."""

    def __init__(self, path=None):
        self.path, self.is_over = path, path is None

    def last_a_moment(self):
        time.sleep(0.05)
        self.is_over = True


class Race:
    """One volume, and the hosts' own record of what's unfinished and in flight on it."""

    def __init__(self, admin, hosts):
        self.admin = admin
        self.volume = f"/volumes/{add_volume(admin, [host_id for host_id, _ in hosts], ['a', 'b', 'c'])}"
        self.unfinished, self.in_flight, self.paths_used = {}, {}, set()
        self.lock, self.deadline = threading.Lock(), time.time() + 120
        self.disabled, self.left_out = Absence(), Absence()

    # What the hosts do.

    def submit(self, key):
        operations = [random_operation() for _ in range(10)]
        ids = ok(key, "POST", f"/host{self.volume}/commands", {"operations": operations})["ids"]
        self.unfinished.update(zip(ids, operations))

    def work(self, key):
        while self.unfinished and time.time() < self.deadline:
            path, commands = self.dispatch(key)
            self.begin(path, commands)
            time.sleep(random.random() / 50)
            self.finish(key, path, commands)

    def dispatch(self, key):
        disabled, left_out = self.disabled, self.left_out
        sent = ok(key, "POST", f"/host{self.volume}/dispatch", {"limit": 3})
        path = sent["volume"]["active_path"]
        if not disabled.is_over and sent["commands"]:
            assert path != disabled.path, "a command was handed out on a disabled path"
        if not left_out.is_over:
            assert path != left_out.path, "it's on a path that was left out"
        return path, sent["commands"]

    def begin(self, path, commands):
        with self.lock:
            for command in commands:
                number, operation = command["id"], command["operation"]
                assert number not in self.in_flight and self.unfinished[number] == operation, command
                assert set(self.in_flight.values()) <= {path}, "it moved before the drain"
                assert not any(n < number and must_wait(operation, other) for n, other in self.unfinished.items()), command
                self.in_flight[number] = path
                self.paths_used.add(path)

    def finish(self, key, path, commands):
        """Half of the commands on the path a fail."""
        reports = []
        with self.lock:
            for command in commands:
                has_failed = path == "a" and random.random() < 0.5
                reports.append(report_on(command, "error" if has_failed else "ok"))
                del self.in_flight[command["id"]]
                if not has_failed:
                    del self.unfinished[command["id"]]
        if reports:
            recorded = ok(key, "POST", f"/host{self.volume}/reports", {"reports": reports})["recorded"]
            assert recorded == [each["id"] for each in reports]

    # What the administrator does meanwhile.

    def pin_for_a_moment(self):
        """Returns the path that's active once the pin is lifted."""
        ok(self.admin, "PUT", f"{self.volume}/pin", {"path": random.choice("abc")})
        time.sleep(0.05)
        return ok(self.admin, "DELETE", f"{self.volume}/pin")["active_path"]

    def disable_for_a_moment(self, path):
        ok(self.admin, "POST", f"{self.volume}/disable", {"path": path})
        self.disabled = Absence(path)
        self.disabled.last_a_moment()
        ok(self.admin, "POST", f"{self.volume}/enable", {"path": path})

    def leave_out_for_a_moment(self, path):
        status, text = call(self.admin, "PUT", f"{self.volume}/paths", {"paths": sorted(set("abcd") - {path})})
        if status != 200:
            assert status == 409 and b"path_in_use" in text, (status, text)
            return
        with self.lock:
            assert path not in self.in_flight.values(), "a path was left out before its drain"
        self.left_out = Absence(path)
        self.left_out.last_a_moment()
        ok(self.admin, "PUT", f"{self.volume}/paths", {"paths": ["a", "b", "c", "d"]})


def work_while_paths_change(admin, hosts):
    race = Race(admin, hosts)
    for _, key in hosts * 10:
        race.submit(key)

    with ThreadPoolExecutor(4) as pool:
        workers = [pool.submit(race.work, key) for _, key in hosts * 2]
        while not any(worker.done() for worker in workers):
            active = race.pin_for_a_moment()
            time.sleep(0.05)
            race.disable_for_a_moment(active)
            race.leave_out_for_a_moment(ok(admin, "GET", race.volume)["active_path"])
        race.deadline = 0
        for worker in workers:
            worker.result()

    assert not race.unfinished and ok(admin, "GET", race.volume)["commands"] == []
    assert len(race.paths_used) > 1


with two_servers() as ann:
    work_while_paths_change(ann, [add_host(ann, "db1"), add_host(ann, "db2")])
