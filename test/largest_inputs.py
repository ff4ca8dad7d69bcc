#!/usr/bin/env python3
"""Sends the largest inputs that the limits allow, and prints how long each took."""
from concurrent.futures import ThreadPoolExecutor
from functools import partial

from two_servers import PASSWORD, add_host, add_volume, call, ok, oldest_key_id, report_on, timed, two_servers


def huge_writes(count):
    """No two overlap and they're in reverse order, which is the most work to send and to replan."""
    return [{"kind": "write", "block": 2**52 - 1 - n * 2**32, "count": 2**32} for n in range(count)]


def longest_names(start, end):
    return [f"{n:0223}" for n in range(start, end)]


def largest_inputs(admin, host):
    host_id, key = host
    others = [ok(admin, "POST", "/hosts", {"name": f"spare{n}"})["id"] for n in range(255)]
    paths = longest_names(0, 64)
    volume_id = add_volume(admin, [host_id] + others, paths, name="v" * 223, send=partial(timed, "add"))
    volume = f"/volumes/{volume_id}"

    operations = huge_writes(1000)
    timed("submit", key, "POST", f"/host{volume}/commands", {"operations": operations})
    assert call(key, "POST", f"/host{volume}/commands", {"operations": operations[:1]})[0] == 409
    sent = timed("dispatch", key, "POST", f"/host{volume}/dispatch", {"limit": 1000})["commands"]
    assert len(timed("watch", admin, "GET", volume)["commands"]) == 1000
    assert len(timed("list", key, "GET", f"/host{volume}/commands")["commands"]) == 1000

    reports = [report_on(command, "error", 2**63 - 1) for command in sent]
    timed("report one", key, "POST", f"/host{volume}/reports", {"reports": reports[:1]})
    moved = timed("report and move", key, "POST", f"/host{volume}/reports", {"reports": reports})
    assert moved["volume"]["active_path"] == paths[1]

    sent = ok(key, "POST", f"/host{volume}/dispatch", {"limit": 1000})["commands"]
    assert [command["operation"] for command in sent] == operations[::-1]
    timed("finish", key, "POST", f"/host{volume}/reports", {"reports": [report_on(each, "ok") for each in sent]})
    assert ok(admin, "GET", volume)["commands"] == []


def largest_clears(admin):
    hosts = [add_host(admin, "dead1"), add_host(admin, "dead2")]
    volume = f"/volumes/{add_volume(admin, [host_id for host_id, _ in hosts])}"
    writes = huge_writes(999)

    def clear(label, at):
        host_id = hosts[at][0]
        key_id = oldest_key_id(admin, host_id)
        ok(admin, "DELETE", f"/hosts/{host_id}/keys/{key_id}")
        reply = timed(label, admin, "POST", f"{volume}/hosts/{host_id}/clear")
        hosts[at] = host_id, ok(admin, "POST", f"/hosts/{host_id}/keys", {"password": PASSWORD})["key"]
        return reply

    ok(hosts[0][1], "POST", f"/host{volume}/commands", {"operations": writes[:1]})
    ok(hosts[0][1], "POST", f"/host{volume}/dispatch", {"limit": 1})
    ok(hosts[1][1], "POST", f"/host{volume}/commands", {"operations": writes})
    ok(admin, "PUT", f"{volume}/pin", {"path": "b"})
    assert clear("clear and move", 0)["volume"]["active_path"] == "b"

    sent = ok(hosts[1][1], "POST", f"/host{volume}/dispatch", {"limit": 1000})["commands"]
    assert len(sent) == 999 and clear("clear in flight", 1)["cleared"] == sent

    ok(hosts[0][1], "POST", f"/host{volume}/commands", {"operations": writes[:1]})
    ok(hosts[1][1], "POST", f"/host{volume}/commands", {"operations": [{"kind": "barrier"}] * 999})
    assert len(clear("clear barriers", 1)["cleared"]) == 999
    assert [command["state"] for command in ok(admin, "GET", volume)["commands"]] == ["queued"] + ["cleared"] * 999
    assert len(clear("drop barriers", 0)["cleared"]) == 1 and ok(admin, "GET", volume)["commands"] == []


def largest_marks(admin):
    """Each of 256 hosts marks each of 64 paths, and is part of the way to lifting its mark."""
    hosts = [add_host(admin, f"prober{n}") for n in range(256)]
    host_ids, key = [host_id for host_id, _ in hosts], hosts[0][1]
    paths = longest_names(0, 64)
    volume = f"/volumes/{add_volume(admin, host_ids, paths)}"
    ok(admin, "PUT", f"{volume}/pin", {"path": paths[0]})

    outcomes = ["error", "error", "error", "ok"]
    body = {"probes": [{"path": path, "outcome": each, "latency_us": 2**63 - 1} for each in outcomes for path in paths]}
    with ThreadPoolExecutor(4) as pool:
        list(pool.map(lambda host: ok(host[1], "POST", f"/host{volume}/probes", body), hosts[1:]))

    writes = huge_writes(1000)
    timed("submit with marks", key, "POST", f"/host{volume}/commands", {"operations": writes})
    timed("probe", key, "POST", f"/host{volume}/probes", body)
    shown = timed("watch with marks", admin, "GET", volume)["paths"]
    assert [(path["state"], path["down_for"]) for path in shown] == [("down", host_ids)] * 64
    assert timed("count paths", admin, "GET", "/volumes")["items"][-1]["paths_up"] == 0

    ok(admin, "DELETE", f"{volume}/pin")
    assert timed("enable and move", admin, "POST", f"{volume}/enable", {"path": paths[1]})["active_path"] == paths[1]
    ok(admin, "POST", f"{volume}/enable", {"path": paths[2]})
    assert timed("disable and move", admin, "POST", f"{volume}/disable", {"path": paths[1]})["active_path"] == paths[2]
    assert len(timed("dispatch with marks", key, "POST", f"/host{volume}/dispatch", {"limit": 1000})["commands"]) == 1000

    key_id = oldest_key_id(admin, host_ids[0])
    ok(admin, "DELETE", f"/hosts/{host_ids[0]}/keys/{key_id}")
    timed("clear marks", admin, "POST", f"{volume}/hosts/{host_ids[0]}/clear")
    assert ok(admin, "GET", volume)["paths"][0]["down_for"] == host_ids[1:]

    def set_paths(label, names):
        reply = timed(label, admin, "PUT", f"{volume}/paths", {"paths": names[::-1]})
        assert [path["name"] for path in ok(admin, "GET", volume)["paths"]] == names
        return reply

    ok(hosts[1][1], "POST", f"/host{volume}/commands", {"operations": writes})
    others = longest_names(64, 128)
    set_paths("set the same paths", paths)
    assert set_paths("replace a path", paths[1:] + others[:1])["active_path"] == others[0]
    assert ok(admin, "GET", volume)["paths"][-2]["down_for"] == host_ids[1:]
    others = longest_names(128, 192)
    assert set_paths("replace every path and move", others)["active_path"] == others[0]


with two_servers() as ann:
    largest_inputs(ann, add_host(ann, "db1"))
    largest_clears(ann)
    largest_marks(ann)
