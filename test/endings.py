#!/usr/bin/env python3
"""Sessions and keys are ended on one server while they're used on the other, and administrators remove
each other."""
import json
import random
import threading
import time
import uuid
from concurrent.futures import ThreadPoolExecutor
from urllib.parse import quote

from two_servers import PASSWORD, PORTS, add_host, add_volume, call, ok, oldest_key_id, two_servers


def end_while_in_use(change, read, end, count_saved):
    """Keeps making a change on the first server, and ends its session or key on the second."""
    statuses, is_done = [], threading.Event()

    def keep_changing():
        while not is_done.is_set():
            statuses.append(change(PORTS[0]))

    # Each server has seen it work, in case either remembers that.
    assert [read(port) for port in PORTS] == [200, 200]
    before = count_saved()
    with ThreadPoolExecutor(4) as pool:
        workers = [pool.submit(keep_changing) for _ in range(4)]
        try:
            while len(statuses) < 10 and not any(worker.done() for worker in workers):
                time.sleep(0.005)
            end(PORTS[1])
            when_ended = count_saved()
            assert [(read(port), change(port)) for port in PORTS] == [(401, 401)] * 2
        finally:
            is_done.set()
        for worker in workers:
            worker.result()

    assert set(statuses) <= {201, 401}, statuses
    assert count_saved() == when_ended, "a change was saved after the ending was answered"
    assert when_ended - before == statuses.count(201) >= 10


def revoke_key_in_use(admin):
    host_id, key = add_host(admin, "revoked")
    key_id = oldest_key_id(admin, host_id)
    volume = f"/volumes/{add_volume(admin, [host_id], ['a'])}"
    end_while_in_use(
        lambda port: call(key, "POST", f"/host{volume}/commands", {"operations": [{"kind": "barrier"}]}, port)[0],
        lambda port: call(key, "GET", f"/host{volume}/commands", port=port)[0],
        lambda port: ok(admin, "DELETE", f"/hosts/{host_id}/keys/{key_id}", port=port),
        lambda: len(ok(admin, "GET", volume)["commands"]),
    )


def count_hosts(admin, query=""):
    page = ok(admin, "GET", f"/hosts{query}")
    return len(page["items"]) + (count_hosts(admin, f"?after={quote(page['next'])}") if page.get("next") else 0)


def end_sessions_in_use(admin):
    password = "the password of bo"
    bo_id = ok(admin, "POST", "/admins", {"name": "bo", "initial_password": password, "password": PASSWORD})["id"]
    for end in [
        lambda port: ok(admin, "POST", f"/admins/{bo_id}/end-sessions", {"password": PASSWORD}, port),
        lambda port: ok(bo, "POST", "/logout", port=port),
        lambda port: ok(bo, "PUT", "/password", {"password": password, "new_password": "one that's newer"}, port),
    ]:
        bo = ok(None, "POST", "/login", {"name": "bo", "password": password})["token"]
        end_while_in_use(
            lambda port: call(bo, "POST", "/hosts", {"name": str(uuid.uuid4())}, port)[0],
            lambda port: call(bo, "GET", "/volumes", port=port)[0],
            end,
            lambda: count_hosts(admin),
        )


def ask_for_keys_while_sessions_end(admin):
    login = {"name": "cy", "password": "the password of cy"}
    body = {"name": "cy", "initial_password": login["password"], "password": PASSWORD}
    cy_id = ok(admin, "POST", "/admins", body)["id"]
    host_id = ok(admin, "POST", "/hosts", {"name": "asked-for"})["id"]
    keys = f"/hosts/{host_id}/keys"

    def ask():
        status, text = call(None, "POST", "/login", login)
        return call(json.loads(text)["token"], "POST", keys, {"password": login["password"]})[0] if status == 200 else status

    with ThreadPoolExecutor(1) as pool:
        asking = pool.submit(lambda: [ask() for _ in range(100)])
        while not asking.done():
            ok(admin, "POST", f"/admins/{cy_id}/end-sessions", {"password": PASSWORD})
            time.sleep(random.random() / 10)
    statuses = asking.result()
    assert set(statuses) <= {201, 401}, statuses
    assert len(ok(admin, "GET", keys)["items"]) == statuses.count(201)


def remove_each_other(admin):
    """Leaves one administrator, who may not be ann."""
    for colleague in ok(admin, "GET", "/admins")["items"][1:]:
        ok(admin, "POST", f"/admins/{colleague['id']}/remove", {"password": PASSWORD})
    for n in range(4):
        ok(admin, "POST", "/admins", {"name": f"rival{n}", "initial_password": PASSWORD, "password": PASSWORD})
        both = ok(admin, "GET", "/admins")["items"]
        logins = [{"name": each["name"], "password": PASSWORD} for each in both]
        tokens = [ok(None, "POST", "/login", login)["token"] for login in logins]

        def remove_other(at):
            return call(tokens[at], "POST", f"/admins/{both[1 - at]['id']}/remove", {"password": PASSWORD}, PORTS[at])[0]

        with ThreadPoolExecutor(2) as pool:
            statuses = list(pool.map(remove_other, range(2)))
        assert sorted(statuses) == [204, 401], statuses
        winner = statuses.index(204)
        admin = ok(None, "POST", "/login", logins[winner])["token"]
        assert ok(admin, "GET", "/admins")["items"] == [both[winner]]


with two_servers() as ann:
    revoke_key_in_use(ann)
    end_sessions_in_use(ann)
    ask_for_keys_while_sessions_end(ann)
    remove_each_other(ann)
