"""What the scripts here share. Each runs two copies of the built server, on one database of its own."""
import http.client
import json
import os
import random
import subprocess
import time
import uuid
from contextlib import contextmanager

PORTS = [int(os.environ["PORT"]), int(os.environ["PORT"]) + 1]
PASSWORD = "the password of ann"


def call(token, method, path, body=None, port=None):
    headers = {"content-type": "application/json", "idempotency-key": str(uuid.uuid4())}
    if token:
        headers["authorization"] = f"Bearer {token}"
    connection = http.client.HTTPConnection("127.0.0.1", port or random.choice(PORTS), timeout=60)
    try:
        connection.request(method, path, None if body is None else json.dumps(body), headers)
        reply = connection.getresponse()
        return reply.status, reply.read()
    finally:
        connection.close()


def ok(token, method, path, body=None, port=None):
    status, text = call(token, method, path, body, port)
    assert 200 <= status < 300, (method, path, status, text)
    return json.loads(text) if text else None


def timed(label, *request):
    began = time.time()
    reply = ok(*request)
    print(f"{label}: {(time.time() - began) * 1000:.0f} ms")
    return reply


def wait_until_up(port):
    for _ in range(600):
        try:
            if call(None, "GET", "/healthz", port=port)[0] == 200:
                return
        except OSError:
            pass
        time.sleep(0.1)
    raise AssertionError("the server didn't start")


@contextmanager
def two_servers():
    """Runs both copies until the block ends, and gives it the token of the administrator ann."""
    settings = {**os.environ, "ADMIN_NAME": "ann", "ADMIN_PASSWORD": PASSWORD}
    servers = [subprocess.Popen([os.environ["PROGRAM"]], env={**settings, "PORT": str(port)}) for port in PORTS]
    try:
        for port in PORTS:
            wait_until_up(port)
        yield ok(None, "POST", "/login", {"name": "ann", "password": PASSWORD})["token"]
    finally:
        for server in servers:
            server.terminate()
        for server in servers:
            server.wait()


def add_host(admin, name):
    host_id = ok(admin, "POST", "/hosts", {"name": name})["id"]
    return host_id, ok(admin, "POST", f"/hosts/{host_id}/keys", {"password": PASSWORD})["key"]


def oldest_key_id(admin, host_id):
    return ok(admin, "GET", f"/hosts/{host_id}/keys")["items"][0]["id"]


def add_volume(admin, host_ids, paths=("a", "b"), name=None, send=ok):
    body = {"name": name or str(uuid.uuid4()), "paths": paths, "host_ids": host_ids}
    return send(admin, "POST", "/volumes", body)["id"]


def report_on(command, outcome, latency_us=500):
    return {"id": command["id"], "attempt": command["attempt"], "outcome": outcome, "latency_us": latency_us}
