"""What the scripts share: two copies of the built server on one database, and calls to them."""
import contextlib
import json
import os
import subprocess
import time
import urllib.error
import urllib.request

ADMIN = "an admin token for this script"
PORTS = [int(os.environ["PORT"]) + copy for copy in range(2)]
opener = urllib.request.build_opener(urllib.request.ProxyHandler({}))


def call(token, method, path, body=None, server=0):
    request = urllib.request.Request(
        f"http://127.0.0.1:{PORTS[server]}{path}",
        data=None if body is None else json.dumps(body).encode(),
        headers={"authorization": f"Bearer {token}", "content-type": "application/json"},
        method=method,
    )
    try:
        with opener.open(request, timeout=60) as reply:
            return json.loads(reply.read() or "null")
    except urllib.error.HTTPError as refusal:
        raise AssertionError(f"{method} {path}: {refusal.code} {refusal.read()}") from None


def wait_until_serving(server):
    deadline = time.monotonic() + 60
    while True:
        try:
            return call(ADMIN, "GET", "/tolerance", server=server)
        except urllib.error.URLError:
            assert time.monotonic() < deadline, "the server didn't start"
            time.sleep(0.1)


def add_contractor(name):
    return call(ADMIN, "POST", "/accounts", {"name": name, "role": "contractor"})["token"]


def add_pipe(name, length_mm, rate):
    pipe = {
        "name": name,
        "upstream_manhole": "MH-1",
        "downstream_manhole": "MH-2",
        "length_mm": length_mm,
        "rate_cents_per_m": rate,
    }
    return call(ADMIN, "POST", "/pipes", pipe)["id"]


def accept(survey, revision=1, server=0):
    return call(ADMIN, "POST", f"/surveys/{survey}/accept", {"revision": revision}, server)


@contextlib.contextmanager
def serving():
    servers = [
        subprocess.Popen(
            [os.environ["PROGRAM"]], env={**os.environ, "PORT": str(port), "ADMIN_TOKEN": ADMIN}
        )
        for port in PORTS
    ]
    try:
        for server in range(len(servers)):
            wait_until_serving(server)
        yield
    finally:
        for process in servers:
            process.terminate()
        for process in servers:
            process.wait()
