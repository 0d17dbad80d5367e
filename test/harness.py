"""What the scripts share: two copies of the built server on one database, and calls to them."""
import contextlib
import json
import os
import subprocess
import time
import urllib.error
import urllib.request

ADMIN = "an admin token for this script"
PORTS = [int(os.environ["PORT"]) + copy for copy in range(2)]
opener = urllib.request.build_opener(urllib.request.ProxyHandler({}))


class Refused(Exception):
    """The server answered with an error."""

    def __init__(self, method, path, status, body):
        super().__init__(f"{method} {path}: {status} {body}")
        self.status = status


def call(token, method, path, body=None, server=0):
    """Returns the reply's JSON, or raises Refused."""
    request = urllib.request.Request(
        f"http://127.0.0.1:{PORTS[server]}{path}",
        data=None if body is None else json.dumps(body).encode(),
        headers={"authorization": f"Bearer {token}", "content-type": "application/json"},
        method=method,
    )
    try:
        with opener.open(request, timeout=60) as reply:
            return json.loads(reply.read() or "null")
    except urllib.error.HTTPError as refusal:
        raise Refused(method, path, refusal.code, refusal.read()) from None


def wait_until_serving(server):
    deadline = time.monotonic() + 60
    while True:
        try:
            return call(ADMIN, "GET", "/tolerance", server=server)
        except urllib.error.URLError:
            assert time.monotonic() < deadline, "the server didn't start"
            time.sleep(0.1)


def add_contractor(name):
    return call(ADMIN, "POST", "/accounts", {"name": name, "role": "contractor"})["token"]


def add_pipe(name, length_mm, rate):
    pipe = {
        "name": name,
        "upstream_manhole": "MH-1",
        "downstream_manhole": "MH-2",
        "length_mm": length_mm,
        "rate_cents_per_m": rate,
    }
    return call(ADMIN, "POST", "/pipes", pipe)["id"]


def set_score(code, score):
    call(ADMIN, "PUT", f"/defect-types/{code}", {"score": score})


def run(start, length_mm, sightings=()):
    """Each sighting is a defect's type and its distance."""
    defects = [{"defect_type": code, "distance_mm": distance} for code, distance in sightings]
    return {"start": start, "length_mm": length_mm, "defects": defects}


def submit(crew, pipe, runs, server=0):
    """Returns the new survey's id."""
    return call(crew, "POST", "/surveys", {"pipe_id": pipe, "runs": runs}, server)["id"]


def resubmit(crew, survey, runs, server=0):
    call(crew, "PUT", f"/surveys/{survey}", {"runs": runs}, server)


def accept(survey, revision=1, server=0):
    return call(ADMIN, "POST", f"/surveys/{survey}/accept", {"revision": revision}, server)


@contextlib.contextmanager
def serving():
    servers = [
        subprocess.Popen(
            [os.environ["PROGRAM"]], env={**os.environ, "PORT": str(port), "ADMIN_TOKEN": ADMIN}
        )
        for port in PORTS
    ]
    try:
        for server in range(len(servers)):
            wait_until_serving(server)
        yield
    finally:
        for process in servers:
            process.terminate()
        for process in servers:
            process.wait()
