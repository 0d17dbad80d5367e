#!/usr/bin/env python3
"""Runs two copies of the built server on one database, with the largest survey and with races."""
import json
import os
import subprocess
import time
import urllib.error
import urllib.request
from concurrent.futures import ThreadPoolExecutor

ADMIN = "an admin token for this script"
PORTS = [int(os.environ["PORT"]) + copy for copy in range(2)]
opener = urllib.request.build_opener(urllib.request.ProxyHandler({}))


def call(token, method, path, body=None, server=0):
    request = urllib.request.Request(
        f"http://127.0.0.1:{PORTS[server]}{path}",
        data=None if body is None else json.dumps(body).encode(),
        headers={"authorization": f"Bearer {token}", "content-type": "application/json"},
        method=method,
    )
    try:
        with opener.open(request, timeout=60) as reply:
            return json.loads(reply.read() or "null")
    except urllib.error.HTTPError as refusal:
        raise AssertionError(f"{method} {path}: {refusal.code} {refusal.read()}") from None


def wait_until_serving(server):
    deadline = time.monotonic() + 60
    while True:
        try:
            return call(ADMIN, "GET", "/tolerance", server=server)
        except urllib.error.URLError:
            assert time.monotonic() < deadline, "the server didn't start"
            time.sleep(0.1)


def add_contractor(name):
    return call(ADMIN, "POST", "/accounts", {"name": name, "role": "contractor"})["token"]


def add_pipe(name, length_mm, rate):
    pipe = {
        "name": name,
        "upstream_manhole": "MH-1",
        "downstream_manhole": "MH-2",
        "length_mm": length_mm,
        "rate_cents_per_m": rate,
    }
    return call(ADMIN, "POST", "/pipes", pipe)["id"]


def accept(survey, revision=1, server=0):
    return call(ADMIN, "POST", f"/surveys/{survey}/accept", {"revision": revision}, server)


def largest_survey():
    """Ten runs of 1000 defects on the longest pipe, none of them near another."""
    length, code = 10_000_000, "c" * 40
    call(ADMIN, "PUT", f"/defect-types/{code}", {"score": 1_000_000})
    crew, pipe = add_contractor("large"), add_pipe("Trunk", length, 1_000_000)
    runs = [
        {
            "start": "upstream",
            "length_mm": length,
            "defects": [
                {"defect_type": code, "distance_mm": at * 10_000 + run * 1000} for at in range(1000)
            ],
        }
        for run in range(10)
    ]

    survey = call(crew, "POST", "/surveys", {"pipe_id": pipe, "runs": runs})["id"]
    call(crew, "PUT", f"/surveys/{survey}", {"runs": runs})
    assert accept(survey, revision=2)["amount_cents"] == 10_000_000_000
    shown = call(crew, "GET", f"/surveys/{survey}", server=1)
    assert shown["runs"] == runs and shown["score"] == 10_000_000_000

    again = call(crew, "POST", "/surveys", {"pipe_id": pipe, "runs": runs})["id"]
    assert accept(again)["amount_cents"] == 0
    assert call(ADMIN, "GET", f"/pipes/{pipe}/condition")["score"] == 10_000_000_000


def racing_acceptances():
    """Twelve overlapping surveys of each pipe are accepted at once, half on each server."""
    crews = [add_contractor(f"crew {number}") for number in range(3)]
    for number in range(5):
        pipe = add_pipe(f"Street {number}", 100_000, 1000)

        def submit(at):
            start = ["upstream", "downstream"][at // 6]
            run = {"start": start, "length_mm": 20_000 + at % 6 * 10_000, "defects": []}
            return call(crews[at % 3], "POST", "/surveys", {"pipe_id": pipe, "runs": [run]}, at % 2)

        with ThreadPoolExecutor(12) as pool:
            surveys = [receipt["id"] for receipt in pool.map(submit, range(12))]
            payments = list(pool.map(lambda at: accept(surveys[at], server=at % 2), range(12)))

        paid = sorted((s["from_mm"], s["to_mm"]) for p in payments for s in p["stretches"])
        assert [start for start, _ in paid] + [100_000] == [0] + [end for _, end in paid], paid

    earnings = [call(crew, "GET", "/earnings")["items"][0] for crew in crews]
    assert sum(line["owed_cents"] for line in earnings) == 500_000, earnings


servers = [
    subprocess.Popen(
        [os.environ["PROGRAM"]], env={**os.environ, "PORT": str(port), "ADMIN_TOKEN": ADMIN}
    )
    for port in PORTS
]
try:
    for server in range(len(servers)):
        wait_until_serving(server)
    largest_survey()
    racing_acceptances()
finally:
    for process in servers:
        process.terminate()
    for process in servers:
        process.wait()
