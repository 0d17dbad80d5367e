#!/usr/bin/env python3
"""An accepted survey stays for good, so a pipe's condition has to cope as they pile up.

This takes a few minutes, so the gate doesn't run it. After `stet build`:

    PROGRAM=tmp/main PORT=8090 DATA=$(mktemp -d) kit/bin/with-database slow/long_history.py
"""
import pathlib
import sys
import time
from collections import Counter
from concurrent.futures import ThreadPoolExecutor

sys.path.insert(0, str(pathlib.Path(__file__).parent.parent / "test"))
from harness import ADMIN, accept, add_contractor, add_pipe, call, serving

LENGTH = 10_000_000
CODES = [f"{number:040}" for number in range(1000)]


def run(sightings):
    defects = [{"defect_type": code, "distance_mm": at} for code, at in sightings]
    return {"start": "upstream", "length_mm": LENGTH, "defects": defects}


# Each history is a number of surveys, and what the runs of each saw. They grow in different ways.
def same_defects(_survey):
    return [[(CODES[0], at) for at in range(first, 10_000, 10)] for first in range(10)]


def new_defects(survey):
    return [[(CODES[0], at * 1000 + survey * 10 + turn) for at in range(1000)] for turn in range(10)]


def many_types(survey):
    return [[(code, survey * 10 + turn) for code in CODES] for turn in range(10)]


def small_surveys(survey):
    return [[(CODES[0], survey % 100)], [(CODES[1], 5)]]


HISTORIES = [(150, same_defects), (40, new_defects), (20, many_types), (3000, small_surveys)]


def check_history(crew, count, logs_of):
    """Several reviewers at once get the exact condition, and a contractor is served meanwhile."""
    pipe, seen = add_pipe(logs_of.__name__, LENGTH, 1000), Counter()
    for survey in range(count):
        logs = logs_of(survey)
        seen.update(sighting for log in logs for sighting in log)
        runs = [run(log) for log in logs]
        accept(call(crew, "POST", "/surveys", {"pipe_id": pipe, "runs": runs})["id"])

    start = time.monotonic()
    with ThreadPoolExecutor(4) as pool:
        replies = [pool.submit(call, ADMIN, "GET", f"/pipes/{pipe}/condition") for _ in range(4)]
        while not all(reply.done() for reply in replies):
            assert call(crew, "GET", "/earnings")["items"]
            time.sleep(0.05)

    print(f"{logs_of.__name__}: {time.monotonic() - start:.1f} s")
    for reply in replies:
        defects = reply.result()["defects"]
        assert len(defects) == len(seen)
        assert {(d["defect_type"], d["position_mm"]): d["times_seen"] for d in defects} == seen


with serving():
    # Only sightings at the very same place then match, so counting them gives the right answer.
    call(ADMIN, "PUT", "/tolerance", {"tolerance_mm": 0})
    for code in CODES:
        call(ADMIN, "PUT", f"/defect-types/{code}", {"score": 1})

    crew = add_contractor("crew")
    for count, logs_of in HISTORIES:
        check_history(crew, count, logs_of)
