#!/usr/bin/env python3
"""An accepted survey stays for good, so a pipe's condition has to cope as they pile up.

This takes about 15 minutes, so the gate doesn't run it. After `stet build`:

    PROGRAM=tmp/main PORT=8090 DATA=$(mktemp -d) kit/bin/with-database slow/long_history.py
"""
import pathlib
import sys
import time
from collections import Counter
from concurrent.futures import ThreadPoolExecutor

sys.path.insert(0, str(pathlib.Path(__file__).parent.parent / "test"))
from harness import (
    ADMIN, Refused, accept, add_contractor, add_pipe, call, run, serving, set_score, submit
)

LENGTH = 10_000_000
CODES = [f"{number:040}" for number in range(1000)]


# Each history says what the runs of each survey saw. They grow in different ways.
def same_defects(_survey):
    return [[(CODES[0], at) for at in range(first, 10_000, 10)] for first in range(10)]


def new_defects(survey):
    return [[(CODES[0], at * 1000 + survey * 10 + turn) for at in range(1000)] for turn in range(10)]


def many_types(survey):
    return [[(code, survey * 10 + turn) for code in CODES] for turn in range(10)]


def small_surveys(survey):
    return [[(CODES[0], survey % 100)], [(CODES[1], 5)]]


# Each run's defects are upstream of all the earlier runs', which is the most work to keep in order.
def short_runs(survey):
    firsts = [30_010 - survey * 10 - turn for turn in range(10)]
    return [[(CODES[0], at) for at in range(first, LENGTH, 1_000_000)] for first in firsts]


def shortest_runs(survey):
    return [[(CODES[0], 300_010 - survey * 10 - turn)] for turn in range(10)]


# A sighting could then be of any of 1000 known defects.
def one_spot(_survey):
    return [[(CODES[0], 5000)] * 1000] * 10


# Each has the counts of surveys at which it has to be answered, and then those at which it may
# get 507 instead. README.md says that 300,000 sightings are answered, however they're spread.
HISTORIES = [
    (new_defects, [30, 40], [60, 90]),
    (same_defects, [150], []),
    (many_types, [20, 30], []),
    (one_spot, [30], []),
    (small_surveys, [3000], []),
    (short_runs, [3000], []),
    (shortest_runs, [30_000], []),
]


def read_condition(pipe, may_be_refused):
    try:
        return call(ADMIN, "GET", f"/pipes/{pipe}/condition")
    except Refused as refusal:
        if may_be_refused and refusal.status == 507:
            return None
        raise


def check_condition(crew, pipe, seen, defect_count, may_be_refused):
    """Several reviewers at once get the exact condition, and a contractor is served meanwhile."""
    start = time.monotonic()
    with ThreadPoolExecutor(4) as pool:
        replies = [pool.submit(read_condition, pipe, may_be_refused) for _ in range(4)]
        while not all(reply.done() for reply in replies):
            assert call(crew, "GET", "/earnings")["items"]
            time.sleep(0.05)

    answers = [reply.result() for reply in replies if reply.result() is not None]
    print(f"  {seen.total()} sightings: {len(answers)} answered in {time.monotonic() - start:.1f} s")
    for answer in answers:
        defects = answer["defects"]
        assert len(defects) == answer["score"] == defect_count
        listed = Counter()
        for defect in defects:
            listed[defect["defect_type"], defect["position_mm"]] += defect["times_seen"]
        assert listed == seen


def check_history(crew, logs_of, answered_at, refusable_at):
    print(logs_of.__name__)
    pipe = add_pipe(logs_of.__name__, LENGTH, 1000)
    seen, most_in_one_run = Counter(), Counter()
    counts = answered_at + refusable_at
    for survey in range(1, max(counts) + 1):
        logs = logs_of(survey)
        for log in logs:
            seen.update(log)
            for sighting, count in Counter(log).items():
                most_in_one_run[sighting] = max(most_in_one_run[sighting], count)
        accept(submit(crew, pipe, [run("upstream", LENGTH, log) for log in logs]))
        if survey in counts:
            check_condition(crew, pipe, seen, most_in_one_run.total(), survey in refusable_at)


with serving():
    # Only sightings at the very same place then match, so counting them gives the right answer.
    call(ADMIN, "PUT", "/tolerance", {"tolerance_mm": 0})
    for code in CODES:
        set_score(code, 1)

    crew = add_contractor("crew")
    for history in HISTORIES:
        check_history(crew, *history)
