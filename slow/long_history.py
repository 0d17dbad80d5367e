#!/usr/bin/env python3
"""An accepted survey stays for good, so a pipe's condition has to cope as they pile up.

This takes a few minutes, so the gate doesn't run it. After `stet build`:

    PROGRAM=tmp/main PORT=8090 DATA=$(mktemp -d) kit/bin/with-database slow/long_history.py
"""
import pathlib
import sys

sys.path.insert(0, str(pathlib.Path(__file__).parent.parent / "test"))
from harness import ADMIN, accept, add_contractor, add_pipe, call, serving

LENGTH, CODE = 10_000_000, "c" * 40


def run(positions):
    defects = [{"defect_type": CODE, "distance_mm": at} for at in positions]
    return {"start": "upstream", "length_mm": LENGTH, "defects": defects}


with serving():
    call(ADMIN, "PUT", f"/defect-types/{CODE}", {"score": 1})
    crew, pipe = add_contractor("crew"), add_pipe("Trunk", LENGTH, 1000)
    runs = [run(range(first * 1000, LENGTH, 10_000)) for first in range(10)]
    for _ in range(150):
        accept(call(crew, "POST", "/surveys", {"pipe_id": pipe, "runs": runs})["id"])

    condition = call(ADMIN, "GET", f"/pipes/{pipe}/condition")
    assert [defect["times_seen"] for defect in condition["defects"]] == [150] * 10_000
