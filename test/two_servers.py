#!/usr/bin/env python3
"""Runs two copies of the built server on one database, with the largest inputs and with races."""
from concurrent.futures import ThreadPoolExecutor

from harness import ADMIN, accept, add_contractor, add_pipe, call, serving


def largest_survey():
    """Ten runs of 1000 defects on the longest pipe, none of them near another."""
    length, code = 10_000_000, "c" * 40
    call(ADMIN, "PUT", f"/defect-types/{code}", {"score": 1_000_000})
    crew, pipe = add_contractor("large"), add_pipe("Trunk", length, 1_000_000)
    runs = [
        {
            "start": "upstream",
            "length_mm": length,
            "defects": [
                {"defect_type": code, "distance_mm": at * 10_000 + run * 1000} for at in range(1000)
            ],
        }
        for run in range(10)
    ]

    survey = call(crew, "POST", "/surveys", {"pipe_id": pipe, "runs": runs})["id"]
    call(crew, "PUT", f"/surveys/{survey}", {"runs": runs})
    assert accept(survey, revision=2)["amount_cents"] == 10_000_000_000
    shown = call(crew, "GET", f"/surveys/{survey}", server=1)
    assert shown["runs"] == runs and shown["score"] == 10_000_000_000

    again = call(crew, "POST", "/surveys", {"pipe_id": pipe, "runs": runs})["id"]
    assert accept(again)["amount_cents"] == 0
    assert call(ADMIN, "GET", f"/pipes/{pipe}/condition")["score"] == 10_000_000_000


def densest_survey():
    """Each sighting of eight runs is within the tolerance of 2000 known defects, which is the most."""
    call(ADMIN, "PUT", "/defect-types/crack", {"score": 1})
    crew, pipe = add_contractor("dense"), add_pipe("Shattered", 100_000, 250)
    runs = [
        {
            "start": "upstream",
            "length_mm": 100_000,
            "defects": [{"defect_type": "crack", "distance_mm": at}] * 1000,
        }
        for at in [49_500, 50_500] + [50_000] * 8
    ]

    survey = call(crew, "POST", "/surveys", {"pipe_id": pipe, "runs": runs})["id"]
    assert call(crew, "GET", f"/surveys/{survey}")["score"] == 2000
    accept(survey)
    assert call(ADMIN, "GET", f"/pipes/{pipe}/condition")["score"] == 2000


def largest_overlaps():
    """One of the largest surveys overlaps more of them than its list can hold."""
    length = 10_000_000
    call(ADMIN, "PUT", "/defect-types/crack", {"score": 1})
    crew, pipe = add_contractor("repeating"), add_pipe("Interceptor", length, 250)
    defects = [{"defect_type": "crack", "distance_mm": at * 10_000} for at in range(1000)]
    runs = [
        {"start": start, "length_mm": length, "defects": defects}
        for start in ["upstream", "downstream"] * 5
    ]

    ids = [call(crew, "POST", "/surveys", {"pipe_id": pipe, "runs": runs})["id"] for _ in range(22)]
    for reader in [crew, ADMIN]:
        listed = call(reader, "GET", f"/surveys/{ids[-1]}", server=1)["overlaps"]
        shared = [(other["survey_id"], other["shared_mm"]) for other in listed]
        assert shared == [(survey, length) for survey in ids[:20]], shared


def all_pages(path):
    page = call(ADMIN, "GET", path)
    items = page["items"]
    while "next" in page:
        page = call(ADMIN, "GET", f"{path}&after={page['next']}")
        items += page["items"]
    return items


def largest_round():
    """A round of 1000 pipes opens, and one of 1001 doesn't."""
    crew = add_contractor("yearly")
    pipes = [add_pipe(f"Lane {number}", 50_000, 250) for number in range(1001)]
    entries = [{"pipe_id": pipe, "length_mm": 10_000, "rate_cents_per_m": 100} for pipe in pipes]
    try:
        call(ADMIN, "POST", "/rounds", {"name": "Too many", "pipes": entries})
    except AssertionError as refusal:
        assert "POST /rounds: 400" in str(refusal), refusal
    else:
        raise AssertionError("a round of 1001 pipes opened")

    opened = call(ADMIN, "POST", "/rounds", {"name": "Yearly", "pipes": entries[:1000]})["id"]
    for pipe, length in zip(pipes, [10_000, 4000]):
        runs = [{"start": "upstream", "length_mm": length, "defects": []}]
        accept(call(crew, "POST", "/surveys", {"pipe_id": pipe, "runs": runs})["id"])

    first = call(ADMIN, "GET", f"/rounds/{opened}/pipes", server=1)["items"]
    paid = [(line["paid_mm"], line["amount_cents"]) for line in first]
    assert paid == [(10_000, 1000), (4000, 400)] + [(0, 0)] * 98, paid
    unfinished = all_pages(f"/rounds/{opened}/pipes?unfinished=true")
    assert [line["pipe_id"] for line in unfinished] == pipes[1:1000]


def racing_acceptances():
    """Twelve overlapping surveys of each pipe are accepted at once, half on each server."""
    crews = [add_contractor(f"crew {number}") for number in range(3)]
    for number in range(5):
        pipe = add_pipe(f"Street {number}", 100_000, 1000)

        def submit(at):
            start = ["upstream", "downstream"][at // 6]
            run = {"start": start, "length_mm": 20_000 + at % 6 * 10_000, "defects": []}
            return call(crews[at % 3], "POST", "/surveys", {"pipe_id": pipe, "runs": [run]}, at % 2)

        with ThreadPoolExecutor(12) as pool:
            surveys = [receipt["id"] for receipt in pool.map(submit, range(12))]
            payments = list(pool.map(lambda at: accept(surveys[at], server=at % 2), range(12)))

        paid = sorted((s["from_mm"], s["to_mm"]) for p in payments for s in p["stretches"])
        assert [start for start, _ in paid] + [100_000] == [0] + [end for _, end in paid], paid

    earnings = [call(crew, "GET", "/earnings")["items"][0] for crew in crews]
    assert sum(line["owed_cents"] for line in earnings) == 500_000, earnings


def overlaps_during_resubmissions():
    """Two crews keep resubmitting while a reviewer reads. Each version of the second crew's survey
    covers the whole pipe, so it always shares just what the first one is shown to have seen."""
    pipe = add_pipe("Busy", 100_000, 250)

    def run(start, length):
        return {"start": start, "length_mm": length, "defects": []}

    def part(mm):
        return [run("upstream", mm)]

    def whole(mm):
        return [run("upstream", mm), run("downstream", 100_000 - mm)]

    def resubmit(crew, survey, runs_at):
        for mm in range(1000, 100_000, 1000):
            call(crew, "PUT", f"/surveys/{survey}", {"runs": runs_at(mm)}, server=1)

    with ThreadPoolExecutor(2) as pool:
        ids, writers = [], []
        for runs_at in [part, whole]:
            crew = add_contractor(runs_at.__name__)
            ids.append(call(crew, "POST", "/surveys", {"pipe_id": pipe, "runs": runs_at(1)})["id"])
            writers.append(pool.submit(resubmit, crew, ids[-1], runs_at))

        while not all(writer.done() for writer in writers):
            shown = call(ADMIN, "GET", f"/surveys/{ids[0]}")
            shared = [(other["survey_id"], other["shared_mm"]) for other in shown["overlaps"]]
            assert shared == [(ids[1], shown["seen_mm"])], shown

        for writer in writers:
            writer.result()


with serving():
    largest_survey()
    densest_survey()
    largest_overlaps()
    largest_round()
    racing_acceptances()
    overlaps_during_resubmissions()
