#!/usr/bin/env python3
"""Runs two copies of the built server on one database, with the largest inputs and with races."""
from concurrent.futures import ThreadPoolExecutor

from harness import (
    ADMIN, Refused, accept, add_contractor, add_pipe, call, resubmit, run, serving, set_score,
    submit,
)


def largest_survey():
    """Ten runs of 1000 defects on the longest pipe, none of them near another."""
    length, code = 10_000_000, "c" * 40
    set_score(code, 1_000_000)
    crew, pipe = add_contractor("large"), add_pipe("Trunk", length, 1_000_000)
    runs = [
        run("upstream", length, [(code, at * 10_000 + turn * 1000) for at in range(1000)])
        for turn in range(10)
    ]

    survey = submit(crew, pipe, runs)
    resubmit(crew, survey, runs)
    assert accept(survey, revision=2)["amount_cents"] == 10_000_000_000
    shown = call(crew, "GET", f"/surveys/{survey}", server=1)
    assert shown["runs"] == runs and shown["score"] == 10_000_000_000

    again = submit(crew, pipe, runs)
    assert accept(again)["amount_cents"] == 0
    assert call(ADMIN, "GET", f"/pipes/{pipe}/condition")["score"] == 10_000_000_000


def densest_survey():
    """Each sighting of eight runs is within the tolerance of 2000 known defects, which is the most."""
    set_score("crack", 1)
    crew, pipe = add_contractor("dense"), add_pipe("Shattered", 100_000, 250)
    runs = [
        run("upstream", 100_000, [("crack", at)] * 1000)
        for at in [49_500, 50_500] + [50_000] * 8
    ]

    survey = submit(crew, pipe, runs)
    assert call(crew, "GET", f"/surveys/{survey}")["score"] == 2000
    accept(survey)
    assert call(ADMIN, "GET", f"/pipes/{pipe}/condition")["score"] == 2000


def largest_overlaps():
    """One of the largest surveys overlaps more of them than its list can hold."""
    length = 10_000_000
    set_score("crack", 1)
    crew, pipe = add_contractor("repeating"), add_pipe("Interceptor", length, 250)
    cracks = [("crack", at * 10_000) for at in range(1000)]
    runs = [run(start, length, cracks) for start in ["upstream", "downstream"] * 5]

    ids = [submit(crew, pipe, runs) for _ in range(22)]
    for reader in [crew, ADMIN]:
        listed = call(reader, "GET", f"/surveys/{ids[-1]}", server=1)["overlaps"]
        shared = [(other["survey_id"], other["shared_mm"]) for other in listed]
        assert shared == [(survey, length) for survey in ids[:20]], shared


def all_pages(path):
    page = call(ADMIN, "GET", path)
    items = page["items"]
    while "next" in page:
        page = call(ADMIN, "GET", f"{path}&after={page['next']}")
        items += page["items"]
    return items


def largest_round():
    """A round of 1000 pipes opens, and one of 1001 doesn't."""
    crew = add_contractor("yearly")
    pipes = [add_pipe(f"Lane {number}", 50_000, 250) for number in range(1001)]
    entries = [{"pipe_id": pipe, "length_mm": 10_000, "rate_cents_per_m": 100} for pipe in pipes]
    try:
        call(ADMIN, "POST", "/rounds", {"name": "Too many", "pipes": entries})
    except Refused as refusal:
        assert refusal.status == 400, refusal
    else:
        raise AssertionError("a round of 1001 pipes opened")

    opened = call(ADMIN, "POST", "/rounds", {"name": "Yearly", "pipes": entries[:1000]})["id"]
    for pipe, length in zip(pipes, [10_000, 4000]):
        accept(submit(crew, pipe, [run("upstream", length)]))

    first = call(ADMIN, "GET", f"/rounds/{opened}/pipes", server=1)["items"]
    paid = [(line["paid_mm"], line["amount_cents"]) for line in first]
    assert paid == [(10_000, 1000), (4000, 400)] + [(0, 0)] * 98, paid
    unfinished = all_pages(f"/rounds/{opened}/pipes?unfinished=true")
    assert [line["pipe_id"] for line in unfinished] == pipes[1:1000]


def racing_acceptances():
    """Twelve overlapping surveys of each pipe are accepted at once, half on each server."""
    crews = [add_contractor(f"crew {number}") for number in range(3)]
    for number in range(5):
        pipe = add_pipe(f"Street {number}", 100_000, 1000)

        def submit_one(at):
            start = ["upstream", "downstream"][at // 6]
            return submit(crews[at % 3], pipe, [run(start, 20_000 + at % 6 * 10_000)], at % 2)

        with ThreadPoolExecutor(12) as pool:
            surveys = list(pool.map(submit_one, range(12)))
            payments = list(pool.map(lambda at: accept(surveys[at], server=at % 2), range(12)))

        paid = sorted((s["from_mm"], s["to_mm"]) for p in payments for s in p["stretches"])
        assert [start for start, _ in paid] + [100_000] == [0] + [end for _, end in paid], paid

    earnings = [call(crew, "GET", "/earnings")["items"][0] for crew in crews]
    assert sum(line["owed_cents"] for line in earnings) == 500_000, earnings


def overlaps_during_resubmissions():
    """Two crews keep resubmitting while a reviewer reads. Each version of the second crew's survey
    covers the whole pipe, so it always shares just what the first one is shown to have seen."""
    pipe = add_pipe("Busy", 100_000, 250)

    def part(mm):
        return [run("upstream", mm)]

    def whole(mm):
        return [run("upstream", mm), run("downstream", 100_000 - mm)]

    def keep_resubmitting(crew, survey, runs_at):
        for mm in range(1000, 100_000, 1000):
            resubmit(crew, survey, runs_at(mm), server=1)

    with ThreadPoolExecutor(2) as pool:
        ids, writers = [], []
        for runs_at in [part, whole]:
            crew = add_contractor(runs_at.__name__)
            ids.append(submit(crew, pipe, runs_at(1)))
            writers.append(pool.submit(keep_resubmitting, crew, ids[-1], runs_at))

        while not all(writer.done() for writer in writers):
            shown = call(ADMIN, "GET", f"/surveys/{ids[0]}")
            shared = [(other["survey_id"], other["shared_mm"]) for other in shown["overlaps"]]
            assert shared == [(ids[1], shown["seen_mm"])], shown

        for writer in writers:
            writer.result()


with serving():
    largest_survey()
    densest_survey()
    largest_overlaps()
    largest_round()
    racing_acceptances()
    overlaps_during_resubmissions()
