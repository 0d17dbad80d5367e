import keys
import server/scenarios
import ./replies { refusal, shown_progress, shown_terms }
import ./scenes {
  accept, add_pipe, admin, contractor, correct, get_accepted, pipe_json, race, resubmit,
  round_entry, round_json, run, send_back, server_keys, submit, with_city,
}

with scenarios, Keys, keys.KeyChecks = server_keys()

test "a survey that's left over keeps to its own round, whatever happens in the next" {
  with_city(() => {
    (acme, bolt, q) = (contractor("Acme"), contractor("Bolt"), add_pipe("Q"))
    expect get_accepted(acme, q, [run(:upstream, 60_000)]).int_at("amount_cents") == 15_000
    sent = [run(:downstream, 50_000, [("crack", 10_000)])]
    left_over = submit(acme, q, sent).int_at("id")
    expect send_back(admin(), left_over).status() == 204

    remeasured = scenes.open_round("Remeasured", [round_entry(q, 101_000, 400)])
    expect resubmit(acme, left_over, sent).status() == 200
    waiting = acme.get("/surveys/{left_over}")
    expect waiting.int_at("round_id") == 1 and waiting.int_at("defects.0.position_mm") == 90_000

    paid = accept(admin(), left_over, revision: 2)
    expect paid.json_at("stretches") == `[{"from_mm":60000,"to_mm":100000}]`
    expect paid.int_at("amount_cents") == 10_000
    expect acme.get("/surveys/{left_over}").json_at("defects") == waiting.json_at("defects")
    expect shown_progress(remeasured) == [(101_000, 400, 0, 0)]

    // Round 1's acceptances don't lock this round's length, but its surveys do lock the manholes.
    before = (acme.get("/surveys/1").body, acme.get("/surveys/2").body)
    corrected = pipe_json("Q", 102_000, 400, round_id: remeasured)
    expect correct(q, corrected.replace("MH-1", "MH-3")).status() == 409
    expect correct(q, corrected).status() == 200
    expect shown_terms(q) == (remeasured, 102_000, 400)
    expect shown_progress(1) == [(100_000, 250, 100_000, 25_000)]

    id = submit(bolt, q, [
      run(:upstream, 102_000, [("crack", 20_000)]),
      run(:downstream, 102_000, [("crack", 82_000)]),
    ]).int_at("id")
    shown = bolt.get("/surveys/{id}")
    expect shown.int_at("round_id") == remeasured and shown.int_at("overshoot_mm") == 0
    expect shown.json_at("defects")
      == `[{"defect_type":"crack","position_mm":20000,"times_seen":2,"score":3}]`
    expect accept(admin(), id).int_at("amount_cents") == 40_800

    expect correct(q, pipe_json("Q", 103_000, 400, round_id: remeasured)).status() == 409
    expect (acme.get("/surveys/1").body, acme.get("/surveys/2").body) == before
  })
}

test "a drive that's made in a later round can't also be put in a survey that's left over" {
  with_city(() => {
    (acme, p) = (contractor("Acme"), admin().post("/pipes", pipe_json("P", rate: 900)).int_at("id"))
    left_over = submit(acme, p, [run(:upstream, 1)]).int_at("id")
    _ = scenes.open_round("2027", [round_entry(p, rate: 250)])
    id = submit(acme, p, [run(:upstream, 100_000)]).int_at("id")

    before = acme.get("/surveys/{left_over}").body
    for more in [run(:upstream, 100_000), run(:upstream, 2), run(:downstream, 1)] {
      expect refusal(resubmit(acme, left_over, [more])) == (409, "round_closed")
      expect acme.get("/surveys/{left_over}").body == before
    }

    expect accept(admin(), id).int_at("amount_cents") == 25_000
    paid = accept(admin(), left_over)
    expect paid.int_at("paid_mm") == 1 and paid.int_at("amount_cents") == 0
  })
}

test "a survey that's left over can be corrected or shortened, and then can't grow back" {
  with_city(() => {
    (acme, p) = (contractor("Acme"), add_pipe("P"))
    id = submit(acme, p, [run(:upstream, 60_000), run(:downstream, 45_000)]).int_at("id")
    expect send_back(admin(), id).status() == 204
    _ = scenes.open_round("2027", [round_entry(p, 120_000)])

    // On its own round's length, this sees just what the two runs did.
    expect resubmit(acme, id, [run(:upstream, 110_000)]).int_at("revision") == 2
    shorter = [run(:upstream, 60_000, [("crack", 20_000)])]
    expect resubmit(acme, id, shorter).int_at("revision") == 3

    longer = [run(:upstream, 60_001)]
    expect refusal(resubmit(acme, id, longer)) == (409, "round_closed")
    expect resubmit(contractor("Bolt"), id, longer).status() == 404

    expect accept(admin(), id, revision: 3).int_at("amount_cents") == 15_000
    expect acme.get("/surveys/{id}").int_at("score") == 3
  })
}

test "an acceptance that races a round's opening is paid in its own round" {
  with_city(() => {
    (acme, p) = (contractor("Acme"), add_pipe("P"))
    id = submit(acme, p, [run(:upstream, 60_000)]).int_at("id")
    opening = round_json("2027", [round_entry(p, 50_000, 400)])
    expect race(
      each(0ms, 2ms, 20ms),
      () => admin().post("/rounds", opening),
      () => accept(admin(), id),
    ) == (201, 200)

    expect shown_progress(1) == [(100_000, 250, 60_000, 15_000)]
    expect shown_progress(shown_terms(p).0) == [(50_000, 400, 0, 0)]
  })
}

test "a survey that's lengthened as the next round opens is either changed in full, or refused" {
  with_city(() => {
    (acme, p) = (contractor("Acme"), add_pipe("P"))
    id = submit(acme, p, [run(:upstream, 1)]).int_at("id")
    statuses = race(
      each(0ms, 2ms, 20ms),
      () => resubmit(acme, id, [run(:upstream, 100_000)]),
      () => admin().post("/rounds", round_json("2027", [round_entry(p)])),
    )

    shown = acme.get("/surveys/{id}")
    expect (statuses, shown.int_at("revision"), shown.int_at("seen_mm")) is ((200, 201), 2, 100_000)
      | ((409, 201), 1, 1)
  })
}

test "being accepted is checked before seeing more, and that before the defect types" {
  with_city(() => {
    (acme, p) = (contractor("Acme"), add_pipe("P"))
    id = submit(acme, p, [run(:upstream, 40_000)]).int_at("id")
    _ = scenes.open_round("2027", [round_entry(p)])

    longer = [run(:upstream, 50_000, [("rats", 100)])]
    as_long = [run(:upstream, 40_000, [("rats", 100)])]
    expect refusal(resubmit(acme, id, longer)) == (409, "round_closed")
    expect refusal(resubmit(acme, id, as_long)) == (400, "unknown_defect_type")
    expect refusal(submit(acme, p, as_long, round_id: 1)) == (409, "not_current_round")

    expect accept(admin(), id).status() == 200
    expect refusal(resubmit(acme, id, longer)) == (409, "already_accepted")
  })
}
