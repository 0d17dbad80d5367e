import keys
import server/scenarios { TestClient, anonymous }
import ./replies { items, refusal, shown_condition, shown_progress, shown_terms }
import ./scenes {
  accept, add_pipe, admin, contractor, correct, get_accepted, pipe_json, race, reviewer,
  round_entry, round_json, run, server_keys, submit, with_city, with_server,
}

with scenarios, Keys, keys.KeyChecks = server_keys()

test "anyone who's signed in can list the rounds, which begin with Initial" {
  with_server(() => {
    expect contractor("Acme").get("/rounds").json_at("items") == `[{"id":1,"name":"Initial"}]`
    expect anonymous().get("/rounds").status() == 401
  })
}

test "a round takes over the pipes that it lists, at their present terms unless it gives others" {
  with_server(() => {
    (p, q, r) = (add_pipe("P"), add_pipe("Q"), add_pipe("R"))
    opened =
      admin().post("/rounds", round_json("2027", [round_entry(q, 90_000), round_entry(p, rate: 0)]))
    expect opened.status() == 201 and opened.body == `{"id":2,"name":"2027"}`
    expect shown_terms(p) == (2, 100_000, 0) and shown_terms(q) == (2, 90_000, 250)
    expect shown_terms(r) == (1, 100_000, 250) and shown_terms(add_pipe("S")) == (1, 100_000, 250)

    expect scenes.open_round("2026", [round_entry(p), round_entry(q)]) == 3
    expect shown_terms(p) == (3, 100_000, 0) and shown_terms(q) == (3, 90_000, 250)
    expect admin().get("/pipes").int_at("items.size") == 4
    expect admin().get("/pipes?name=Q").json_at("items") == "[{admin().get("/pipes/{q}").body}]"

    first = admin().get("/rounds?limit=2")
    expect first.json_at("items") == `[{"id":1,"name":"Initial"},{"id":2,"name":"2027"}]`
    expect admin().get("/rounds?after={first.text_at("next")}").json_at("items")
      == `[{"id":3,"name":"2026"}]`
  })
}

test "a round that's refused changes nothing" {
  with_server(() => {
    (p, q, others) = (add_pipe("P"), add_pipe("Q"), [reviewer("rita"), contractor("Acme")])
    _ = scenes.open_round("2027", [round_entry(p, rate: 300)])
    before = (admin().get("/pipes").body, admin().get("/rounds").body)

    good = round_entry(p, 5, 5)
    refusals: List<(Text, Int)> = [
      (round_json("2028", [good, round_entry(99)]), 400),
      (round_json("2028", [good, round_entry(q), round_entry(p)]), 400),
      (round_json("2028", []), 400),
      (round_json("2028", [good, round_entry(q, 0)]), 400),
      (round_json("2028", [good, round_entry(q, 10_000_001)]), 400),
      (round_json("2028", [good, round_entry(q, rate: -1)]), 400),
      (round_json("2028", [good, round_entry(q, rate: 1_000_001)]), 400),
      (round_json("", [good]), 400),
      (round_json(" \t", [good]), 400),
      (round_json("é".repeat(101), [good]), 400),
      (round_json("2027", [good]), 409),
      (round_json("Initial", [good]), 409),
    ]

    for (body, status) in refusals {
      expect (body, admin().post("/rounds", body).status()) == (body, status)
      expect (admin().get("/pipes").body, admin().get("/rounds").body) == before
    }

    for other in others {
      expect other.post("/rounds", round_json("2028", [good])).status() == 403
    }

    expect admin().post("/rounds", refusals[1].0).text_at("field") == "pipes[2].pipe_id"
    expect admin().post("/rounds", round_json("é".repeat(100), [good])).status() == 201
  })
}

// P is paid for in full in round 1 to Acme, and in round 2, "2027", to Bolt.
fn inspect_p_twice(acme: TestClient, bolt: TestClient) -> Int {
  p = add_pipe("P")
  expect get_accepted(acme, p, [run(:upstream, 100_000, [("roots", 5000)])]).int_at("amount_cents")
    == 25_000
  expect shown_terms(p) == (1, 100_000, 250)

  expect scenes.open_round("2027", [round_entry(p, rate: 300)]) == 2
  expect shown_terms(p) == (2, 100_000, 300) and shown_condition(p) == (1, 5)

  expect get_accepted(bolt, p, [run(:upstream, 100_000)]).int_at("amount_cents") == 30_000
  expect shown_condition(p) == (2, 0) and shown_condition(p, "?round_id=1") == (1, 5)

  expect get_accepted(acme, p, [run(:upstream, 100_000)]).int_at("amount_cents") == 0
  p
}

test "a pipe is paid for once in each round, and roots that were cleared leave its condition" {
  with_city(() => { _ = inspect_p_twice(contractor("Acme"), contractor("Bolt")) })
}

// Each line's accepted surveys, length and cents.
fn earned(client: TestClient, query: Str = "") -> List<(Int, Int, Int)> {
  items(client.get("/earnings{query}")).map(line => {
    (line.int_at("accepted_surveys"), line.int_at("accepted_mm"), line.int_at("owed_cents"))
  })
}

test "earnings cover all rounds or one, with the same lines either way" {
  with_city(() => {
    (acme, bolt) = (contractor("Acme"), contractor("Bolt"))
    _ = inspect_p_twice(acme, bolt)
    for (query, of_acme, of_bolt) in [
      ("", (2, 100_000, 25_000), (1, 100_000, 30_000)),
      ("?round_id=2", (1, 0, 0), (1, 100_000, 30_000)),
      ("?round_id=1", (1, 100_000, 25_000), (0, 0, 0)),
    ] {
      expect earned(admin(), query) == [of_acme, of_bolt]
      expect earned(bolt, query) == [of_bolt]
    }

    for client in [admin(), bolt] {
      expect client.get("/earnings?round_id=999999").status() == 404
    }
  })
}

test "a survey that's left over keeps to its own round, whatever happens in the next" {
  with_city(() => {
    (acme, bolt, q) = (contractor("Acme"), contractor("Bolt"), add_pipe("Q"))
    expect get_accepted(acme, q, [run(:upstream, 60_000)]).int_at("amount_cents") == 15_000
    sent = [run(:downstream, 50_000, [("crack", 10_000)])]
    left_over = submit(acme, q, sent).int_at("id")
    expect scenes.send_back(admin(), left_over).status() == 204

    remeasured = scenes.open_round("Remeasured", [round_entry(q, 101_000, 400)])
    expect scenes.resubmit(acme, left_over, sent).status() == 200
    waiting = acme.get("/surveys/{left_over}")
    expect waiting.int_at("round_id") == 1 and waiting.int_at("defects.0.position_mm") == 90_000

    paid = accept(admin(), left_over, revision: 2)
    expect paid.json_at("stretches") == `[{"from_mm":60000,"to_mm":100000}]`
    expect paid.int_at("amount_cents") == 10_000
    expect acme.get("/surveys/{left_over}").json_at("defects") == waiting.json_at("defects")
    expect shown_progress(remeasured) == [(101_000, 400, 0, 0)]

    // Round 1's acceptances don't lock this round's length, but its surveys do lock the manholes.
    before = (acme.get("/surveys/1").body, acme.get("/surveys/2").body)
    corrected = pipe_json("Q", 102_000, 400, round_id: remeasured)
    expect correct(q, corrected.replace("MH-1", "MH-3")).status() == 409
    expect correct(q, corrected).status() == 200
    expect shown_terms(q) == (remeasured, 102_000, 400)
    expect shown_progress(1) == [(100_000, 250, 100_000, 25_000)]

    id = submit(bolt, q, [
      run(:upstream, 102_000, [("crack", 20_000)]),
      run(:downstream, 102_000, [("crack", 82_000)]),
    ]).int_at("id")
    shown = bolt.get("/surveys/{id}")
    expect shown.int_at("round_id") == remeasured and shown.int_at("overshoot_mm") == 0
    expect shown.json_at("defects")
      == `[{"defect_type":"crack","position_mm":20000,"times_seen":2,"score":3}]`
    expect accept(admin(), id).int_at("amount_cents") == 40_800

    expect correct(q, pipe_json("Q", 103_000, 400, round_id: remeasured)).status() == 409
    expect (acme.get("/surveys/1").body, acme.get("/surveys/2").body) == before
  })
}

test "a drive that's made in a later round can't also be put in a survey that's left over" {
  with_city(() => {
    (acme, p) = (contractor("Acme"), admin().post("/pipes", pipe_json("P", rate: 900)).int_at("id"))
    left_over = submit(acme, p, [run(:upstream, 1)]).int_at("id")
    _ = scenes.open_round("2027", [round_entry(p, rate: 250)])
    id = submit(acme, p, [run(:upstream, 100_000)]).int_at("id")

    before = acme.get("/surveys/{left_over}").body
    for more in [run(:upstream, 100_000), run(:upstream, 2), run(:downstream, 1)] {
      expect refusal(scenes.resubmit(acme, left_over, [more])) == (409, "round_closed")
      expect acme.get("/surveys/{left_over}").body == before
    }

    expect accept(admin(), id).int_at("amount_cents") == 25_000
    paid = accept(admin(), left_over)
    expect paid.int_at("paid_mm") == 1 and paid.int_at("amount_cents") == 0
  })
}

test "a survey that's left over can be corrected or shortened, and then can't grow back" {
  with_city(() => {
    (acme, p) = (contractor("Acme"), add_pipe("P"))
    id = submit(acme, p, [run(:upstream, 60_000), run(:downstream, 45_000)]).int_at("id")
    expect scenes.send_back(admin(), id).status() == 204
    _ = scenes.open_round("2027", [round_entry(p, 120_000)])

    // On its own round's length, this sees just what the two runs did.
    expect scenes.resubmit(acme, id, [run(:upstream, 110_000)]).int_at("revision") == 2
    shorter = [run(:upstream, 60_000, [("crack", 20_000)])]
    expect scenes.resubmit(acme, id, shorter).int_at("revision") == 3

    longer = [run(:upstream, 60_001)]
    expect refusal(scenes.resubmit(acme, id, longer)) == (409, "round_closed")
    expect scenes.resubmit(contractor("Bolt"), id, longer).status() == 404

    expect accept(admin(), id, revision: 3).int_at("amount_cents") == 15_000
    expect acme.get("/surveys/{id}").int_at("score") == 3
  })
}

test "sending an earlier round's fields back with a new name doesn't undo this round's terms" {
  with_city(() => {
    p = add_pipe("P")
    expect correct(p, pipe_json("P", rate: 260)).status() == 200
    round = scenes.open_round("2027", [round_entry(p, 90_000, 300)])

    before = admin().get("/pipes/{p}").body
    for body in [
      pipe_json("Q", 100_000, 260),
      pipe_json("Q", 100_000, 260, round_id: 1),
      pipe_json("Q", 90_000, 300, round_id: 1),
    ] {
      expect refusal(correct(p, body)) == (409, "not_current_round")
      expect admin().get("/pipes/{p}").body == before
    }

    expect correct(p, pipe_json("Q", 90_000, 300)).text_at("name") == "Q"
    expect correct(p, pipe_json("Q", 90_000, 310, round_id: round)).status() == 200
    expect get_accepted(contractor("Acme"), p, [run(:upstream, 100_000)]).int_at("amount_cents")
      == 27_900
  })
}

test "a condition has one round's sightings, on that round's length" {
  with_city(() => {
    (acme, p, q) = (contractor("Acme"), add_pipe("P"), add_pipe("Q"))
    left_over = submit(acme, q, [run(:downstream, 50_000, [("crack", 10_000)])]).int_at("id")
    remeasured = scenes.open_round("Remeasured", [round_entry(q, 101_000)])
    id = submit(acme, q, [run(:downstream, 20_000, [("crack", 11_000)])]).int_at("id")
    latest = scenes.open_round("2028", [round_entry(q)])
    expect shown_condition(q) == (latest, 0)  // Nothing is accepted yet.

    // The newest round counts, and not the latest acceptance. Each saw the crack at 90 m.
    expect accept(admin(), id).status() == 200 and accept(admin(), left_over).status() == 200
    crack =
      `"defects":[{"defect_type":"crack","position_mm":90000,"times_seen":1,"score":3}],"score":3}`
    expect admin().get("/pipes/{q}/condition").body
      == `{"round_id":2,"seen_mm":20000,"unseen":{"from_mm":0,"to_mm":81000},` + crack
    expect admin().get("/pipes/{q}/condition?round_id=1").body
      == `{"round_id":1,"seen_mm":50000,"unseen":{"from_mm":0,"to_mm":50000},` + crack
    expect shown_condition(q, "?round_id={latest}") == (latest, 0)

    expect admin().get("/pipes/{p}/condition?round_id={remeasured}").status() == 404
    expect admin().get("/pipes/{q}/condition?round_id=999999").status() == 404
  })
}

test "a new survey may name only its pipe's current round, and lists can filter by round" {
  with_city(() => {
    (acme, q, sent) = (contractor("Acme"), add_pipe("Q"), run(:upstream, 100))
    first = submit(acme, q, [sent]).int_at("id")
    remeasured = scenes.open_round("Remeasured", [round_entry(q)])
    without_q = scenes.open_round("2028", [round_entry(add_pipe("P"))])

    before = acme.get("/surveys").body
    for wrong in [1, without_q, 999_999] {
      refused = submit(acme, q, [sent], round_id: wrong)
      expect refused.status() == 409 and refused.text_at("code") == "not_current_round"
    }

    expect acme.get("/surveys").body == before

    named = submit(acme, q, [sent], round_id: remeasured)
    expect named.status() == 201
    for (round_id, id) in [(1, first), (remeasured, named.int_at("id"))] {
      listed = acme.get("/surveys?round_id={round_id}")
      expect listed.int_at("items.size") == 1 and listed.int_at("items.0.id") == id
      expect listed.int_at("items.0.round_id") == round_id
    }

    expect admin().get("/surveys?round_id=999999").int_at("items.size") == 0
    expect contractor("Bolt").get("/surveys?round_id=1").int_at("items.size") == 0
    expect acme.delete("/surveys/{first}").status() == 204
  })
}

test "the city sees what each pipe that was ever in a round has been paid there" {
  with_city(() => {
    (acme, p, q, r) = (contractor("Acme"), add_pipe("P"), add_pipe("Q"), add_pipe("R"))
    _ = get_accepted(acme, q, [run(:upstream, 100_000)])
    round = scenes.open_round("2027", [
      round_entry(r),
      round_entry(q, 10_000, 100),
      round_entry(p, 10_000, 100),
    ])
    _ = get_accepted(acme, p, [run(:upstream, 10_500)])
    _ = get_accepted(acme, q, [run(:upstream, 4000)])
    expect correct(q, pipe_json("Quay", 10_000, 300, round_id: round)).status() == 200
    _ = get_accepted(acme, q, [run(:downstream, 1000)])
    _ = (submit(acme, r, [run(:upstream, 100)]), scenes.open_round("2028", [round_entry(q, 7, 7)]))

    lines = [(10_000, 100, 10_000, 1000), (10_000, 300, 5000, 700), (100_000, 250, 0, 0)]
    expect shown_progress(round) == lines and shown_progress(round, "?unfinished=false") == lines
    expect shown_progress(round, "?unfinished=true") == [lines[1], lines[2]]

    path = "/rounds/{round}/pipes?unfinished=true"
    first = reviewer("rita").get("{path}&limit=1")
    expect first.json_at("items")
      == `[{"pipe_id":2,"name":"Quay","length_mm":10000,"rate_cents_per_m":300,"paid_mm":5000,"amount_cents":700}]`
    expect shown_progress(round, "?unfinished=true&after={first.text_at("next")}") == [lines[2]]

    expect acme.get(path).status() == 403 and admin().get("/rounds/999999/pipes").status() == 404
  })
}

// ## Races

test "an acceptance that races a round's opening is paid in its own round" {
  with_city(() => {
    (acme, p) = (contractor("Acme"), add_pipe("P"))
    id = submit(acme, p, [run(:upstream, 60_000)]).int_at("id")
    opening = round_json("2027", [round_entry(p, 50_000, 400)])
    expect race(
      each(0ms, 2ms, 20ms),
      () => admin().post("/rounds", opening),
      () => accept(admin(), id),
    ) == (201, 200)

    expect shown_progress(1) == [(100_000, 250, 60_000, 15_000)]
    expect shown_progress(shown_terms(p).0) == [(50_000, 400, 0, 0)]
  })
}

test "a correction that races a round's opening is made before it, or else refused" {
  with_city(() => {
    (p, named) = (add_pipe("P"), each(none, some(1)))
    statuses = race(
      each(0ms, 2ms, 20ms),
      () => correct(p, pipe_json("P", 90_000, 300, round_id: named)),
      () => admin().post("/rounds", round_json("2027", [round_entry(p)])),
    )

    // The new round takes its terms from round 1, so the two agree either way.
    (round_id, length_mm, rate) = shown_terms(p)
    expect (statuses, length_mm, rate) is ((200, 201), 90_000, 300) | ((409, 201), 100_000, 250)
    expect round_id > 1 and shown_progress(1) == [(length_mm, rate, 0, 0)]
  })
}

test "of two rounds that open at once, the one that's listed last is current" {
  with_city(() => {
    (p, q) = (add_pipe("P"), add_pipe("Q"))
    expect race(
      each(0ms, 2ms, 20ms),
      () => admin()
        .post("/rounds", round_json("Longer", [round_entry(p, 110_000), round_entry(q)])),
      () => admin()
        .post("/rounds", round_json("Dearer", [round_entry(q), round_entry(p, rate: 400)])),
    ) == (201, 201)

    last = admin().get("/rounds").int_at("items.2.id")
    expect shown_terms(p) == (last, 110_000, 400) and shown_terms(q) == (last, 100_000, 250)
  })
}

test "a survey that names a round as the next one opens is in that round, or else refused" {
  with_city(() => {
    (acme, p) = (contractor("Acme"), add_pipe("P"))
    statuses = race(
      each(0ms, 2ms, 20ms),
      () => submit(acme, p, [run(:upstream, 100)], round_id: 1),
      () => admin().post("/rounds", round_json("2027", [round_entry(p)])),
    )

    saved = acme.get("/surveys").int_at("items.size")
    expect statuses == (if saved == 1 { 201 } else { 409 }, 201)
    expect acme.get("/surveys?round_id=1").int_at("items.size") == saved
  })
}

test "a survey that's lengthened as the next round opens is either changed in full, or refused" {
  with_city(() => {
    (acme, p) = (contractor("Acme"), add_pipe("P"))
    id = submit(acme, p, [run(:upstream, 1)]).int_at("id")
    statuses = race(
      each(0ms, 2ms, 20ms),
      () => scenes.resubmit(acme, id, [run(:upstream, 100_000)]),
      () => admin().post("/rounds", round_json("2027", [round_entry(p)])),
    )

    shown = acme.get("/surveys/{id}")
    expect (statuses, shown.int_at("revision"), shown.int_at("seen_mm")) is ((200, 201), 2, 100_000)
      | ((409, 201), 1, 1)
  })
}

test "whatever fails, a retry opens a round once, with all its pipes" {
  set_time_limit(120s)
  with_server(() => {
    (p, q) = (add_pipe("P"), add_pipe("Q"))
    (city, opening) = (
      admin().with_header("idempotency-key", "open"),
      round_json("2027", [round_entry(p), round_entry(q)]),
    )
    simulate(() => { _ = city.post("/rounds", opening) })

    id = city.post("/rounds", opening).int_at("id")
    expect admin().get("/rounds").int_at("items.size") == 2
    expect shown_terms(p).0 == id and shown_terms(q).0 == id
  })
}
