import keys
import server/scenarios { anonymous }
import ./replies { bad_field, shown_condition, shown_terms }
import ./scenes {
  add_pipe, admin, contractor, get_accepted, race, reviewer, round_entry, round_json, run,
  server_keys, with_city, with_server,
}

with scenarios, Keys, keys.KeyChecks = server_keys()

test "anyone who's signed in can list the rounds, which begin with Initial" {
  with_server(() => {
    expect contractor("Acme").get("/rounds").json_at("items") == `[{"id":1,"name":"Initial"}]`
    expect anonymous().get("/rounds").status() == 401
  })
}

test "a round takes over the pipes that it lists, at their present terms unless it gives others" {
  with_server(() => {
    (p, q, r) = (add_pipe("P"), add_pipe("Q"), add_pipe("R"))
    opened =
      admin().post("/rounds", round_json("2027", [round_entry(q, 90_000), round_entry(p, rate: 0)]))
    expect opened.status() == 201 and opened.body == `{"id":2,"name":"2027"}`
    expect shown_terms(p) == (2, 100_000, 0) and shown_terms(q) == (2, 90_000, 250)
    expect shown_terms(r) == (1, 100_000, 250) and shown_terms(add_pipe("S")) == (1, 100_000, 250)

    expect scenes.open_round("2026", [round_entry(p), round_entry(q)]) == 3
    expect shown_terms(p) == (3, 100_000, 0) and shown_terms(q) == (3, 90_000, 250)
    expect admin().get("/pipes").int_at("items.size") == 4
    expect admin().get("/pipes?name=Q").json_at("items") == "[{admin().get("/pipes/{q}").body}]"

    first = admin().get("/rounds?limit=2")
    expect first.json_at("items") == `[{"id":1,"name":"Initial"},{"id":2,"name":"2027"}]`
    expect admin().get("/rounds?after={first.text_at("next")}").json_at("items")
      == `[{"id":3,"name":"2026"}]`
  })
}

test "a round that's refused changes nothing" {
  with_server(() => {
    (p, q, others) = (add_pipe("P"), add_pipe("Q"), [reviewer("rita"), contractor("Acme")])
    _ = scenes.open_round("2027", [round_entry(p, rate: 300)])
    before = (admin().get("/pipes").body, admin().get("/rounds").body)

    good = round_entry(p, 5, 5)
    refusals: List<(Text, Int)> = [
      (round_json("2028", [good, round_entry(99)]), 400),
      (round_json("2028", [good, round_entry(q), round_entry(p)]), 400),
      (round_json("2028", []), 400),
      (round_json("2028", [good, round_entry(q, 0)]), 400),
      (round_json("2028", [good, round_entry(q, 10_000_001)]), 400),
      (round_json("2028", [good, round_entry(q, rate: -1)]), 400),
      (round_json("2028", [good, round_entry(q, rate: 1_000_001)]), 400),
      (round_json("", [good]), 400),
      (round_json(" \t", [good]), 400),
      (round_json("é".repeat(101), [good]), 400),
      (round_json("2027", [good]), 409),
      (round_json("Initial", [good]), 409),
    ]

    for (body, status) in refusals {
      expect (body, admin().post("/rounds", body).status()) == (body, status)
      expect (admin().get("/pipes").body, admin().get("/rounds").body) == before
    }

    for other in others {
      expect other.post("/rounds", round_json("2028", [good])).status() == 403
    }

    expect admin().post("/rounds", refusals[1].0).text_at("field") == "pipes[2].pipe_id"
    expect bad_field(admin().post("/rounds", round_json(" ", [good]))) == "name"
    expect admin().post("/rounds", round_json("é".repeat(100), [good])).status() == 201
  })
}

test "a pipe is paid for once in each round, and roots that were cleared leave its condition" {
  with_city(() => {
    (acme, bolt, p) = (contractor("Acme"), contractor("Bolt"), add_pipe("P"))
    expect get_accepted(acme, p, [run(:upstream, 100_000, [("roots", 5000)])])
        .int_at("amount_cents")
      == 25_000
    expect shown_terms(p) == (1, 100_000, 250)

    expect scenes.open_round("2027", [round_entry(p, rate: 300)]) == 2
    expect shown_terms(p) == (2, 100_000, 300) and shown_condition(p) == (1, 5)

    expect get_accepted(bolt, p, [run(:upstream, 100_000)]).int_at("amount_cents") == 30_000
    expect shown_condition(p) == (2, 0) and shown_condition(p, "?round_id=1") == (1, 5)

    expect get_accepted(acme, p, [run(:upstream, 100_000)]).int_at("amount_cents") == 0
  })
}

test "of two rounds that open at once, the one that's listed last is current" {
  with_city(() => {
    (p, q) = (add_pipe("P"), add_pipe("Q"))
    longer = round_json("Longer", [round_entry(p, 110_000), round_entry(q)])
    dearer = round_json("Dearer", [round_entry(q), round_entry(p, rate: 400)])
    expect race(
      each(0ms, 2ms, 20ms),
      () => admin().post("/rounds", longer),
      () => admin().post("/rounds", dearer),
    ) == (201, 201)

    last = admin().get("/rounds").int_at("items.2.id")
    expect shown_terms(p) == (last, 110_000, 400) and shown_terms(q) == (last, 100_000, 250)
  })
}

test "whatever fails, a retry opens a round once, with all its pipes" {
  set_time_limit(120s)
  with_server(() => {
    (p, q) = (add_pipe("P"), add_pipe("Q"))
    (city, opening) = (
      admin().with_header("idempotency-key", "open"),
      round_json("2027", [round_entry(p), round_entry(q)]),
    )
    simulate(() => { _ = city.post("/rounds", opening) })

    id = city.post("/rounds", opening).int_at("id")
    expect admin().get("/rounds").int_at("items.size") == 2
    expect shown_terms(p).0 == id and shown_terms(q).0 == id
  })
}
