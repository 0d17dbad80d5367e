import keys
import server/scenarios { TestClient }
import ./replies { items, shown_progress }
import ./scenes {
  add_pipe, admin, contractor, correct, get_accepted, pipe_json, reviewer, round_entry, run,
  server_keys, submit, with_city,
}

with scenarios, Keys, keys.KeyChecks = server_keys()

test "earnings add up accepted work, and a contractor sees only their own" {
  with_city(() => {
    (ann, bo, _, rita) = (contractor("ann"), contractor("bo"), contractor("cy"), reviewer("rita"))
    (elm, oak) = (add_pipe("Elm"), add_pipe("Oak"))
    _ = get_accepted(ann, elm, [run(:upstream, 30_000), run(:downstream, 20_000)])
    _ = get_accepted(ann, elm, [run(:upstream, 30_000)])
    _ = get_accepted(ann, oak, [run(:upstream, 10_000)])
    _ = get_accepted(bo, elm, [run(:upstream, 100_000)])

    // Work that's waiting or returned counts for nothing.
    _ = submit(bo, oak, [run(:upstream, 100_000)])
    _ = scenes.send_back(rita, submit(bo, oak, [run(:upstream, 100_000)]).int_at("id"))

    lines = [
      `{"contractor_id":2,"name":"ann","accepted_surveys":3,"accepted_mm":60000,"owed_cents":15000}`,
      `{"contractor_id":3,"name":"bo","accepted_surveys":1,"accepted_mm":50000,"owed_cents":12500}`,
      `{"contractor_id":4,"name":"cy","accepted_surveys":0,"accepted_mm":0,"owed_cents":0}`,
    ]
    expect rita.get("/earnings").json_at("items") == "[{lines.join(",")}]"
    expect bo.get("/earnings").json_at("items") == "[{lines[1]}]"

    after_two = rita.get("/earnings?limit=2").text_at("next")
    expect rita.get("/earnings?after={after_two}").json_at("items") == "[{lines[2]}]"
  })
}

// Each line's accepted surveys, length and cents.
fn earned(client: TestClient, query: Str = "") -> List<(Int, Int, Int)> {
  items(client.get("/earnings{query}")).map(line => {
    (line.int_at("accepted_surveys"), line.int_at("accepted_mm"), line.int_at("owed_cents"))
  })
}

test "earnings cover all rounds or one, with the same lines either way" {
  with_city(() => {
    (acme, bolt, p) = (contractor("Acme"), contractor("Bolt"), add_pipe("P"))
    whole = [run(:upstream, 100_000)]
    _ = get_accepted(acme, p, whole)
    _ = scenes.open_round("2027", [round_entry(p, rate: 300)])
    _ = (get_accepted(bolt, p, whole), get_accepted(acme, p, whole))

    for (query, of_acme, of_bolt) in [
      ("", (2, 100_000, 25_000), (1, 100_000, 30_000)),
      ("?round_id=2", (1, 0, 0), (1, 100_000, 30_000)),
      ("?round_id=1", (1, 100_000, 25_000), (0, 0, 0)),
    ] {
      expect earned(admin(), query) == [of_acme, of_bolt]
      expect earned(bolt, query) == [of_bolt]
    }

    for client in [admin(), bolt] {
      expect client.get("/earnings?round_id=999999").status() == 404
    }
  })
}

test "the city sees what each pipe that was ever in a round has been paid there" {
  with_city(() => {
    (acme, p, q, r) = (contractor("Acme"), add_pipe("P"), add_pipe("Q"), add_pipe("R"))
    _ = get_accepted(acme, q, [run(:upstream, 100_000)])
    round = scenes.open_round("2027", [
      round_entry(r),
      round_entry(q, 10_000, 100),
      round_entry(p, 10_000, 100),
    ])
    _ = get_accepted(acme, p, [run(:upstream, 10_500)])
    _ = get_accepted(acme, q, [run(:upstream, 4000)])
    expect correct(q, pipe_json("Quay", 10_000, 300, round_id: round)).status() == 200
    _ = get_accepted(acme, q, [run(:downstream, 1000)])
    _ = (submit(acme, r, [run(:upstream, 100)]), scenes.open_round("2028", [round_entry(q, 7, 7)]))

    lines = [(10_000, 100, 10_000, 1000), (10_000, 300, 5000, 700), (100_000, 250, 0, 0)]
    expect shown_progress(round) == lines and shown_progress(round, "?unfinished=false") == lines
    expect shown_progress(round, "?unfinished=true") == [lines[1], lines[2]]

    path = "/rounds/{round}/pipes?unfinished=true"
    first = reviewer("rita").get("{path}&limit=1")
    expect first.json_at("items")
      == `[{"pipe_id":2,"name":"Quay","length_mm":10000,"rate_cents_per_m":300,"paid_mm":5000,"amount_cents":700}]`
    expect shown_progress(round, "?unfinished=true&after={first.text_at("next")}") == [lines[2]]

    expect acme.get(path).status() == 403 and admin().get("/rounds/999999/pipes").status() == 404
  })
}
