import keys
import server/scenarios
import ./replies { refusal, shown_progress, shown_terms }
import ./scenes {
  accept, add_pipe, admin, contractor, correct, get_accepted, pipe_json, race, round_entry,
  round_json, run, server_keys, submit, with_city, with_server,
}

with scenarios, Keys, keys.KeyChecks = server_keys()

test "a correction's fields are checked as a new pipe's are, and only it may name a round" {
  with_server(() => {
    id = add_pipe("Elm")
    with_field = pipe_json("Oak").replace("}", `,"NAME":1}`)
    expect admin().post("/pipes", with_field.replace("NAME", "round_id")).text_at("field")
      == "round_id"
    expect correct(id, with_field.replace("NAME", "round")).text_at("field") == "round"
    expect correct(id, pipe_json("Oak", length_mm: 0, round_id: 1)).text_at("field") == "length_mm"
    expect correct(99, pipe_json("Oak", round_id: 2)).status() == 404
  })
}

test "a refusal names a bad round or an unknown field ahead of one of the pipe's own" {
  with_server(() => {
    (id, field) = (add_pipe("Elm"), each("round_id", "colour"))
    body = pipe_json("Elm", length_mm: 0).replace("}", `,"NAME":true}`).replace("NAME", field)
    expect correct(id, body).text_at("field") == field
  })
}

test "a new rate applies to later acceptances only" {
  with_city(() => {
    (ann, pipe) = (contractor("ann"), add_pipe("Elm"))
    _ = get_accepted(ann, pipe, [run(:upstream, 10_000)])
    expect correct(pipe, pipe_json("Elm", rate: 400)).status() == 200
    expect get_accepted(ann, pipe, [run(:upstream, 20_000)]).int_at("amount_cents") == 4000
    expect ann.get("/surveys/1").int_at("payment.amount_cents") == 2500
  })
}

test "a pipe's axis can't be moved under its surveys" {
  with_city(() => {
    (ann, pipe) = (contractor("ann"), add_pipe("Elm"))
    id = submit(ann, pipe, [run(:downstream, 110_000)]).int_at("id")
    expect correct(pipe, pipe_json("Elm").replace("MH-1", "MH-3")).status() == 409

    // The overshoot showed that the record was wrong, and nothing has been paid yet.
    expect correct(pipe, pipe_json("Elm", length_mm: 110_000)).status() == 200
    expect accept(admin(), id).int_at("paid_mm") == 110_000

    expect correct(pipe, pipe_json("Elm", length_mm: each(50, 120_000))).status() == 409
    expect get_accepted(ann, pipe, [run(:upstream, 120_000)]).int_at("paid_mm") == 0
  })
}

test "sending an earlier round's fields back with a new name doesn't undo this round's terms" {
  with_city(() => {
    p = add_pipe("P")
    expect correct(p, pipe_json("P", rate: 260)).status() == 200
    round = scenes.open_round("2027", [round_entry(p, 90_000, 300)])

    before = admin().get("/pipes/{p}").body
    for body in [
      pipe_json("Q", 100_000, 260),
      pipe_json("Q", 100_000, 260, round_id: 1),
      pipe_json("Q", 90_000, 300, round_id: 1),
    ] {
      expect refusal(correct(p, body)) == (409, "not_current_round")
      expect admin().get("/pipes/{p}").body == before
    }

    expect correct(p, pipe_json("Q", 90_000, 300)).text_at("name") == "Q"
    expect correct(p, pipe_json("Q", 90_000, 310, round_id: round)).status() == 200
    expect get_accepted(contractor("Acme"), p, [run(:upstream, 100_000)]).int_at("amount_cents")
      == 27_900
  })
}

test "a correction that races a round's opening is made before it, or else refused" {
  with_city(() => {
    (p, named) = (add_pipe("P"), each(none, some(1)))
    statuses = race(
      each(0ms, 2ms, 20ms),
      () => correct(p, pipe_json("P", 90_000, 300, round_id: named)),
      () => admin().post("/rounds", round_json("2027", [round_entry(p)])),
    )

    // The new round takes its terms from round 1, so the two agree either way.
    (round_id, length_mm, rate) = shown_terms(p)
    expect (statuses, length_mm, rate) is ((200, 201), 90_000, 300) | ((409, 201), 100_000, 250)
    expect round_id > 1 and shown_progress(1) == [(length_mm, rate, 0, 0)]
  })
}

test "a new name needs no round, and doesn't make a paid stretch payable again" {
  with_city(() => {
    (acme, p, _) = (contractor("Acme"), add_pipe("P"), add_pipe("Taken"))
    round = scenes.open_round("R", [round_entry(p, 90_000, 300)])
    expect get_accepted(acme, p, [run(:upstream, 40_000)]).int_at("amount_cents") == 12_000

    renamed =
      pipe_json("Q", 90_000, 300, round_id: round).replace(`"round_id":2`, `"round_id":null`)
    expect renamed.contains("null") and correct(p, renamed).text_at("name") == "Q"

    // The round is checked before the name.
    expect refusal(correct(p, pipe_json("Taken", 90_000, 310))) == (409, "not_current_round")
    expect refusal(correct(p, pipe_json("Taken", 90_000, 310, round_id: round))) == (409, "")

    expect get_accepted(acme, p, [run(:upstream, 90_000)]).int_at("amount_cents") == 15_000
  })
}
