import keys
import server/scenarios
import server/test_db
import ./scenes {
  add_pipe, admin, contractor, race, reviewer, round_entry, round_json, run, server_keys, with_city,
}

with scenarios, Keys, keys.KeyChecks = server_keys()

test "a survey that makes no sense is refused, and nothing of it is saved" {
  with_city(() => {
    (ann, pipe, good) = (contractor("ann"), add_pipe("Elm"), run(:upstream, 100))
    expect scenes.submit(ann, pipe + 1, [good]).text_at("field") == "pipe_id"
    expect scenes.submit(ann, pipe, []).status() == 400
    expect scenes.submit(ann, pipe, List.filled(11, good)).status() == 400
    expect scenes.submit(ann, pipe, [run(:upstream, 0)]).status() == 400
    expect scenes.submit(ann, pipe, [run(:upstream, 100, [("crack", 101)])]).status() == 400
    expect scenes.submit(ann, pipe, [run(:upstream, 100, [("crack", -1)])]).status() == 400

    unknown = scenes.submit(ann, pipe, [good, run(:upstream, 100, [("rats", 1)])])
    expect unknown.status() == 400 and unknown.text_at("field") == "runs[1].defects[0].defect_type"
    expect ann.get("/surveys").int_at("items.size") == 0
  })
}

test "only its contractor resubmits or withdraws a survey" {
  with_city(() => {
    (ann, bo, rita) = (contractor("ann"), contractor("bo"), reviewer("rita"))
    sent = [run(:upstream, 100, [("crack", 1)])]
    id = scenes.submit(ann, add_pipe("Elm"), sent).int_at("id")
    expect scenes.resubmit(bo, id, sent).status() == 404
      and bo.delete("/surveys/{id}").status() == 404
    expect scenes.resubmit(rita, id, sent).status() == 403
      and rita.delete("/surveys/{id}").status() == 403

    // A resubmission that's refused leaves the survey as it was.
    before = ann.get("/surveys/{id}").body
    expect scenes.resubmit(ann, id, [run(:upstream, 100, [("rats", 1)])]).status() == 400
    expect ann.get("/surveys/{id}").body == before

    expect ann.delete("/surveys/{id}").status() == 204
    expect rita.get("/surveys/{id}").status() == 404
  })
}

test "a contractor at the quota can submit again once a survey is accepted" {
  set_time_limit(120s)
  with_city(() => {
    (ann, bo, pipe, sent) =
      (contractor("ann"), contractor("bo"), add_pipe("Elm"), [run(:upstream, 100)])
    with db.Pool = db.new_pool(), db.Db = test_db.of_scene() {
      _ = db.execute(
        db.unchecked(
          "insert into survey (contractor_id, pipe_id, round_id) select 2, 1, 1 from generate_series(2, {max_unaccepted})"
        )
      )
    }

    last = scenes.submit(ann, pipe, sent).int_at("id")
    expect scenes.submit(ann, pipe, sent).text_at("code") == "too_many_surveys"
    expect scenes.submit(bo, pipe, sent).status() == 201
    expect scenes.accept(admin(), last).status() == 200
    expect scenes.submit(ann, pipe, sent).status() == 201
  })
}

test "a new survey may name only its pipe's current round, and lists can filter by round" {
  with_city(() => {
    (acme, q, sent) = (contractor("Acme"), add_pipe("Q"), run(:upstream, 100))
    first = scenes.submit(acme, q, [sent]).int_at("id")
    remeasured = scenes.open_round("Remeasured", [round_entry(q)])
    without_q = scenes.open_round("2028", [round_entry(add_pipe("P"))])

    before = acme.get("/surveys").body
    for wrong in [1, without_q, 999_999] {
      refused = scenes.submit(acme, q, [sent], round_id: wrong)
      expect refused.status() == 409 and refused.text_at("code") == "not_current_round"
    }

    expect acme.get("/surveys").body == before

    named = scenes.submit(acme, q, [sent], round_id: remeasured)
    expect named.status() == 201
    for (round_id, id) in [(1, first), (remeasured, named.int_at("id"))] {
      listed = acme.get("/surveys?round_id={round_id}")
      expect listed.int_at("items.size") == 1 and listed.int_at("items.0.id") == id
      expect listed.int_at("items.0.round_id") == round_id
    }

    expect admin().get("/surveys?round_id=999999").int_at("items.size") == 0
    expect contractor("Bolt").get("/surveys?round_id=1").int_at("items.size") == 0
    expect acme.delete("/surveys/{first}").status() == 204
  })
}

test "a survey that names a round as the next one opens is in that round, or else refused" {
  with_city(() => {
    (acme, p) = (contractor("Acme"), add_pipe("P"))
    statuses = race(
      each(0ms, 2ms, 20ms),
      () => scenes.submit(acme, p, [run(:upstream, 100)], round_id: 1),
      () => admin().post("/rounds", round_json("2027", [round_entry(p)])),
    )

    saved = acme.get("/surveys").int_at("items.size")
    expect statuses == (if saved == 1 { 201 } else { 409 }, 201)
    expect acme.get("/surveys?round_id=1").int_at("items.size") == saved
  })
}
