import keys
import server/scenarios { Reply }
import ./scenes {
  accept, add_pipe, contractor, resubmit, reviewer, run, send_back, server_keys, submit, with_city,
}

with scenarios, Keys, keys.KeyChecks = server_keys()

test "a returned survey says why, and its resubmission replaces its runs" {
  with_city(() => {
    (ann, rita) = (contractor("ann"), reviewer("rita"))
    id = submit(ann, add_pipe("Elm"), [run(:upstream, 30_000, [("crack", 10)])]).int_at("id")
    expect send_back(ann, id).status() == 403
    expect rita.post("/surveys/{id}/return", `{"revision":1,"reason":" "}`).status() == 400
    expect send_back(rita, id).status() == 204
    expect send_back(rita, id).text_at("code") == "already_returned"

    returned = ann.get("/surveys/{id}")
    expect returned.text_at("status") == "returned" and returned.int_at("reviewer_id") == 3
    expect returned.text_at("return_reason") == "The lens is fogged."

    expect resubmit(ann, id, [run(:downstream, 20_000, [("roots", 10)])]).int_at("revision") == 2
    again = rita.get("/surveys/{id}")
    expect again.text_at("status") == "submitted"
    expect again.int_at("seen_mm") == 20_000 and again.int_at("score") == 5
  })
}

test "a decision on a revision that has been replaced is refused" {
  with_city(() => {
    (ann, rita) = (contractor("ann"), reviewer("rita"))
    id = submit(ann, add_pipe("Elm"), [run(:upstream, 30_000)]).int_at("id")
    expect resubmit(ann, id, [run(:upstream, 100_000)]).status() == 200
    expect send_back(rita, id, revision: 1).text_at("code") == "stale_revision"
    expect accept(rita, id, revision: 1).text_at("code") == "stale_revision"
    expect send_back(rita, id, revision: 2).status() == 204
  })
}

test "only the city accepts a survey, and only while it's awaiting review" {
  with_city(() => {
    (ann, rita, sent) = (contractor("ann"), reviewer("rita"), [run(:upstream, 30_000)])
    id = submit(ann, add_pipe("Elm"), sent).int_at("id")
    expect accept(ann, id).status() == 403 and accept(rita, id + 1).status() == 404
    expect send_back(rita, id).status() == 204
    expect accept(rita, id).text_at("code") == "already_returned"

    _ = resubmit(ann, id, sent)
    expect accept(rita, id, revision: 2).status() == 200
    expect accept(rita, id, revision: 2).text_at("code") == "already_accepted"
    expect send_back(rita, id, revision: 2).text_at("code") == "already_accepted"
    expect resubmit(ann, id, sent).text_at("code") == "already_accepted"
    expect ann.delete("/surveys/{id}").text_at("code") == "already_accepted"
  })
}

test "the city's later settings rescore a waiting survey, and not an accepted one" {
  with_city(() => {
    (ann, pipe) = (contractor("ann"), add_pipe("Elm"))
    sent = [
      run(:upstream, 60_000, [("crack", 1000), ("roots", 59_800)]),
      run(:downstream, 45_000, [("roots", 40_000)]),
    ]
    (accepted, waiting) =
      (submit(ann, pipe, sent).int_at("id"), submit(ann, pipe, sent).int_at("id"))
    reviewed = ann.get("/surveys/{accepted}").json_at("defects")
    expect accept(reviewer("rita"), accepted).status() == 200

    scenes.set_tolerance(100)
    scenes.set_score("roots", 7)
    expect ann.get("/surveys/{waiting}").int_at("score") == 17
    expect ann.get("/surveys/{accepted}").int_at("score") == 8
    expect ann.get("/surveys/{accepted}").json_at("defects") == reviewed
  })
}

test "when an acceptance races a resubmission, only what was reviewed is paid for" {
  with_city(() => {
    (ann, rita) = (contractor("ann"), reviewer("rita"))
    id = submit(ann, add_pipe("Elm"), [run(:upstream, 30_000)]).int_at("id")

    // An acceptance usually wins if they start together, so some runs hold it back.
    statuses = scenes.race(
      each(0ms, 1ms, 2ms, 4ms, 20ms),
      () => accept(rita, id),
      () => resubmit(ann, id, [run(:upstream, 90_000)]),
    )

    shown = ann.get("/surveys/{id}")
    if statuses.0 == 200 {
      expect statuses.1 == 409
      expect shown.int_at("seen_mm") == 30_000 and shown.int_at("payment.paid_mm") == 30_000
    } else {
      expect statuses == (409, 200)
      expect shown.int_at("seen_mm") == 90_000 and not shown.contains("payment")
    }
  })
}

// Which of the fields that come and go with a decision the survey has.
fn optional_fields(shown: Reply) -> List<Str> {
  ["return_reason", "overlaps", "reviewer_id", "reviewed_at", "payment"].filter(
    name => shown.body.contains("\"{name}\":")
  )
}

test "a resubmission keeps the reason but not the reviewer, and an acceptance drops the reason" {
  with_city(() => {
    (ann, rita, ray) = (contractor("ann"), reviewer("rita"), reviewer("ray"))
    sent = [run(:upstream, 100_000)]
    id = submit(ann, add_pipe("Elm"), sent).int_at("id")
    expect rita.post("/surveys/{id}/return", `{"revision":1,"reason":"Too dark."}`).status() == 204
    expect resubmit(ann, id, sent).status() == 200

    waiting = ann.get("/surveys/{id}")
    expect optional_fields(waiting) == ["return_reason", "overlaps"]
    expect waiting.text_at("return_reason") == "Too dark."

    expect accept(ray, id, revision: 2).status() == 200
    accepted = ann.get("/surveys/{id}")
    expect optional_fields(accepted) == ["reviewer_id", "reviewed_at", "payment"]
    expect accepted.int_at("reviewer_id") == 4  // Ray's account comes after Ann's and Rita's.
  })
}
