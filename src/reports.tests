import keys
import server/scenarios
import ./scenes {
  add_pipe, admin, contractor, get_accepted, reviewer, run, server_keys, submit, with_city,
}

with scenarios, Keys, keys.KeyChecks = server_keys()

test "earnings add up accepted work, and a contractor sees only their own" {
  with_city(() => {
    (ann, bo, _, rita) = (contractor("ann"), contractor("bo"), contractor("cy"), reviewer("rita"))
    (elm, oak) = (add_pipe("Elm"), add_pipe("Oak"))
    _ = get_accepted(ann, elm, [run(:upstream, 30_000), run(:downstream, 20_000)])
    _ = get_accepted(ann, elm, [run(:upstream, 30_000)])
    _ = get_accepted(ann, oak, [run(:upstream, 10_000)])
    _ = get_accepted(bo, elm, [run(:upstream, 100_000)])

    // Work that's waiting or returned counts for nothing.
    _ = submit(bo, oak, [run(:upstream, 100_000)])
    _ = scenes.send_back(rita, submit(bo, oak, [run(:upstream, 100_000)]).int_at("id"))

    lines = [
      `{"contractor_id":2,"name":"ann","accepted_surveys":3,"accepted_mm":60000,"owed_cents":15000}`,
      `{"contractor_id":3,"name":"bo","accepted_surveys":1,"accepted_mm":50000,"owed_cents":12500}`,
      `{"contractor_id":4,"name":"cy","accepted_surveys":0,"accepted_mm":0,"owed_cents":0}`,
    ]
    expect rita.get("/earnings").json_at("items") == "[{lines.join(",")}]"
    expect bo.get("/earnings").json_at("items") == "[{lines[1]}]"

    after_two = rita.get("/earnings?limit=2").text_at("next")
    expect rita.get("/earnings?after={after_two}").json_at("items") == "[{lines[2]}]"
  })
}

test "a pipe's condition scores a defect once, however many surveys saw it" {
  with_city(() => {
    (ann, bo, pipe) = (contractor("ann"), contractor("bo"), add_pipe("Elm"))
    path = "/pipes/{pipe}/condition"
    blocked = [run(:upstream, 60_000, [("crack", 12_000), ("roots", 59_800)])]
    _ = get_accepted(ann, pipe, blocked)
    _ = get_accepted(ann, pipe, blocked)
    _ = get_accepted(ann, add_pipe("Oak"), [run(:upstream, 100, [("roots", 50)])])
    _ = submit(bo, pipe, [run(:upstream, 100_000, [("roots", 50)])])
    expect admin().get(path).int_at("score") == 8
    expect admin().get(path).json_at("unseen") == `{"from_mm":60000,"to_mm":100000}`

    _ = get_accepted(bo, pipe, [run(:downstream, 40_000, [("roots", 40_000), ("crack", 500)])])
    whole = reviewer("rita").get(path)
    expect whole.int_at("score") == 11 and whole.int_at("defects.1.times_seen") == 3
    expect whole.int_at("seen_mm") == 100_000 and not whole.contains("unseen")

    scenes.set_score("roots", 10)
    expect admin().get(path).int_at("score") == 16
    expect ann.get(path).status() == 403 and admin().get("/pipes/99/condition").status() == 404
  })
}
