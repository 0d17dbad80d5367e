import keys
import server/scenarios
import ./replies { findings }
import ./scenes { add_pipe, contractor, run, server_keys, submit, with_city }

with scenarios, Keys, keys.KeyChecks = server_keys()

test "a survey shows its runs as logged, and merged on one axis" {
  with_city(() => {
    ann = contractor("ann")
    sent = [
      run(:upstream, 60_000, [("roots", 59_800), ("crack", 12_000)]),
      run(:downstream, 45_000, [("roots", 40_000)]),
    ]
    shown = ann.get("/surveys/{submit(ann, add_pipe("Elm"), sent).int_at("id")}")

    expect shown.text_at("status") == "submitted" and shown.int_at("revision") == 1
    expect shown.json_at("runs") == "[{sent.join(",")}]"
    expect shown.int_at("seen_mm") == 100_000 and shown.int_at("overshoot_mm") == 0
    expect shown.int_at("defects.size") == 2 and shown.int_at("score") == 8
    expect shown.json_at("defects.1")
      == `{"defect_type":"roots","position_mm":59800,"times_seen":2,"score":5}`
  })
}

test "a run past the recorded length is taken, and flagged" {
  with_city(() => {
    ann = contractor("ann")
    sent = [run(:downstream, 101_500, [("crack", 101_000)])]
    shown = ann.get("/surveys/{submit(ann, add_pipe("Elm"), sent).int_at("id")}")
    expect shown.int_at("seen_mm") == 100_000 and shown.int_at("overshoot_mm") == 1500
    expect shown.int_at("defects.0.position_mm") == 0
  })
}

test "of two matches that are equally close, the upstream one is taken" {
  with_city(() => {
    (ann, pipe) = (contractor("ann"), add_pipe("Elm"))
    two = run(:upstream, 100_000, [("crack", 50_000), ("crack", 50_400)])
    between = run(:upstream, 100_000, [("crack", 50_200)])
    for (sent, matched_at) in [([two, between], 50_000), ([between, two], 50_200)] {
      id = submit(ann, pipe, sent).int_at("id")
      expect findings(ann.get("/surveys/{id}")) == ([(matched_at, 2), (50_400, 1)], 6)
    }
  })
}
