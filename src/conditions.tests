import keys
import server/scenarios
import ./axis { Manhole }
import ./replies { findings, items, shown_condition }
import ./scenes {
  accept, add_pipe, admin, contractor, get_accepted, reviewer, round_entry, run, server_keys,
  submit, with_city,
}

with scenarios, Keys, keys.KeyChecks = server_keys()

test "a pipe's condition scores a defect once, however many surveys saw it" {
  with_city(() => {
    (ann, bo, pipe) = (contractor("ann"), contractor("bo"), add_pipe("Elm"))
    path = "/pipes/{pipe}/condition"
    blocked = [run(:upstream, 60_000, [("crack", 12_000), ("roots", 59_800)])]
    _ = get_accepted(ann, pipe, blocked)
    _ = get_accepted(ann, pipe, blocked)
    _ = get_accepted(ann, add_pipe("Oak"), [run(:upstream, 100, [("roots", 50)])])
    _ = submit(bo, pipe, [run(:upstream, 100_000, [("roots", 50)])])
    expect admin().get(path).int_at("score") == 8
    expect admin().get(path).json_at("unseen") == `{"from_mm":60000,"to_mm":100000}`

    _ = get_accepted(bo, pipe, [run(:downstream, 40_000, [("roots", 40_000), ("crack", 500)])])
    whole = reviewer("rita").get(path)
    expect whole.int_at("score") == 11 and whole.int_at("defects.1.times_seen") == 3
    expect whole.int_at("seen_mm") == 100_000 and not whole.contains("unseen")

    scenes.set_score("roots", 10)
    expect admin().get(path).int_at("score") == 16
    expect ann.get(path).status() == 403 and admin().get("/pipes/99/condition").status() == 404
  })
}

test "three close cracks stay three, though the first run was blocked among them" {
  with_city(() => {
    (ann, pipe, is_swapped) = (contractor("ann"), add_pipe("Elm"), each(false, true))
    (near, far): (Manhole, Manhole) = if is_swapped {
      (:downstream, :upstream)
    } else {
      (:upstream, :downstream)
    }

    sent = [
      run(far, 50_100, [("crack", 49_600), ("crack", 50_000)]),
      run(near, 60_000, [("crack", 49_600), ("crack", 50_000), ("crack", 50_400)]),
      run(far, 60_000, [("crack", 49_800), ("crack", 50_200), ("crack", 50_600)]),
    ]

    // The first run missed one of the outer cracks.
    (first, last) = if is_swapped { (0, 1) } else { (1, 0) }
    for count in [2, 3] {
      id = submit(ann, pipe, sent[..count]).int_at("id")
      expect findings(ann.get("/surveys/{id}"))
        == ([(49_600, count - first), (50_000, count), (50_400, count - last)], 9)
    }

    for one in sent { _ = get_accepted(ann, pipe, [one]) }
    expect findings(admin().get("/pipes/{pipe}/condition"))
      == ([(49_600, 3 - first), (50_000, 3), (50_400, 3 - last)], 9)
  })
}

test "a pipe's condition has each run's own sightings, however many reads they take" {
  with_city(() => {
    (ann, elm, oak) = (contractor("ann"), add_pipe("Elm"), add_pipe("Oak"))
    for survey in 0..8 {
      // Every run sees the roots, and a crack that no other does.
      sent = List.filled_by(7, turn => {
        position = 1000 * (survey * 7 + turn + 1)
        if turn % 2 == 0 {
          return run(:upstream, 100_000, [("crack", position), ("roots", 0)])
        }

        run(:downstream, 100_000, [("roots", 100_000), ("crack", 100_000 - position)])
      })

      _ = (get_accepted(ann, elm, sent), get_accepted(ann, oak, sent[..2]))
    }

    shown = admin().get("/pipes/{elm}/condition")
    expect shown.int_at("defects.0.times_seen") == 56
    expect items(shown, "defects").map(defect => defect.int_at("position_mm"))
      == List.filled_by(57, at => 1000 * at)
  })
}

test "a condition has one round's sightings, on that round's length" {
  with_city(() => {
    (acme, p, q) = (contractor("Acme"), add_pipe("P"), add_pipe("Q"))
    left_over = submit(acme, q, [run(:downstream, 50_000, [("crack", 10_000)])]).int_at("id")
    remeasured = scenes.open_round("Remeasured", [round_entry(q, 101_000)])
    id = submit(acme, q, [run(:downstream, 20_000, [("crack", 11_000)])]).int_at("id")
    latest = scenes.open_round("2028", [round_entry(q)])
    expect shown_condition(q) == (latest, 0)  // Nothing is accepted yet.

    // The newest round counts, and not the latest acceptance. Each saw the crack at 90 m.
    expect accept(admin(), id).status() == 200 and accept(admin(), left_over).status() == 200
    crack =
      `"defects":[{"defect_type":"crack","position_mm":90000,"times_seen":1,"score":3}],"score":3}`
    expect admin().get("/pipes/{q}/condition").body
      == `{"round_id":2,"seen_mm":20000,"unseen":{"from_mm":0,"to_mm":81000},` + crack
    expect admin().get("/pipes/{q}/condition?round_id=1").body
      == `{"round_id":1,"seen_mm":50000,"unseen":{"from_mm":0,"to_mm":50000},` + crack
    expect shown_condition(q, "?round_id={latest}") == (latest, 0)

    expect admin().get("/pipes/{p}/condition?round_id={remeasured}").status() == 404
    expect admin().get("/pipes/{q}/condition?round_id=999999").status() == 404
  })
}

test "a pipe whose only survey is waiting is all unseen" {
  with_city(() => {
    pipe = add_pipe("Elm")
    sent = [run(:upstream, 100_000, [("crack", 50_000)])]
    expect submit(contractor("ann"), pipe, sent).status() == 201
    expect admin().get("/pipes/{pipe}/condition").body
      == `{"round_id":1,"seen_mm":0,"unseen":{"from_mm":0,"to_mm":100000},"defects":[],"score":0}`
  })
}

test "runs are merged in the order that they were last submitted, and not as they're accepted" {
  with_city(() => {
    (ann, pipe) = (contractor("ann"), add_pipe("Elm"))
    path = "/pipes/{pipe}/condition"
    sent = [50_400, 50_000, 50_800].map(at => run(:upstream, 100_000, [("crack", at)]))
    ids = sent.map(one => submit(ann, pipe, [one]).int_at("id"))
    for id in ids[1..] { expect accept(admin(), id).status() == 200 }
    expect findings(admin().get(path)) == ([(50_000, 1), (50_800, 1)], 6)

    is_resubmitted = each(false, true)
    if is_resubmitted {
      expect scenes.resubmit(ann, ids[0], [sent[0]]).status() == 200
      expect accept(admin(), ids[0], revision: 2).status() == 200
      expect findings(admin().get(path)) == ([(50_000, 2), (50_800, 1)], 6)
    } else {
      expect accept(admin(), ids[0]).status() == 200
      expect findings(admin().get(path)) == ([(50_400, 3)], 3)
    }
  })
}
