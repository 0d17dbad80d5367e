import keys
import server/scenarios { TestClient }
import ./replies
import ./scenes {
  accept, add_pipe, admin, contractor, pipe_json, reviewer, run, server_keys, submit, with_city,
}

with scenarios, Keys, keys.KeyChecks = server_keys()

// Each scene adds these two accounts first.
const acme_id = 2
const bolt_id = 3

fn overlap(survey_id: Int, contractor_id: Int, shared_mm: Int, status: Str = "submitted") -> Text {
  json.object()
    .put("survey_id", survey_id)
    .put("contractor_id", contractor_id)
    .put("status", status)
    .put("shared_mm", shared_mm)
    .finish()
}

fn shown(reader: TestClient, id: Int) -> List<Text> {
  replies.items(reader.get("/surveys/{id}"), "overlaps").map(one => one.body)
}

// Submits a survey of one run, and returns its id.
fn send(crew: TestClient, pipe: Int, start: Manhole, length_mm: Int) -> Int {
  submit(crew, pipe, [run(start, length_mm)]).int_at("id")
}

test "a reviewer sees what each other survey shares, by its present runs and status" {
  with_city(() => {
    (acme, bolt, rita, p) =
      (contractor("Acme"), contractor("Bolt"), reviewer("rita"), add_pipe("P"))
    (a, b) = (send(acme, p, :upstream, 60_000), send(bolt, p, :downstream, 50_000))
    expect shown(rita, a) == [overlap(b, bolt_id, 10_000)]
    expect shown(rita, b) == [overlap(a, acme_id, 10_000)]

    c = send(bolt, p, :downstream, 40_000)  // It only meets A at a point.
    expect shown(rita, c) == [overlap(b, bolt_id, 40_000)]

    both_ends = [run(:upstream, 30_000), run(:upstream, 20_000), run(:downstream, 45_000)]
    d = submit(acme, p, both_ends).int_at("id")
    expect shown(rita, d)
      == [overlap(a, acme_id, 35_000), overlap(b, bolt_id, 45_000), overlap(c, bolt_id, 40_000)]

    expect accept(rita, a).int_at("amount_cents") == 15_000
    expect scenes.send_back(rita, b).status() == 204
    expect bolt.delete("/surveys/{c}").status() == 204
    accepted = rita.get("/surveys/{a}")
    expect accepted.status() == 200 and not accepted.contains("overlaps")
    expect shown(rita, b) == [overlap(a, acme_id, 10_000, "accepted"), overlap(d, acme_id, 45_000)]
    expect shown(rita, d)
      == [overlap(a, acme_id, 35_000, "accepted"), overlap(b, bolt_id, 45_000, "returned")]

    expect scenes.resubmit(bolt, b, [run(:upstream, 120_000)]).status() == 200
    paid = accept(rita, b, revision: 2)
    expect paid.int_at("paid_mm") == 40_000 and paid.int_at("amount_cents") == 10_000
    expect shown(rita, d)
      == [overlap(a, acme_id, 35_000, "accepted"), overlap(b, bolt_id, 75_000, "accepted")]
    expect rita.get("/surveys/{a}").body == accepted.body
  })
}

test "a crew sees its own repeats, within one pipe and round and on that round's length" {
  with_city(() => {
    (acme, q) = (contractor("Acme"), add_pipe("Q"))
    _ = send(acme, add_pipe("P"), :upstream, 60_000)
    e = send(acme, q, :upstream, 60_000)
    expect acme.get("/surveys/{e}").json_at("overlaps") == "[]"
    f = send(acme, q, :upstream, 60_000)
    expect shown(acme, f) == [overlap(e, acme_id, 60_000)]

    _ = scenes.open_round("2027", [scenes.round_entry(q, 80_000)])
    (g, h) = (send(acme, q, :upstream, 50_000), send(acme, q, :downstream, 50_000))
    expect shown(acme, g) == [overlap(h, acme_id, 20_000)]
    expect shown(acme, f) == [overlap(e, acme_id, 60_000)]

    expect scenes.correct(q, pipe_json("Q", 90_000, round_id: 2)).status() == 200
    expect shown(acme, g) == [overlap(h, acme_id, 10_000)]
    expect shown(acme, f) == [overlap(e, acme_id, 60_000)]

    expect scenes.correct(q, pipe_json("Q", 100_000, round_id: 2)).status() == 200
    expect shown(acme, g).is_empty()
    expect shown(acme, f) == [overlap(e, acme_id, 60_000)]
  })
}

test "the list is in order of id, and stops at 20" {
  with_city(() => {
    (acme, rita, r) = (contractor("Acme"), reviewer("rita"), add_pipe("R"))
    ids = List.filled_by(25, _ => send(acme, r, :upstream, 1000))
    expect shown(rita, ids[24]) == ids[..20].map(id => overlap(id, acme_id, 1000))
    expect shown(rita, ids[0]) == ids[1..21].map(id => overlap(id, acme_id, 1000))

    // A resubmission keeps its place, and takes only one however many runs it has.
    expect scenes.resubmit(acme, ids[0], List.filled(10, run(:upstream, 1000))).status() == 200
    expect shown(rita, ids[24]) == ids[..20].map(id => overlap(id, acme_id, 1000))

    // Surveys that only meet this one take no place.
    (first, second) = (send(acme, r, :downstream, 99_000), send(acme, r, :downstream, 99_000))
    expect shown(rita, first) == [overlap(second, acme_id, 99_000)]
  })
}

test "another contractor's surveys neither show in a crew's list nor take a place in it" {
  with_city(() => {
    (acme, bolt, p) = (contractor("Acme"), contractor("Bolt"), add_pipe("P"))
    rivals = List.filled_by(20, _ => send(bolt, p, :upstream, 1000))
    expect accept(admin(), rivals[0]).status() == 200
    expect scenes.send_back(admin(), rivals[1]).status() == 204

    first = send(acme, p, :upstream, 5000)
    expect shown(acme, first).is_empty()
    second = send(acme, p, :upstream, 3000)
    expect shown(acme, first) == [overlap(second, acme_id, 3000)]

    decided = [
      overlap(rivals[0], bolt_id, 1000, "accepted"),
      overlap(rivals[1], bolt_id, 1000, "returned"),
    ]
    expect shown(admin(), first) == decided + rivals[2..].map(id => overlap(id, bolt_id, 1000))
  })
}
