import keys
import tasks
import server/scenarios
import ./scenes {
  accept, add_pipe, admin, contractor, get_accepted, reviewer, run, server_keys, submit, with_city,
}

with scenarios, Keys, keys.KeyChecks = server_keys()

test "each survey is paid for what no earlier one was" {
  with_city(() => {
    (ann, bo, pipe) = (contractor("ann"), contractor("bo"), add_pipe("Elm"))
    blocked = [run(:upstream, 30_000), run(:downstream, 20_000)]
    first = get_accepted(ann, pipe, blocked)
    expect first.int_at("paid_mm") == 50_000 and first.int_at("amount_cents") == 12_500
    expect first.json_at("stretches")
      == `[{"from_mm":0,"to_mm":30000},{"from_mm":80000,"to_mm":100000}]`
    expect ann.get("/surveys/1").json_at("payment") == first.body

    expect get_accepted(ann, pipe, blocked).int_at("amount_cents") == 0
    expect get_accepted(bo, pipe, [run(:downstream, 104_000)]).json_at("stretches")
      == `[{"from_mm":30000,"to_mm":80000}]`
    expect get_accepted(ann, pipe, [run(:upstream, 100_000)]).int_at("paid_mm") == 0
    expect get_accepted(ann, add_pipe("Oak"), blocked).int_at("paid_mm") == 50_000
  })
}

test "surveys that are accepted at the same time share the pipe's length" {
  with_city(() => {
    (ann, pipe, reviewers) =
      (contractor("ann"), add_pipe("Elm"), [reviewer("rita"), reviewer("ray"), admin()])
    sent = [run(:upstream, 70_000), run(:downstream, 70_000), run(:upstream, 100_000)]
    ids = sent.map(one => submit(ann, pipe, [one]).int_at("id"))
    paid = simulate(
      only: [],
      () => tasks.map_index(3, at => accept(reviewers[at], ids[at]).int_at("paid_mm")),
    )
    expect paid.sum() == 100_000
  })
}
