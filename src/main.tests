// Tests that cover every route, including any that's added later.
import keys
import server/access_test { Customer }
import server/request_search
import server/scenarios
import server/test_db
import ./scenes {
  accept, add_pipe, admin, contractor, reviewer, run, server_keys, submit, with_city,
}

with scenarios, Keys, keys.KeyChecks = server_keys()

test "whatever fails, a retry neither submits nor pays twice" {
  set_time_limit(120s)
  with_city(() => {
    (pipe, sent) = (add_pipe("Elm"), [run(:upstream, 30_000, [("crack", 5)])])
    ann = contractor("ann").with_header("idempotency-key", "submit")
    rita = reviewer("rita").with_header("idempotency-key", "accept")
    simulate(() => { _ = submit(ann, pipe, sent) })
    id = submit(ann, pipe, sent).int_at("id")
    simulate(() => { _ = accept(rita, id) })

    expect accept(rita, id).int_at("amount_cents") == 7500
    expect ann.get("/surveys").int_at("items.size") == 1
    expect ann.get("/earnings").int_at("items.0.owed_cents") == 7500
    expect rita.get("/pipes/{pipe}/condition").int_at("score") == 3
  })
}

// The contractor has a survey in each state, and their pipe has moved on to another round.
fn set_up_contractor(name: Str) -> Customer {
  (crew, city, pipe) = (
    contractor(name),
    reviewer("reviewer"),
    add_pipe("Street {admin().get("/pipes").int_at("items.size")}"),
  )
  sent = [run(:upstream, 30_000, [("crack", 5)]), run(:downstream, 20_000, [("roots", 9)])]
  ids = List.filled_by(4, _ => submit(crew, pipe, sent).int_at("id"))
  _ = accept(city, ids[0])
  _ = city.post("/surveys/{ids[1]}/return", "\{\"revision\":1,\"reason\":\"Too dark, {name}.\"\}")
  round = scenes.open_round("Round of pipe {pipe}", [scenes.round_entry(pipe, rate: 300)])
  _ = scenes.correct(pipe, scenes.pipe_json("Avenue {pipe}", rate: 310, round_id: round))
  _ = scenes.resubmit(crew, ids[2], sent)
  _ = crew.get("/surveys?after={crew.get("/surveys?limit=1").text_at("next")}")

  // Earnings only have a second page if there's a second contractor.
  _ = contractor("idle")
  _ = crew.get("/earnings?after={city.get("/earnings?limit=1").text_at("next")}")

  Customer {
    people: [crew],
    staff: [admin(), city],
    staff_only: [
      "/accounts/*", "/surveys/:id/accept", "/surveys/:id/return", "/pipes/:id/condition",
      "/rounds/:id/pipes",
    ],
    never_changes: [
      ([crew], "select survey::text from survey where status = 'accepted'"),
      ([crew], "select * from payment"),
      ([crew], "select * from round_pipe"),
      ([crew, city], "select * from pipe"),
      ([crew, city], "select * from round"),
      ([crew, city], "select id, name, role, token_hash::text from account"),
      ([crew, city], "select code, score, tolerance_mm from defect_type, settings"),
    ],
  }
}

test "each route keeps contractors apart" {
  set_time_limit(5m)
  access_test.run(
    with_city,
    set_up_contractor,
    [
      :shared("/pipes"),
      :shared("/pipes/:id"),
      :shared("/rounds"),
      :shared("/defect-types/*"),
      :shared("/tolerance"),
      :shared_input("POST /surveys", "pipe_id"),
    ],
    read_rows: test_db.rows,
  )
}

test "no series of requests breaks a rule or gets a 500" (seed: request_search.Seed) {
  set_time_limit(5m)
  request_search.run(with_city, seed, name => {
    set_up = set_up_contractor(name)
    Customer { people: set_up.people + set_up.staff }
  })
}
