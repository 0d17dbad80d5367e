// What one contractor can learn of another's work, and what each caller's decision may touch.
import keys
import server/scenarios { Reply, TestClient, anonymous }
import server/test_db
import server/two_worlds
import ./scenes {
  accept, add_pipe, admin, contractor, get_accepted, reviewer, run, send_back, server_keys, submit,
  with_city,
}

with scenarios, Keys, keys.KeyChecks = server_keys()

// Bo has been paid for part of the pipe, and has another survey waiting, so his lists aren't empty.
fn rival_on(pipe: Int) -> TestClient {
  bo = contractor("bo")
  expect get_accepted(bo, pipe, [run(:upstream, 10_000, [("crack", 5)])]).status() == 200
  expect submit(bo, pipe, [run(:upstream, 60_000, [("roots", 59_800)])]).status() == 201
  bo
}

// Survey 2 is Bo's, and survey 3 is Ann's. A made-up write seldom gets as far as these do.
fn try_writes(bo: TestClient) {
  for id in [2, 3] {
    _ = (accept(bo, id), send_back(bo, id), scenes.resubmit(bo, id, [run(:downstream, 45_000)]))
  }
}

// Ann's account is number 3.
fn searches() -> List<Text> {
  [
    "/surveys?contractor_id=3", "/surveys?pipe_id=1", "/surveys?status=accepted",
    "/surveys?status=returned", "/surveys?limit=1", "/surveys?limit=2", "/earnings?limit=1",
    "/surveys?round_id=1", "/earnings?round_id=1",
  ]
}

test "a contractor can't tell that another has a survey or was paid, except by a new id" {
  set_time_limit(120s)
  is_accepted = each(false, true)
  two_worlds.run(
    with_city,
    worlds => {
      pipe = add_pipe("Elm")
      (bo, ann) = (rival_on(pipe), contractor("ann"))
      _ = worlds.secretly(owner: ann, outsiders: [bo, anonymous()], () => {
        receipt = submit(ann, pipe, [run(:downstream, 45_000, [("roots", 40_000)])])
        if is_accepted { expect accept(admin(), receipt.int_at("id")).status() == 200 }
        receipt
      })

      try_writes(bo)
      worlds.also_get(searches())
    },
    except: ["POST /surveys"],  // A new survey's id counts everyone's surveys. See NOTES.md.
  )
}

test "no reply to a contractor depends on another's runs, or on the city's decision" {
  set_time_limit(120s)
  two_worlds.run(with_city, worlds => {
    pipe = add_pipe("Elm")
    (bo, ann) = (rival_on(pipe), contractor("ann"))
    _ = worlds.secretly_either(
      owner: ann,
      outsiders: [bo, anonymous()],
      () => {
        receipt = submit(ann, pipe, [run(:downstream, 45_000, [("roots", 40_000)])])
        expect accept(admin(), receipt.int_at("id")).status() == 200
        receipt
      },
      () => {
        receipt = submit(ann, pipe, [run(:upstream, 700), run(:downstream, 20, [("crack", 1)])])
        expect send_back(admin(), receipt.int_at("id")).status() == 204
        receipt
      },
    )

    try_writes(bo)
    worlds.also_get(searches())
  })
}

// Every row, apart from what a decision on this survey is meant to write. With an id of 0, that's
// every row.
fn rows_apart_from(id: Int) -> List<List<List<Text?>>> {
  queries: List<Sql> = [
    "select account::text from account",
    "select (code, score, tolerance_mm)::text from defect_type, settings",
    "select round::text from round",
    "select pipe::text from pipe",
    "select (round_id, pipe_id, length_mm, rate_cents_per_m)::text from round_pipe",
    """
      select round_pipe::text from round_pipe
      where (round_id, pipe_id) not in (select round_id, pipe_id from survey where id = {id})
      """,
    "select (id, contractor_id, pipe_id, round_id, revision, submitted_at)::text from survey",
    "select survey::text from survey where id <> {id}",
    "select camera_run::text from camera_run",
    "select sighting::text from sighting",
    "select payment::text from payment where survey_id <> {id}",
    "select paid_stretch::text from paid_stretch where survey_id <> {id}",
    "select accepted_defect::text from accepted_defect where survey_id <> {id}",
  ]

  queries.map(query => test_db.rows("{query} order by 1"))
}

type Decision = accept | send_back

fn decide(client: TestClient, decision: Decision, id: Int, revision: Int = 1) -> Reply {
  match decision {
    :accept => accept(client, id, revision)
    :send_back => send_back(client, id, revision)
  }
}

// The access test in main.tests can't watch these two routes, since each only works once.
test "a decision changes only its own survey, and one that's refused changes nothing" {
  with_city(() => {
    (elm, oak, decision) = (add_pipe("Elm"), add_pipe("Oak"), each(Decision.all))
    (bo, ann, rita) = (rival_on(elm), contractor("ann"), reviewer("rita"))
    sent = [run(:downstream, 45_000, [("roots", 40_000)])]
    (id, _, _) =
      (submit(ann, elm, sent).int_at("id"), submit(ann, elm, sent), submit(ann, oak, sent))
    if each(false, true) {
      _ = (scenes.open_round("2027", [scenes.round_entry(elm)]), submit(ann, elm, sent))
    }

    (everything, the_rest) = (rows_apart_from(0), rows_apart_from(id))
    expect decide(ann, decision, id).status() == 403 and decide(bo, decision, id).status() == 403
    expect decide(anonymous(), decision, id).status() == 401
    expect decide(rita, decision, id, revision: 2).status() == 409
    expect decide(rita, decision, 1).status() == 409  // Bo's first survey is already accepted.
    expect rows_apart_from(0) == everything

    expect decide(rita, decision, id).status() == if decision is :accept { 200 } else { 204 }
    expect rows_apart_from(id) == the_rest and rows_apart_from(0) != everything
  })
}
