// Steps that the scenes share. A scene runs the real server beside an empty database, on a
// simulated network and clock.
import json
import keys { FakeKeys }
import tasks
import server/db { Schema }
import server/scenarios { Reply, TestClient, as_user }
import server/test_db
import ./axis { Manhole }
import ./database
import ./main

const admin_token: Str = "the admin's token for tests"

// The test database accepts any client, so its password is empty.
pub fn server_keys() -> FakeKeys {
  FakeKeys.with_keys([("DATABASE_URL", "".bytes), ("ADMIN_TOKEN", admin_token.bytes)])
}

pub fn with_server(scene: fn()) { test_db.run(main.main, database.Migrations.steps, scene) }

pub fn with_token(name: Str, token: Str) -> TestClient {
  as_user(name).with_header("authorization", "Bearer {token}")
}

pub fn admin() -> TestClient { with_token("admin", admin_token) }

pub fn add_account(name: Str, role: Str) -> TestClient {
  added = admin().post("/accounts", json.object().put("name", name).put("role", role).finish())
  with_token(name, added.text_at("token"))
}

// Leaves the field out if there's no value, where `put` would write a null.
fn put_if_given(take fields: json.Writer, name: Str, value: Int?) -> json.Writer {
  if value is some(given) { fields.put(name, given) } else { fields }
}

// Only a correction may name a round.
pub fn pipe_json(
  name: Str,
  length_mm: Int = 100_000,
  rate: Int = 250,
  round_id: Int? = none,
) -> Text {
  fields = json.object()
    .put("name", name)
    .put("upstream_manhole", "MH-1")
    .put("downstream_manhole", "MH-2")
    .put("length_mm", length_mm)
    .put("rate_cents_per_m", rate)
  put_if_given(fields, "round_id", round_id).finish()
}

// It's 100 m long, and pays 250 cents a metre.
pub fn add_pipe(name: Str) -> Int { admin().post("/pipes", pipe_json(name)).int_at("id") }

pub fn correct(pipe_id: Int, body: Str) -> Reply { admin().put("/pipes/{pipe_id}", body) }

pub fn set_score(code: Str, score: Int) {
  expect admin().put("/defect-types/{code}", json.object().put("score", score).finish()).status()
    == 204
}

pub fn set_tolerance(mm: Int) {
  expect admin().put("/tolerance", json.object().put("tolerance_mm", mm).finish()).status() == 204
}

// A crack scores 3, and roots score 5.
pub fn with_city(scene: fn()) {
  with_server(() => {
    set_score("crack", 3)
    set_score("roots", 5)
    scene()
  })
}

pub fn contractor(name: Str) -> TestClient { add_account(name, "contractor") }
pub fn reviewer(name: Str) -> TestClient { add_account(name, "reviewer") }

// Returns JSON, and not a Run, so that a test can send one that isn't valid.
pub fn run(start: Manhole, length_mm: Int, defects: [(Str, Int)] = []) -> Text {
  logged = defects.map(((defect_type, distance_mm)) => {
    json.object().put("defect_type", defect_type).put("distance_mm", distance_mm).finish()
  })

  json.object().put("start", start).put("length_mm", length_mm).raw_list("defects", logged).finish()
}

pub fn submit(client: TestClient, pipe_id: Int, runs: [Text], round_id: Int? = none) -> Reply {
  fields = json.object().put("pipe_id", pipe_id).raw_list("runs", runs)
  client.post("/surveys", put_if_given(fields, "round_id", round_id).finish())
}

pub fn resubmit(client: TestClient, id: Int, runs: [Text]) -> Reply {
  client.put("/surveys/{id}", json.object().raw_list("runs", runs).finish())
}

pub fn send_back(client: TestClient, id: Int, revision: Int = 1) -> Reply {
  body = json.object().put("revision", revision).put("reason", "The lens is fogged.").finish()
  client.post("/surveys/{id}/return", body)
}

pub fn accept(client: TestClient, id: Int, revision: Int = 1) -> Reply {
  client.post("/surveys/{id}/accept", json.object().put("revision", revision).finish())
}

// Submits a survey, has the admin accept it, and returns the reply with its payment.
pub fn get_accepted(client: TestClient, pipe_id: Int, runs: [Text]) -> Reply {
  accept(admin(), submit(client, pipe_id, runs).int_at("id"))
}

// A pipe's entry in a new round.
pub fn round_entry(pipe_id: Int, length_mm: Int? = none, rate: Int? = none) -> Text {
  fields = put_if_given(json.object().put("pipe_id", pipe_id), "length_mm", length_mm)
  put_if_given(fields, "rate_cents_per_m", rate).finish()
}

pub fn round_json(name: Str, entries: [Text]) -> Text {
  json.object().put("name", name).raw_list("pipes", entries).finish()
}

// Returns the new round's id.
pub fn open_round(name: Str, entries: [Text]) -> Int {
  admin().post("/rounds", round_json(name, entries)).int_at("id")
}

// Starts both requests, the first after `delay`, and returns their statuses.
pub fn race(
  delay: Duration,
  first: concurrent fn() -> Reply,
  second: concurrent fn() -> Reply,
) -> (Int, Int) {
  simulate(
    only: [],
    () => tasks.all(
      () => {
        scenarios.wait(delay)
        first().status()
      },
      () => second().status(),
    ),
  )
}
