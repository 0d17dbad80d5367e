// Compares the server with a model of pay, rounds, corrections, conditions and overlaps. The model
// ticks off each millimetre of two tiny pipes in each round, and shares no code with the server.
import json
import keys
import server/scenarios { Reply, TestClient }
import ./axis { Manhole }
import ./scenes { admin, contractor, run, server_keys, submit, with_city }

with scenarios, Keys, keys.KeyChecks = server_keys()

type Which = Int where 0 <= it <= 1  // A contractor or a pipe.
type Short = Int where 1 <= it <= 8
type Rate = Int where 0 <= it <= 3000
type Drive = (Manhole, Short)
data Drives { first: Drive, second: Drive?, third: Drive? }

fn Drives.list(self) -> List<Drive> { [some(@first), @second, @third].filter_map(drive => drive) }

fn Drives.seen(self, pipe_length: Int) -> Set<Int> {
  var seen = Set<Int>()
  for (start, length) in @list() {
    for step in 0..min(length, pipe_length) {
      seen.add(if start is :upstream { step } else { pipe_length - 1 - step })
    }
  }

  seen
}

// It counts back from the latest survey.
type Recent = Int where 0 <= it <= 2

type Listed = one(Which) | both

// The round that a correction names. The one before may be none of the pipe's, or no round at all.
type Named = unnamed | current | one_before | one_after

type Action =
  | submit(Which, Which, Drives)
  | submit_and_accept(Which, Which, Drives)
  | resubmit(Which, Recent, Drives)
  | withdraw(Which, Recent)
  | accept(Recent)
  | send_back(Recent)
  | correct_pipe(Which, Named, Short?, Rate?)  // With none, it sends the present value.
  | open_round(Listed, Short?, Rate?)

type Actions = List<Action> where it.size <= 12
type Stage = waiting | returned | accepted | withdrawn

// One pipe in one round.
data ModelPipe {
  id: Int,
  round: Int = 1,
  length: Int = 6,
  rate: Int = 1700,
  paid: Set<Int> = Set(),
}

data ModelSurvey {
  id: Int,
  crew: Int,
  pipe: Int,  // Its position in the world's `pipes`.
  drives: Drives,
  stage: Stage = :waiting,
  revision: Int = 1,
  paid_mm: Int = 0,
  cents: Int = 0,
}

data World {
  crews: List<TestClient>,
  pipes: List<ModelPipe>,
  surveys: List<ModelSurvey> = [],
  rounds: Int = 1,
}

// Each run logs a crack. The tolerance is longer than the pipes, so a round's cracks are all one.
fn as_runs(drives: Drives) -> List<Text> {
  drives.list().map(((start, length)) => run(start, length, [("crack", 0)]))
}

fn World.find(self, recent: Recent) -> Size? { Size.of(@surveys.size - 1 - recent) }

fn World.current(self, pipe: Which) -> Int {
  @pipes.find_last_where(one => one.id == pipe + 1) else panic("each pipe begins in round 1")
}

fn World.submit(edit self, crew: Which, pipe: Which, drives: Drives) {
  id = submit(@crews[crew], pipe + 1, as_runs(drives)).int_at("id")
  @surveys.push(ModelSurvey { id, crew, pipe: @current(pipe), drives })
}

// Each of these checks the reply, and returns whether the request should have worked.
fn ModelSurvey.may_change(self, crew: Int, reply: Reply, if_open: Int) -> Bool {
  is_hidden = @crew != crew or @stage is :withdrawn
  expect reply.status() == if is_hidden { 404 } else if @stage is :accepted { 409 } else { if_open }
  reply.status() < 300
}

fn ModelSurvey.may_decide(self, reply: Reply, success: Int) -> Bool {
  expect reply.status() == match @stage {
    :waiting => success
    :returned | :accepted => 409
    :withdrawn => 404
  }

  reply.status() == success
}

fn World.accept(edit self, recent: Recent) {
  edit survey = @surveys[@find(recent) else return]
  if not survey.may_decide(scenes.accept(admin(), survey.id, survey.revision), 200) { return }

  edit pipe = @pipes[survey.pipe]
  paid_before = pipe.paid.size
  pipe.paid.add_all(survey.drives.seen(pipe.length))

  survey.stage = :accepted
  survey.paid_mm = pipe.paid.size - paid_before
  survey.cents = survey.paid_mm * pipe.rate / 1000
}

fn World.open_round(edit self, listed: Listed, length: Short?, rate: Rate?) {
  pipes: List<Which> = match listed {
    :one(pipe) => [pipe]
    :both => [0, 1]
  }

  @rounds += 1
  entries = pipes.map(pipe => scenes.entry(pipe + 1, length, rate))
  expect scenes.open_round("Round {@rounds}", entries) == @rounds
  for pipe in pipes {
    present = @pipes[@current(pipe)]
    @pipes.push(ModelPipe {
      id: present.id,
      round: @rounds,
      length: length else present.length,
      rate: rate else present.rate,
    })
  }
}

fn World.correct(edit self, which: Which, named: Named, length: Short?, rate: Rate?) {
  at = @current(which)
  pipe = @pipes[at]
  corrected = ModelPipe { ..pipe, length: length else pipe.length, rate: rate else pipe.rate }
  round_id: Int? = match named {
    :unnamed => none
    :current => pipe.round
    :one_before => pipe.round - 1
    :one_after => pipe.round + 1
  }

  is_stale = named is :one_before | :one_after
    or (named is :unnamed and pipe.round > 1 and corrected != pipe)
  is_fixed = corrected.length != pipe.length
    and @surveys.any(survey => survey.pipe == at and survey.stage is :accepted)

  sent = scenes.pipe_json("Pipe {pipe.id}", corrected.length, corrected.rate)
  reply = scenes.correct_in(round_id, pipe.id, sent)
  expect reply.status() == if is_stale or is_fixed { 409 } else { 200 }
  expect reply.contains("not_current_round") == is_stale
  if reply.status() == 200 { @pipes[at] = corrected }
}

fn World.act(edit self, action: Action) {
  match action {
    :submit(crew, pipe, drives) => @submit(crew, pipe, drives)
    :submit_and_accept(crew, pipe, drives) => {
      @submit(crew, pipe, drives)
      @accept(0)
    }
    :resubmit(crew, recent, drives) => {
      edit survey = @surveys[@find(recent) else return]
      ModelPipe { id, length, .. } = @pipes[survey.pipe]
      is_left_over = @pipes[survey.pipe + 1..].any(later => later.id == id)
      sees_more = not survey.drives.seen(length).has_all(drives.seen(length))
      reply = scenes.resubmit(@crews[crew], survey.id, as_runs(drives))
      if survey.may_change(crew, reply, if is_left_over and sees_more { 409 } else { 200 }) {
        survey = ModelSurvey { ..survey, drives, stage: :waiting, revision: survey.revision + 1 }
      }
    }
    :withdraw(crew, recent) => {
      edit survey = @surveys[@find(recent) else return]
      if survey.may_change(crew, @crews[crew].delete("/surveys/{survey.id}"), 204) {
        survey.stage = :withdrawn
      }
    }
    :accept(recent) => @accept(recent)
    :send_back(recent) => {
      edit survey = @surveys[@find(recent) else return]
      if survey.may_decide(scenes.send_back(admin(), survey.id, survey.revision), 204) {
        survey.stage = :returned
      }
    }
    :correct_pipe(pipe, named, length, rate) => @correct(pipe, named, length, rate)
    :open_round(listed, length, rate) => @open_round(listed, length, rate)
  }
}

fn check_earnings(client: TestClient, crew: Int, query: Str, own: [ModelSurvey]) {
  earned = client.get("/earnings{query}")
  expect earned.int_at("items.size") == 1
  expect earned.json_at("items.0") == admin().get("/earnings{query}").json_at("items.{crew}")
  expect earned.int_at("items.0.accepted_surveys") == own.count(one => one.stage is :accepted)
  expect earned.int_at("items.0.accepted_mm") == own.sum(one => one.paid_mm)
  expect earned.int_at("items.0.owed_cents") == own.sum(one => one.cents)
}

fn World.check_crews(self) {
  for crew, client in @crews {
    own = @surveys.filter(survey => survey.crew == crew and survey.stage is not :withdrawn)
    check_earnings(client, crew, "", own)
    for round in 1..=@rounds {
      check_earnings(
        client,
        crew,
        "?round_id={round}",
        own.filter(one => @pipes[one.pipe].round == round),
      )
    }

    listed = client.get("/surveys")
    expect List.filled_by(listed.int_at("items.size"), at => listed.int_at("items.{at}.id"))
      == own.map(one => one.id)

    for survey in own {
      longest = survey.drives.list().map(((_, length)) => Int(length)).max() else 0
      shown = client.get("/surveys/{survey.id}")
      expect shown.int_at("round_id") == @pipes[survey.pipe].round
      expect shown.int_at("overshoot_mm") == max(longest - @pipes[survey.pipe].length, 0)
    }
  }
}

fn World.check_pipes(self) {
  var lines = Map<Int, List<Text>>(), newest_paid = Map<Int, Int>()
  for at, pipe in @pipes {
    accepted = @surveys.filter(survey => survey.pipe == at and survey.stage is :accepted)
    condition = admin().get("/pipes/{pipe.id}/condition?round_id={pipe.round}")
    expect condition.int_at("seen_mm") == pipe.paid.size
    expect condition.int_at("defects.size") == min(accepted.size, 1)
    if not accepted.is_empty() {
      expect condition.int_at("defects.0.times_seen") == accepted.sum(one => one.drives.list().size)
      newest_paid[pipe.id] = pipe.round
    }

    lines.get_or_insert(pipe.round, []).push(
      json.object()
        .put("pipe_id", pipe.id)
        .put("name", "Pipe {pipe.id}")
        .put("length_mm", pipe.length)
        .put("rate_cents_per_m", pipe.rate)
        .put("paid_mm", pipe.paid.size)
        .put("amount_cents", accepted.sum(one => one.cents))
        .finish()
    )
  }

  for round, items in lines {
    expect admin().get("/rounds/{round}/pipes").json_at("items") == "[{items.join(",")}]"
  }

  for which in 0..=1 {
    pipe = @pipes[@current(which)]
    expect admin().get("/pipes/{pipe.id}").int_at("round_id") == pipe.round
    expect admin().get("/pipes/{pipe.id}/condition").int_at("round_id")
      == (newest_paid.get(pipe.id) else pipe.round)
  }
}

// Each entry's JSON. The city reads with a `crew` of none.
fn World.overlaps(self, survey: ModelSurvey, crew: Int?) -> List<Text> {
  length = @pipes[survey.pipe].length
  @surveys.filter_map(other => {
    if other.id == survey.id or other.pipe != survey.pipe or other.stage is :withdrawn {
      return none
    }

    if crew is some(reader) and other.crew != reader { return none }

    in_both = survey.drives.seen(length).intersection(other.drives.seen(length))
    if in_both.is_empty() { return none }

    json.object()
      .put("survey_id", other.id)
      .put("contractor_id", other.crew + 2)
      .put("status", if other.stage is :waiting { "submitted" } else { other.stage.name })
      .put("shared_mm", in_both.size)
      .finish()
  })
}

fn World.check_overlaps(self) {
  for survey in @surveys.filter(survey => survey.stage is not :withdrawn) {
    path = "/surveys/{survey.id}"
    (for_city, for_crew) = (admin().get(path), @crews[survey.crew].get(path))
    if survey.stage is :accepted {
      expect not for_city.contains("overlaps") and for_crew.body == for_city.body
    } else {
      expect for_city.json_at("overlaps") == "[{@overlaps(survey, none).join(",")}]"
      expect for_crew.json_at("overlaps") == "[{@overlaps(survey, survey.crew).join(",")}]"
    }
  }
}

fn check_against_model(actions: [Action]) {
  with_city(() => {
    var world = World {
      crews: [contractor("ann"), contractor("bo")],
      pipes: [ModelPipe { id: 1 }, ModelPipe { id: 2 }],
    }

    for pipe in world.pipes {
      expect admin()
          .post("/pipes", scenes.pipe_json("Pipe {pipe.id}", pipe.length, pipe.rate))
          .status()
        == 201
    }

    for action in actions { world.act(action) }
    world.check_crews()
    world.check_pipes()
    world.check_overlaps()
  })
}

test "after any series of steps, each contractor is owed for what they saw first in a round" (
  actions: Actions,
) {
  set_time_limit(120s)
  check_against_model(actions)
}

type FewDrives = List<Drives> where it.size <= 4

// A series that's drawn freely seldom resubmits a survey after its pipe has moved on.
test "a survey that's left over never comes to see more, whatever is sent for it" (
  first: Drives,
  listed: Listed,
  length: Short?,
  is_returned: Bool,
  revisions: FewDrives,
) {
  set_time_limit(120s)
  var actions: List<Action> = [:submit(0, 0, first), :open_round(listed, length, none)]
  if is_returned { actions.push(:send_back(0)) }
  for drives in revisions { actions.push(:resubmit(0, 0, drives)) }
  check_against_model(actions + [:accept(0)])
}

type Corrections = List<(Which, Named, Short?, Rate?)> where it.size <= 6

test "a correction changes no round that it didn't name, except round 1" (
  listed: Listed,
  corrections: Corrections,
) {
  set_time_limit(120s)
  var actions: List<Action> = [:open_round(listed, 5, 900)]
  for (pipe, named, length, rate) in corrections {
    actions.push(:correct_pipe(pipe, named, length, rate))
  }

  check_against_model(actions)
}
