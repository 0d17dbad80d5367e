// Compares the server with a model of pay, rounds, corrections, conditions and overlaps. The model
// ticks off each millimetre of two tiny pipes in each round, and shares no code with the server.
import json
import keys
import server/scenarios { Reply, TestClient }
import ./axis { Manhole }
import ./replies
import ./scenes { admin, contractor, run, server_keys, with_city }

with scenarios, Keys, keys.KeyChecks = server_keys()

// ## What's drawn

// The ids are those that `check_against_model` gets as it adds them. Account 1 is the admin.
table Crew | account_id: Int {
  ann      | 2
  bo       | 3
}

table Pipe | id: Int {
  elm      | 1
  oak      | 2
}

type Short = Int where 1 <= it <= 8
type Rate = Int where 0 <= it <= 3000
type Drive = (Manhole, Short)
data Drives { first: Drive, second: Drive?, third: Drive? }

fn Drives.list(self) -> List<Drive> { [some(@first), @second, @third].filter_map(drive => drive) }

fn Drives.seen(self, pipe_length: Int) -> Set<Int> {
  var seen = Set<Int>()
  for (start, length) in @list() {
    for step in 0..min(length, pipe_length) {
      seen.add(if start is :upstream { step } else { pipe_length - 1 - step })
    }
  }

  seen
}

// Each run logs a crack. The tolerance is longer than the pipes, so a round's cracks are all one.
fn Drives.as_runs(self) -> List<Text> {
  @list().map(((start, length)) => run(start, length, [("crack", 0)]))
}

// Picks a survey by counting back from the latest, which is 0.
type Recent = Int where 0 <= it <= 2

// The pipes that a new round lists.
type Listed = one(Pipe) | both

// The round that a correction names. The one before may be none of the pipe's, or no round at all.
type Named = unnamed | current | one_before | one_after

type Action =
  | submit(Crew, Pipe, Drives)
  | submit_and_accept(Crew, Pipe, Drives)
  | resubmit(Crew, Recent, Drives)
  | withdraw(Crew, Recent)
  | accept(Recent)
  | send_back(Recent)
  | correct(Pipe, Named, Short?, Rate?)  // With none, it sends the present value.
  | open_round(Listed, Short?, Rate?)

// ## What the model keeps

// One pipe in one round.
data Inspection {
  pipe: Pipe,
  round_id: Int = 1,
  length: Int = 6,
  rate: Int = 1700,
  paid: Set<Int> = Set(),
}

type Stage = waiting | returned | accepted | withdrawn

data Survey {
  id: Int,
  crew: Crew,
  pipe: Pipe,
  round_id: Int,
  drives: Drives,
  stage: Stage = :waiting,
  revision: Int = 1,
  paid_mm: Int = 0,
  cents: Int = 0,
}

data World {
  clients: Map<Crew, TestClient> = Map(),
  inspections: Map<(Pipe, Int), Inspection> = Map(),  // By pipe and round, oldest first.
  surveys: List<Survey> = [],
  newest_round_id: Int = 1,
}

fn World.save(edit self, inspection: Inspection) {
  @inspections[(inspection.pipe, inspection.round_id)] = inspection
}

fn World.current(self, pipe: Pipe) -> Inspection {
  @inspections.values().last_where(one => one.pipe == pipe)
    else panic("each pipe begins in round 1")
}

fn World.length_for(self, survey: Survey) -> Int {
  @inspections[(survey.pipe, survey.round_id)].length
}

fn World.accepted_in(self, inspection: Inspection) -> List<Survey> {
  @surveys.filter(one => {
    one.pipe == inspection.pipe and one.round_id == inspection.round_id and one.stage is :accepted
  })
}

fn World.index_of(self, recent: Recent) -> Size? { Size.of(@surveys.size - 1 - recent) }

// ## Acting
// Each action sends its request, checks the reply, and changes the model to match.

fn World.act(edit self, action: Action) {
  match action {
    :submit(crew, pipe, drives) => @submit(crew, pipe, drives)
    :submit_and_accept(crew, pipe, drives) => @submit_and_accept(crew, pipe, drives)
    :resubmit(crew, recent, drives) => @resubmit(crew, recent, drives)
    :withdraw(crew, recent) => @withdraw(crew, recent)
    :accept(recent) => @accept(recent)
    :send_back(recent) => @send_back(recent)
    :correct(pipe, named, length, rate) => @correct(pipe, named, length, rate)
    :open_round(listed, length, rate) => @open_round(listed, length, rate)
  }
}

// Checks the reply to a crew's change, and returns whether it should have worked.
fn Survey.may_change(self, crew: Crew, reply: Reply, if_open: Int) -> Bool {
  is_hidden = @crew != crew or @stage is :withdrawn
  expect reply.status() == if is_hidden { 404 } else if @stage is :accepted { 409 } else { if_open }
  reply.status() < 300
}

// Checks the reply to the city's decision, and returns whether it should have worked.
fn Survey.may_decide(self, reply: Reply, success: Int) -> Bool {
  expect reply.status() == match @stage {
    :waiting => success
    :returned | :accepted => 409
    :withdrawn => 404
  }

  reply.status() == success
}

fn World.submit(edit self, crew: Crew, pipe: Pipe, drives: Drives) {
  id = scenes.submit(@clients[crew], pipe.id, drives.as_runs()).int_at("id")
  @surveys.push(Survey { id, crew, pipe, round_id: @current(pipe).round_id, drives })
}

fn World.submit_and_accept(edit self, crew: Crew, pipe: Pipe, drives: Drives) {
  @submit(crew, pipe, drives)
  @accept(recent: 0)
}

fn World.resubmit(edit self, crew: Crew, recent: Recent, drives: Drives) {
  at = @index_of(recent) else return
  survey = @surveys[at]
  length = @length_for(survey)
  is_left_over = @current(survey.pipe).round_id != survey.round_id
  sees_more = not survey.drives.seen(length).has_all(drives.seen(length))

  reply = scenes.resubmit(@clients[crew], survey.id, drives.as_runs())
  if survey.may_change(crew, reply, if is_left_over and sees_more { 409 } else { 200 }) {
    @surveys[at] = Survey { ..survey, drives, stage: :waiting, revision: survey.revision + 1 }
  }
}

fn World.withdraw(edit self, crew: Crew, recent: Recent) {
  edit survey = @surveys[@index_of(recent) else return]
  if survey.may_change(crew, @clients[crew].delete("/surveys/{survey.id}"), 204) {
    survey.stage = :withdrawn
  }
}

fn World.accept(edit self, recent: Recent) {
  edit survey = @surveys[@index_of(recent) else return]
  if not survey.may_decide(scenes.accept(admin(), survey.id, survey.revision), 200) { return }

  edit inspection = @inspections[(survey.pipe, survey.round_id)]
  paid_before = inspection.paid.size
  inspection.paid.add_all(survey.drives.seen(inspection.length))

  survey.stage = :accepted
  survey.paid_mm = inspection.paid.size - paid_before
  survey.cents = survey.paid_mm * inspection.rate / 1000
}

fn World.send_back(edit self, recent: Recent) {
  edit survey = @surveys[@index_of(recent) else return]
  if survey.may_decide(scenes.send_back(admin(), survey.id, survey.revision), 204) {
    survey.stage = :returned
  }
}

fn World.correct(edit self, pipe: Pipe, named: Named, length: Short?, rate: Rate?) {
  present = @current(pipe)
  corrected = Inspection {
    ..present,
    length: length else present.length,
    rate: rate else present.rate,
  }

  round_id: Int? = match named {
    :unnamed => none
    :current => present.round_id
    :one_before => present.round_id - 1
    :one_after => present.round_id + 1
  }

  is_stale = named is :one_before | :one_after
    or (named is :unnamed and present.round_id > 1 and corrected != present)
  is_fixed = corrected.length != present.length and not @accepted_in(present).is_empty()

  sent = scenes.pipe_json(pipe.name, corrected.length, corrected.rate, round_id)
  reply = scenes.correct(pipe.id, sent)
  expect reply.status() == if is_stale or is_fixed { 409 } else { 200 }
  expect reply.contains("not_current_round") == is_stale
  if reply.status() == 200 { @save(corrected) }
}

fn World.open_round(edit self, listed: Listed, length: Short?, rate: Rate?) {
  pipes: List<Pipe> = match listed {
    :one(pipe) => [pipe]
    :both => [:elm, :oak]
  }

  @newest_round_id += 1
  entries = pipes.map(pipe => scenes.round_entry(pipe.id, length, rate))
  expect scenes.open_round("Round {@newest_round_id}", entries) == @newest_round_id
  for pipe in pipes {
    present = @current(pipe)
    @save(Inspection {
      pipe,
      round_id: @newest_round_id,
      length: length else present.length,
      rate: rate else present.rate,
    })
  }
}

// ## Comparing
// These read back what the server shows, once all the actions are done.

fn World.surveys_of(self, crew: Crew) -> List<Survey> {
  @surveys.filter(survey => survey.crew == crew and survey.stage is not :withdrawn)
}

fn World.check_earnings(self, crew: Crew) {
  own = @surveys_of(crew)
  @check_line_of_earnings(crew, "", own)
  for round_id in 1..=@newest_round_id {
    @check_line_of_earnings(
      crew,
      "?round_id={round_id}",
      own.filter(one => one.round_id == round_id),
    )
  }
}

fn World.check_line_of_earnings(self, crew: Crew, query: Str, counted: [Survey]) {
  earned = @clients[crew].get("/earnings{query}")
  expect earned.int_at("items.size") == 1
  expect earned.int_at("items.0.accepted_surveys") == counted.count(one => one.stage is :accepted)
  expect earned.int_at("items.0.accepted_mm") == counted.sum(one => one.paid_mm)
  expect earned.int_at("items.0.owed_cents") == counted.sum(one => one.cents)

  // The city's list has the same line, in the order that the crews were added.
  expect earned.json_at("items.0") == admin().get("/earnings{query}").json_at("items.{Int(crew)}")
}

fn World.check_surveys(self, crew: Crew) {
  own = @surveys_of(crew)
  listed = replies.items(@clients[crew].get("/surveys"))
  expect listed.map(one => one.int_at("id")) == own.map(one => one.id)

  for survey in own {
    longest = survey.drives.list().map(((_, length)) => Int(length)).max() else 0
    shown = @clients[crew].get("/surveys/{survey.id}")
    expect shown.int_at("round_id") == survey.round_id
    expect shown.int_at("overshoot_mm") == max(longest - @length_for(survey), 0)
  }
}

// Each entry's JSON. The city reads with a `reader` of none.
fn World.overlaps(self, survey: Survey, reader: Crew?) -> List<Text> {
  length = @length_for(survey)
  @surveys.filter_map(other => {
    if other.id == survey.id or other.stage is :withdrawn { return none }
    if other.pipe != survey.pipe or other.round_id != survey.round_id { return none }
    if reader is some(crew) and other.crew != crew { return none }

    in_both = survey.drives.seen(length).intersection(other.drives.seen(length))
    if in_both.is_empty() { return none }

    json.object()
      .put("survey_id", other.id)
      .put("contractor_id", other.crew.account_id)
      .put("status", if other.stage is :waiting { "submitted" } else { other.stage.name })
      .put("shared_mm", in_both.size)
      .finish()
  })
}

fn World.check_overlaps(self, crew: Crew) {
  for survey in @surveys_of(crew) {
    path = "/surveys/{survey.id}"
    (for_city, for_crew) = (admin().get(path), @clients[crew].get(path))
    if survey.stage is :accepted {
      expect not for_city.contains("overlaps") and for_crew.body == for_city.body
    } else {
      expect for_city.json_at("overlaps") == "[{@overlaps(survey, none).join(",")}]"
      expect for_crew.json_at("overlaps") == "[{@overlaps(survey, crew).join(",")}]"
    }
  }
}

fn World.check_conditions(self, pipe: Pipe) {
  var newest_accepted: Int? = none
  for inspection in @inspections.values().filter(one => one.pipe == pipe) {
    accepted = @accepted_in(inspection)
    condition = admin().get("/pipes/{pipe.id}/condition?round_id={inspection.round_id}")
    expect condition.int_at("seen_mm") == inspection.paid.size
    expect condition.int_at("defects.size") == min(accepted.size, 1)
    if not accepted.is_empty() {
      expect condition.int_at("defects.0.times_seen") == accepted.sum(one => one.drives.list().size)
      newest_accepted = inspection.round_id
    }
  }

  current = @current(pipe).round_id
  expect admin().get("/pipes/{pipe.id}").int_at("round_id") == current
  expect admin().get("/pipes/{pipe.id}/condition").int_at("round_id")
    == (newest_accepted else current)
}

fn World.check_progress(self, round_id: Int) {
  lines = @inspections.values().filter(one => one.round_id == round_id).map(inspection => {
    json.object()
      .put("pipe_id", inspection.pipe.id)
      .put("name", inspection.pipe.name)
      .put("length_mm", inspection.length)
      .put("rate_cents_per_m", inspection.rate)
      .put("paid_mm", inspection.paid.size)
      .put("amount_cents", @accepted_in(inspection).sum(one => one.cents))
      .finish()
  })

  expect admin().get("/rounds/{round_id}/pipes").json_at("items") == "[{lines.join(",")}]"
}

// ## The tests

fn check_against_model(actions: [Action]) {
  with_city(() => {
    var world = World {}
    for crew in Crew.all { world.clients[crew] = contractor(crew.name) }
    for pipe in Pipe.all {
      first = Inspection { pipe }
      added = admin().post("/pipes", scenes.pipe_json(pipe.name, first.length, first.rate))
      expect added.status() == 201
      world.save(first)
    }

    for action in actions { world.act(action) }

    for crew in Crew.all {
      world.check_earnings(crew)
      world.check_surveys(crew)
      world.check_overlaps(crew)
    }

    for pipe in Pipe.all { world.check_conditions(pipe) }
    for round_id in 1..=world.newest_round_id { world.check_progress(round_id) }
  })
}

type Actions = List<Action> where it.size <= 12

test "after any series of steps, each contractor is owed for what they saw first in a round" (
  actions: Actions,
) {
  set_time_limit(120s)
  check_against_model(actions)
}

type FewDrives = List<Drives> where it.size <= 4

// A series that's drawn freely seldom resubmits a survey after its pipe has moved on.
test "a survey that's left over never comes to see more, whatever is sent for it" (
  first: Drives,
  listed: Listed,
  length: Short?,
  is_returned: Bool,
  revisions: FewDrives,
) {
  set_time_limit(120s)
  var actions: List<Action> = [:submit(:ann, :elm, first), :open_round(listed, length, none)]
  if is_returned { actions.push(:send_back(0)) }
  for drives in revisions { actions.push(:resubmit(:ann, 0, drives)) }
  check_against_model(actions + [:accept(0)])
}

type Corrections = List<(Pipe, Named, Short?, Rate?)> where it.size <= 6

test "a correction changes no round that it didn't name, except round 1" (
  listed: Listed,
  corrections: Corrections,
) {
  set_time_limit(120s)
  var actions: List<Action> = [:open_round(listed, 5, 900)]
  for (pipe, named, length, rate) in corrections {
    actions.push(:correct(pipe, named, length, rate))
  }

  check_against_model(actions)
}
