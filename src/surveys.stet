// Contractors submit surveys. They read their own, and the city reads everyone's.
import error
import format
import json { Json }
import sql { Row }
import server/db { Db, Page, Tx }
import server/http { Created, MaybeStaff }
import server/owned
import server/row
import server/verbs { Verbs }
import ./access { Contractor, User }
import ./axis { Length, Millimetres, Run }
import ./defects { Defect }
import ./filters
import ./overlaps { Overlap }
import ./payments { Payment }
import ./pipes { Pipe }
import ./rounds
import ./runs
import ./scoring

pub fn add_routes(edit router: http.Router<User>) {
  router.read("GET /surveys", list_surveys)
  router.query("GET /surveys/:id", show_survey)
  router.with(http.Options { max_body: 2 << 20 }, large => {
    large.change("POST /surveys", submit)
    large.change("PUT /surveys/:id", resubmit)
  })

  router.change("DELETE /surveys/:id", withdraw)
}

pub type Status = submitted | returned | accepted
pub Status is Json
pub Status is Row

pub data Survey is Json, Row {
  id: Int,
  contractor_id: Int,
  pipe_id: Int,
  round_id: Int,
  status: Status,
  revision: Int,
  submitted_at: Moment,
  reviewer_id: Int?,
  reviewed_at: Moment?,
  return_reason: Text?,
}

// Its own round's length, which a later round doesn't change.
pub fn Survey.pipe_length(self, edit tx: Tx) -> Length {
  row.required(pipes.length_in_round(edit tx, @pipe_id, @round_id))
}

// ## Reading

data Filter is http.Query {
  status: Status? = none,
  pipe_id: Int? = none,
  round_id: Int? = none,
  contractor_id: Int? = none,
}

fn list_surveys(
  user: MaybeStaff<User>,
  request: http.Request,
  filter: Filter,
  paging: owned.Wanted<100>,
) -> Page<Survey> {
  claim if succeeds {
    every survey in result.items { access.may_see(user, survey.contractor_id) }
  }

  filters.check<Filter>(request, has_pages: true)
  var rows = access.readable_surveys(user)
  if filter.status is some(status) { rows = rows.where("status = {status}") }
  if filter.pipe_id is some(id) { rows = rows.where("pipe_id = {id}") }
  if filter.round_id is some(id) { rows = rows.where("round_id = {id}") }
  if filter.contractor_id is some(id) { rows = rows.where("contractor_id = {id}") }

  page = db.page<Survey>(rows, "id", paging.page())
  for survey in page.items { access.check_visible(user, survey.contractor_id) }
  page
}

data Report is Json {
  survey: format.Flat<Survey>,
  runs: List<Run>,
  seen_mm: Millimetres,
  overshoot_mm: Millimetres,
  defects: List<Defect>,
  score: Int,
  payment: Payment?,
  overlaps: List<Overlap>?,
}

// Another contractor's survey gets 404, as if it didn't exist.
fn show_survey(user: MaybeStaff<User>, edit tx: Tx, id: Int) -> Report {
  claim if succeeds { access.may_see(user, result.survey.value.contractor_id) }
  claim if succeeds and result.overlaps is some(listed) {
    every other in listed { access.may_see(user, other.contractor_id) }
  }

  claim if succeeds {
    (result.overlaps is none) == (result.survey.value.status is :accepted)
  }

  survey = error.found(tx.find<Survey>(access.readable_surveys(user), id))
  access.check_visible(user, survey.contractor_id)

  pipe_length = survey.pipe_length(edit tx)
  parent = access.readable_parents(user, "id = {id}")
  logged = runs.load(edit tx, parent)
  merged = match survey.status {
    :accepted => scoring.load_accepted(edit tx, parent)
    :submitted | :returned => defects.merge(pipe_length, logged, scoring.load(edit tx))
  }

  overlapping: List<Overlap>? = match survey.status {
    :accepted => none
    :submitted | :returned => overlaps.list(edit tx, user, survey, pipe_length, logged)
  }

  Report {
    survey: format.Flat(survey),
    seen_mm: pipe_length - axis.unseen(pipe_length, logged).length(),
    overshoot_mm: axis.overshoot(pipe_length, logged),
    score: defects.total_score(merged),
    runs: logged,
    defects: merged,
    payment: payments.load(edit tx, parent),
    overlaps: overlapping,
  }
}

// ## Submitting

type Runs = List<Run>
  where 1 <= it.size <= 10 and it.all(run => run.defects.size <= 1000),
    "must be 1 to 10 runs, each with at most 1000 defects"

data NewSurvey is Json { pipe_id: Int, round_id: Int? = none, runs: Runs }
data Receipt is Json, Row { id: Int, status: Status, revision: Int }

fn submit(contractor: Contractor, edit tx: Tx, new: NewSurvey) -> Created<Receipt> {
  claim before Db.write { pipe_to_survey(_, new.pipe_id, new.round_id) returned _ }

  check_quota(edit tx, contractor)
  pipe = pipe_to_survey(edit tx, new.pipe_id, new.round_id)
  receipt = row.required(tx.execute_one<Receipt>("""
    insert into {contractor.writable_surveys()} (pipe_id, round_id)
    values ({pipe.id}, {pipe.round_id}) returning *
    """))

  runs.save(edit tx, contractor, receipt.id, new.runs)
  Created(receipt)
}

fn pipe_to_survey(edit tx: Tx, pipe_id: Int, round_id: Int?) -> Pipe {
  claim if succeeds and round_id is some(named) { result.round_id == named }

  pipe = error.check_field(
    "pipe_id",
    tx.find<Pipe>(pipes.in_current_round(), pipe_id),
    "isn't one of the city's pipes",
  )

  rounds.check_is_current(pipe, round_id)
  pipe
}

// This bounds what a contractor can store without the city's agreement.
const max_unaccepted = 10_000

fn check_quota(edit tx: Tx, contractor: Contractor) {
  unaccepted = row.required(
    tx.one<Int>(
      "select count(*) from {contractor.writable_surveys()} where status in ('submitted', 'returned')"
    )
  )

  if unaccepted >= max_unaccepted {
    fail error.conflict(
      "you already have {max_unaccepted} surveys that aren't accepted",
      code: "too_many_surveys",
    )
  }
}

fn changeable(edit tx: Tx, contractor: Contractor, id: Int) -> Survey {
  claim if succeeds { result.status is not :accepted }

  survey = error.found(tx.find<Survey>(contractor.writable_surveys(), id))
  if survey.status is :accepted {
    fail error.conflict("an accepted survey can't be changed", code: "already_accepted")
  }

  survey
}

// Once its pipe is in a later round, a survey may not come to see more. Otherwise one drive could
// be paid for in both rounds.
fn revisable(edit tx: Tx, contractor: Contractor, id: Int, new: [Run]) -> Survey {
  claim if succeeds { result.status is not :accepted }

  survey = changeable(edit tx, contractor, id)
  pipe = row.required(tx.find<Pipe>(pipes.in_current_round(), survey.pipe_id))
  if pipe.round_id == survey.round_id { return survey }

  present = runs.load(edit tx, contractor.readable_parent(id))
  if axis.sees_more(survey.pipe_length(edit tx), new, present) {
    fail error.conflict(
      "the pipe is now in round {pipe.round_id}, so this survey can't see more of it than it does",
      code: "round_closed",
    )
  }

  survey
}

data Revision is Json { runs: Runs }

// The new runs replace the old. The last reason for a return stays, for the next reviewer to read.
fn resubmit(contractor: Contractor, edit tx: Tx, id: Int, revision: Revision) -> Receipt {
  claim before Db.write { revisable(_, _, id, revision.runs) returned _ }

  survey = revisable(edit tx, contractor, id, revision.runs)
  receipt = row.required(tx.execute_one<Receipt>("""
    update {contractor.writable_surveys()}
    set status = 'submitted', revision = revision + 1, submitted_at = now(),
      reviewer_id = null, reviewed_at = null
    where id = {survey.id} returning *
    """))

  tx.execute("delete from {contractor.writable_runs()} where survey_id = {survey.id}")
  runs.save(edit tx, contractor, survey.id, revision.runs)
  receipt
}

fn withdraw(contractor: Contractor, edit tx: Tx, id: Int) {
  claim before Db.write { changeable(_, _, id) returned _ }

  tx.delete(contractor.writable_surveys(), changeable(edit tx, contractor, id))
}
