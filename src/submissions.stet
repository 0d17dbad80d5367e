// A contractor submits a survey, and may resubmit or withdraw it until it's accepted.
import error
import json { Json }
import sql { Row }
import server/db { Db, Tx }
import server/http { Created }
import server/row
import server/verbs { Verbs }
import ./access { Contractor, User }
import ./axis { Run }
import ./left_overs
import ./pipes { Pipe }
import ./rounds
import ./runs
import ./surveys { Status, Survey }

pub fn add_routes(edit router: http.Router<User>) {
  router.with(http.Options { max_body: 2 << 20 }, large => {
    large.change("POST /surveys", submit)
    large.change("PUT /surveys/:id", resubmit)
  })

  router.change("DELETE /surveys/:id", withdraw)
}

type SentRuns = List<Run>
  where 1 <= it.size <= 10 and it.all(run => run.defects.size <= 1000),
    "must be 1 to 10 runs, each with at most 1000 defects"

data NewSurvey is Json { pipe_id: Int, round_id: Int? = none, runs: SentRuns }
data Receipt is Json, Row { id: Int, status: Status, revision: Int }

fn submit(contractor: Contractor, edit tx: Tx, new: NewSurvey) -> Created<Receipt> {
  claim before Db.write { pipe_to_survey(_, new.pipe_id, new.round_id) returned _ }

  check_quota(edit tx, contractor)
  pipe = pipe_to_survey(edit tx, new.pipe_id, new.round_id)
  receipt = row.required(tx.execute_one<Receipt>("""
    insert into {contractor.writable_surveys()} (pipe_id, round_id)
    values ({pipe.id}, {pipe.round_id}) returning *
    """))

  runs.save(edit tx, contractor, receipt.id, new.runs)
  Created(receipt)
}

fn pipe_to_survey(edit tx: Tx, pipe_id: Int, round_id: Int?) -> Pipe {
  claim if succeeds and round_id is some(named) { result.round_id == named }

  pipe = error.check_field(
    "pipe_id",
    tx.find<Pipe>(pipes.in_current_round(), pipe_id),
    "isn't one of the city's pipes",
  )

  rounds.check_is_current(pipe, round_id)
  pipe
}

// This bounds what a contractor can store without the city's agreement.
const max_unaccepted = 10_000

fn check_quota(edit tx: Tx, contractor: Contractor) {
  unaccepted = row.required(tx.one<Int>("""
    select count(*) from {contractor.writable_surveys()} where status in ('submitted', 'returned')
    """))

  if unaccepted >= max_unaccepted {
    fail error.conflict(
      "you already have {max_unaccepted} surveys that aren't accepted",
      code: "too_many_surveys",
    )
  }
}

// ## Changing a survey

// Another contractor's survey gets 404, as if it didn't exist.
fn find_unaccepted(edit tx: Tx, contractor: Contractor, id: Int) -> Survey {
  claim if succeeds { result.status is not :accepted }

  survey = error.found(tx.find<Survey>(contractor.writable_surveys(), id))
  if survey.status is :accepted {
    fail error.conflict("an accepted survey can't be changed", code: "already_accepted")
  }

  survey
}

data Revision is Json { runs: SentRuns }

// The new runs replace the old. The last reason for a return stays, for the next reviewer to read.
fn resubmit(contractor: Contractor, edit tx: Tx, id: Int, revision: Revision) -> Receipt {
  claim before Db.write {
    any find_unaccepted(_, _, wanted) returned found {
      wanted == id and left_overs.check_sees_no_more(_, _, found, revision.runs) returned _
    }
  }

  survey = find_unaccepted(edit tx, contractor, id)
  left_overs.check_sees_no_more(edit tx, contractor, survey, revision.runs)
  receipt = row.required(tx.execute_one<Receipt>("""
    update {contractor.writable_surveys()}
    set status = 'submitted', revision = revision + 1, submitted_at = now(),
      reviewer_id = null, reviewed_at = null
    where id = {survey.id} returning *
    """))

  tx.execute("delete from {contractor.writable_runs()} where survey_id = {survey.id}")
  runs.save(edit tx, contractor, survey.id, revision.runs)
  receipt
}

fn withdraw(contractor: Contractor, edit tx: Tx, id: Int) {
  claim before Db.write { find_unaccepted(_, _, id) returned _ }

  tx.delete(contractor.writable_surveys(), find_unaccepted(edit tx, contractor, id))
}
