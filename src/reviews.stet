// The city's decision on a survey.
import error
import json { Json }
import server/db { Db, Tx }
import server/http
import server/verbs { Verbs }
import ./access { Reviewer, User }
import ./defects
import ./payments { Payment }
import ./runs
import ./scoring
import ./surveys { Survey }

pub fn add_routes(edit router: http.Router<User>) {
  router.change("POST /surveys/:id/accept", accept_survey)
  router.change("POST /surveys/:id/return", return_survey)
}

// A decision names the revision that the reviewer read, since the contractor may have sent another
// in the meantime.
fn awaiting_review(edit tx: Tx, reviewer: Reviewer, id: Int, revision: Int) -> Survey {
  claim if succeeds { result.status is :submitted and result.revision == revision }

  survey = error.found(tx.find<Survey>(reviewer.writable_surveys(), id))
  if survey.status is not :submitted {
    fail error.conflict("the survey is already {survey.status}", code: "already_{survey.status}")
  }

  if survey.revision != revision {
    fail error.conflict("the survey is now at revision {survey.revision}", code: "stale_revision")
  }

  survey
}

type Reason = Text
  where not it.is_blank() and it.char_count() <= 2000, "must have 1 to 2000 characters"

data Return is Json { revision: Int, reason: Reason }

fn return_survey(reviewer: Reviewer, edit tx: Tx, id: Int, decision: Return) {
  claim before Db.write { awaiting_review(_, _, id, decision.revision) returned _ }

  survey = awaiting_review(edit tx, reviewer, id, decision.revision)
  tx.must_change("""
    update {reviewer.writable_surveys()}
    set status = 'returned', return_reason = {decision.reason},
      reviewer_id = {reviewer.account_id()}, reviewed_at = now()
    where id = {survey.id}
    """)
}

data Acceptance is Json { revision: Int }

fn accept_survey(reviewer: Reviewer, edit tx: Tx, id: Int, decision: Acceptance) -> Payment {
  claim before Db.write { awaiting_review(_, _, id, decision.revision) returned _ }

  survey = awaiting_review(edit tx, reviewer, id, decision.revision)
  logged = runs.load(edit tx, access.city_readable_parents(reviewer.staff, "id = {survey.id}"))
  payment = payments.record(edit tx, reviewer, survey, logged)

  merged = defects.merge(survey.pipe_length(edit tx), logged, scoring.load(edit tx))
  scoring.record_accepted(edit tx, reviewer, survey.id, merged)

  // This comes last, since the database takes no more scored defects after it.
  tx.must_change("""
    update {reviewer.writable_surveys()}
    set status = 'accepted', return_reason = null,
      reviewer_id = {reviewer.account_id()}, reviewed_at = now()
    where id = {survey.id}
    """)

  payment
}
