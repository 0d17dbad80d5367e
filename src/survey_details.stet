// Shows one survey in full: its runs, what they found together, and what became of it.
import error
import format
import json { Json }
import server/db { Tx }
import server/http { MaybeStaff }
import server/verbs { Verbs }
import ./access { User }
import ./axis { Millimetres, Run }
import ./defects { Defect }
import ./overlaps { Overlap }
import ./payments { Payment }
import ./runs
import ./scoring
import ./surveys { Survey }

pub fn add_routes(edit router: http.Router<User>) { router.query("GET /surveys/:id", show_survey) }

data Details is Json {
  survey: format.Flat<Survey>,
  runs: List<Run>,
  seen_mm: Millimetres,
  overshoot_mm: Millimetres,
  defects: List<Defect>,
  score: Int,
  payment: Payment?,
  overlaps: List<Overlap>?,
}

// An accepted survey shows what was recorded then. Any other is scored by today's settings.
data Outcome { defects: List<Defect>, payment: Payment? = none, overlaps: List<Overlap>? = none }

// Another contractor's survey gets 404, as if it didn't exist.
fn show_survey(user: MaybeStaff<User>, edit tx: Tx, id: Int) -> Details {
  claim if succeeds { access.may_see(user, result.survey.value.contractor_id) }
  claim if succeeds and result.overlaps is some(listed) {
    every other in listed { access.may_see(user, other.contractor_id) }
  }

  claim if succeeds {
    (result.overlaps is none) == (result.survey.value.status is :accepted)
  }

  survey = error.found(tx.find<Survey>(access.readable_surveys(user), id))
  access.check_visible(user, survey.contractor_id)

  pipe_length = survey.pipe_length(edit tx)
  parent = access.readable_parents(user, "id = {id}")
  logged = runs.load(edit tx, parent)
  outcome = match survey.status {
    :accepted => Outcome {
      defects: scoring.load_accepted(edit tx, parent),
      payment: payments.load(edit tx, parent),
    }
    :submitted | :returned => Outcome {
      defects: defects.merge(pipe_length, logged, scoring.load(edit tx)),
      overlaps: overlaps.list(edit tx, user, survey, pipe_length, logged),
    }
  }

  Details {
    survey: format.Flat(survey),
    seen_mm: pipe_length - axis.unseen(pipe_length, logged).length(),
    overshoot_mm: axis.overshoot(pipe_length, logged),
    score: defects.total_score(outcome.defects),
    runs: logged,
    defects: outcome.defects,
    payment: outcome.payment,
    overlaps: outcome.overlaps,
  }
}
