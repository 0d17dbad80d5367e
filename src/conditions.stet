// A pipe's condition: the defects that one round's accepted surveys found together. It's for the
// city alone, as it draws on every contractor's work.
import error
import json { Json }
import tasks
import server/db { Tx }
import server/http { Staff }
import server/verbs { Verbs }
import ./access { User }
import ./axis { Length, Millimetres, Run, Stretch }
import ./defects { Defect, Scoring }
import ./filters
import ./pipes
import ./runs
import ./scoring

pub fn add_routes(edit router: http.Router<User>) {
  router.with(route_limits, slow => slow.read("GET /pipes/:id/condition", show_condition))
}

data Filter is http.Query { round_id: Int? = none }

fn show_condition(
  staff: Staff<User>,
  request: http.Request,
  id: Int,
  filter: Filter,
) -> http.Response {
  filters.check<Filter>(request, has_pages: false)
  within_time_limit(() => {
    inspection = db.snapshot(tx => load(edit tx, staff, id, filter.round_id))

    // Neither the merge nor writing out its defects may hold up other requests.
    http.json(200, request.compute(() => json.encode(inspection.condition())))
  })
}

// ## Loading

// All that a condition is made from: the runs of one pipe's accepted surveys in one round.
data Inspection { round_id: Int, pipe_length: Length, runs: List<Run>, scoring: Scoring }

// A pipe that was never in the round gets 404.
fn load(edit tx: Tx, staff: Staff<User>, pipe_id: Int, named_round: Int?) -> Inspection {
  round_id = named_round else default_round(edit tx, staff, pipe_id)
  pipe_length = error.found(pipes.length_in_round(edit tx, pipe_id, round_id))
  accepted = access.city_readable_parents(
    staff,
    "pipe_id = {pipe_id} and round_id = {round_id} and status = 'accepted'",
  )
  Inspection {
    round_id,
    pipe_length,
    runs: runs.load(edit tx, accepted),
    scoring: scoring.load(edit tx),
  }
}

// The newest round in which the pipe has an accepted survey, or else its current one.
fn default_round(edit tx: Tx, staff: Staff<User>, pipe_id: Int) -> Int {
  error.found(tx.one<Int>("""
    select coalesce(
      (select max(survey.round_id) from {access.city_readable_surveys(staff)}
        where survey.pipe_id = {pipe_id} and survey.status = 'accepted'),
      listed.round_id)
    from {pipes.in_current_round()} listed where listed.id = {pipe_id}
    """))
}

// ## Merging

data Condition is Json {
  round_id: Int,
  seen_mm: Millimetres,
  unseen: Stretch?,
  defects: List<Defect>,
  score: Int,
}

// This merges the runs afresh, since adding up the surveys' scores would count a defect once for
// each survey that saw it.
fn Inspection.condition(self) -> Condition {
  unseen = axis.unseen(@pipe_length, @runs)
  merged = defects.merge(@pipe_length, @runs, @scoring)
  Condition {
    round_id: @round_id,
    seen_mm: @pipe_length - unseen.length(),
    unseen: if unseen.length() > 0 { unseen } else { none },
    score: defects.total_score(merged),
    defects: merged,
  }
}

// ## Limits
// Nothing limits how many surveys a pipe has, so a condition can be too large to answer. The
// library replies 507 if it takes too much memory, and `within_time_limit` does if it takes too
// long.

const time_limit = 2m

// The library would reply 504 at the route's own deadline, so that comes this much after ours.
const time_to_refuse = 10s

// A route needs a time limit of its own to lift the cap on a request's total CPU time, past which
// it gets 500. `cpu` then only limits how long it holds up other requests at a time.
const route_limits = http.Options { time_limit: time_limit + time_to_refuse, cpu: 2s }

fn within_time_limit(answer: fn() -> http.Response fails error.Error) -> http.Response {
  tasks.limit_waits(time_limit, () => {
    answer() catch e {
      if tasks.cancel_reason() is some(:timed_out) { fail error.new(507, code: "took_too_long") }
      fail e
    }
  })
}
