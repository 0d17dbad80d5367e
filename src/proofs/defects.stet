// Why the rules of a merge hold after each run.
part of defects

spec fn has_merged(
  by_type: Map<Text, List<Defect>>,
  code: Text,
  runs: [Run],
  pipe_length: Length,
  scoring: Scoring,
) -> Bool {
  is_merged(by_type.get(code) else [], code, logs_of(runs, pipe_length, code), scoring)
}

// Whether these are the defects of one type, given each run's log of that type.
spec fn is_merged(
  known: [Defect],
  code: Text,
  logs: [List<Millimetres>],
  scoring: Scoring,
) -> Bool {
  opaque
  is_in_order(positions_of(known))
    and accounts_for(known, logs)
    and every defect in known { is_scored_as(defect, code, scoring) }
}

spec fn is_scored_as(defect: Defect, code: Text, scoring: Scoring) -> Bool {
  defect.defect_type == code and scoring.scores.get(code) == some(defect.score)
}

// How one run's sightings change the defects of their type.
spec fn is_added(
  before: [Defect],
  after: [Defect],
  code: Text,
  seen: [Millimetres],
  scoring: Scoring,
) -> Bool {
  opaque
  is_in_order(positions_of(after))
    and sightings_in(after) == sightings_in(before) + seen.size
    and every defect in after {
      (any was in before { is_same_defect(was, defect) })
        or (is_scored_as(defect, code, scoring)
          and seen.has(defect.position_mm)
          and defect.times_seen == 1)
    }
}

// It may have been seen once more.
spec fn is_same_defect(was: Defect, now: Defect) -> Bool {
  now.defect_type == was.defect_type
    and now.position_mm == was.position_mm
    and now.score == was.score
    and 0 <= now.times_seen - was.times_seen <= 1
}

spec fn are_same_defects(before: [Defect], after: [Defect]) -> Bool {
  after.size == before.size and every at in 0..after.size { is_same_defect(before[at], after[at]) }
}

proof fn run_saw_none(
  known: [Defect],
  code: Text,
  runs: [Run],
  at: Size,
  pipe_length: Length,
  scoring: Scoring,
) {
  require at < runs.size, log_of(runs[at], pipe_length, code).is_empty()
  require is_merged(known, code, logs_of(runs[..at], pipe_length, code), scoring)
  claim is_merged(known, code, logs_of(runs[..at + 1], pipe_length, code), scoring)

  prove is_added(known, known, code, log_of(runs[at], pipe_length, code), scoring)

  one_more_run(known, known, code, runs, at, pipe_length, scoring)
}

proof fn one_more_run(
  before: [Defect],
  after: [Defect],
  code: Text,
  runs: [Run],
  at: Size,
  pipe_length: Length,
  scoring: Scoring,
) {
  require at < runs.size, is_merged(before, code, logs_of(runs[..at], pipe_length, code), scoring)
  require is_added(before, after, code, log_of(runs[at], pipe_length, code), scoring)
  claim is_merged(after, code, logs_of(runs[..at + 1], pipe_length, code), scoring)

  logs = logs_of(runs[..at], pipe_length, code)
  seen = log_of(runs[at], pipe_length, code)
  prove logs_of(runs[..at + 1], pipe_length, code) == logs + [seen]
  one_more_log(before, after, code, logs, seen, scoring)
}

proof fn one_more_log(
  before: [Defect],
  after: [Defect],
  code: Text,
  logs: [List<Millimetres>],
  seen: List<Millimetres>,
  scoring: Scoring,
) {
  require is_merged(before, code, logs, scoring), is_added(before, after, code, seen, scoring)
  claim is_merged(after, code, logs + [seen], scoring)
}
