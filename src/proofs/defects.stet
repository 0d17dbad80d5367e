// Why the rules of a merge hold after each run.
part of defects

// Its ends have no limit, so it can be any stretch that's been widened by the tolerance.
spec data Span { from: Int, to: Int }

spec fn has_merged(
  by_type: Map<Text, List<Defect>>,
  code: Text,
  runs: [Run],
  pipe_length: Length,
  scoring: Scoring,
) -> Bool {
  is_merged(by_type.get(code) else [], code, logs_of(runs, pipe_length, code), scoring)
}

// Whether these are the defects of one type, given each run's log of that type.
spec fn is_merged(
  known: [Defect],
  code: Text,
  logs: [List<Millimetres>],
  scoring: Scoring,
) -> Bool {
  opaque
  is_in_order(positions_of(known))
    and meets_rules(known, logs, scoring.tolerance_mm)
    and (logs.size != 1 or positions_of(known) == logs[0])
    and every defect in known { is_scored_as(defect, code, scoring) }
}

spec fn meets_rules(defects: [Defect], logs: [List<Millimetres>], tolerance: Int) -> Bool {
  opaque
  accounts_for(defects, logs)
    and (every log in logs { keeps_apart(positions_of(defects), log, tolerance) })
    and repeats_none(positions_of(defects), logs, tolerance)
    and (logs.size == 0 or keeps_apart(positions_of(defects), logs[0], tolerance: 0))
    and (logs.size != 2 or is_fewest(defects.size, logs[0], logs[1], tolerance))
}

proof fn order_is_ignored(a: [Defect], b: [Defect], logs: [List<Millimetres>], tolerance: Int) {
  require is_permutation(a, b), meets_rules(b, logs, tolerance)
  claim meets_rules(a, logs, tolerance)

  same_counts(positions_of(a), positions_of(b))
}

proof fn same_counts(a: [Millimetres], b: [Millimetres]) {
  require is_permutation(a, b)
  claim every span: Span {
    count_between(a, span.from, span.to) == count_between(b, span.from, span.to)
  }
}

// Where the defects are after a run, given where they were before it.
spec fn is_placed(
  before: [Millimetres],
  after: [Millimetres],
  seen: [Millimetres],
  tolerance: Int,
) -> Bool {
  opaque
  keeps_apart(after, seen, tolerance)
    and (before.size > 0 or after == seen)
    and (every span: Span {
      count_between(before, span.from, span.to) <= count_between(after, span.from, span.to)
    })
    and every from: Int {
      together = count_between(after, from, from + tolerance)
      together == count_between(before, from, from + tolerance)
        or together <= count_between(seen, from - tolerance, from + 2 * tolerance)
    }
}

proof fn fresh_are_placed(
  pairs: [Pair],
  before: [Millimetres],
  after: [Millimetres],
  seen: [Millimetres],
  tolerance: Millimetres,
) {
  spec fresh = pairing.left_out(seen, pairs.map(pair => pair.seen), seen.size)

  require is_pairing(pairs, before, seen, tolerance),
    pairing.leaves_no_pair(pairs, before, seen, tolerance)
  require is_permutation(after, before + fresh), is_in_order(after), is_in_order(seen)

  claim is_placed(before, after, seen, tolerance)

  fresh_keep_apart(pairs, before, after, seen, tolerance)
  prove every from: Int {
    together = count_between(after, from, from + tolerance)
    together == count_between(before, from, from + tolerance)
      or together <= count_between(seen, from - tolerance, from + 2 * tolerance)
  } by {
    // What's there now is what was known, and the fresh sightings.
    counts_add_up(after, before, fresh, from, from + tolerance)
    pairing.neighbours_were_seen(pairs, before, seen, tolerance, from)
  }

  if before.size == 0 {
    prove pairs.size == 0

    // With nothing known, no sighting is paired.
    prove pairs.map(pair => pair.seen) == []
    all_left_out(seen, seen.size)
    prove before + fresh == seen
    only_one_order(after, seen)
  }
}

proof fn all_left_out(seen: [Millimetres], end: Int) {
  require 0 <= end <= seen.size
  claim pairing.left_out(seen, [], end) == seen[..end]
}

proof fn only_one_order(a: [Millimetres], b: [Millimetres]) {
  require is_permutation(a, b), is_in_order(a), is_in_order(b)
  claim a == b

  permutation_sorted(a, b, (x, y) => x < y)
}

proof fn fresh_keep_apart(
  pairs: [Pair],
  before: [Millimetres],
  after: [Millimetres],
  seen: [Millimetres],
  tolerance: Millimetres,
) {
  spec fresh = pairing.left_out(seen, pairs.map(pair => pair.seen), seen.size)

  require is_pairing(pairs, before, seen, tolerance), is_permutation(after, before + fresh)

  claim keeps_apart(after, seen, tolerance)

  prove every from: Int {
    every to: Int {
      count_between(seen, from, to) <= count_between(after, from - tolerance, to + tolerance)
    }
  } by {
    pairing.each_has_its_own(pairs, before, seen, tolerance, from, to)

    // The known defects and the fresh sightings are all there now.
    counts_add_up(after, before, fresh, from - tolerance, to + tolerance)
  }
}

proof fn counts_add_up(
  whole: [Millimetres],
  a: [Millimetres],
  b: [Millimetres],
  from: Int,
  to: Int,
) {
  require is_permutation(whole, a + b)
  claim count_between(whole, from, to) == count_between(a, from, to) + count_between(b, from, to)
}

spec fn is_scored_as(defect: Defect, code: Text, scoring: Scoring) -> Bool {
  defect.defect_type == code and scoring.scores.get(code) == some(defect.score)
}

// How one run's sightings change the defects of their type.
spec fn is_added(
  before: [Defect],
  after: [Defect],
  code: Text,
  seen: [Millimetres],
  scoring: Scoring,
) -> Bool {
  opaque
  is_in_order(positions_of(after))
    and sightings_in(after) == sightings_in(before) + seen.size
    and every defect in after {
      (any was in before { is_same_defect(was, defect) })
        or (is_scored_as(defect, code, scoring)
          and seen.has(defect.position_mm)
          and defect.times_seen == 1)
    }
}

// It may have been seen once more.
spec fn is_same_defect(was: Defect, now: Defect) -> Bool {
  now.defect_type == was.defect_type
    and now.position_mm == was.position_mm
    and now.score == was.score
    and 0 <= now.times_seen - was.times_seen <= 1
}

spec fn are_same_defects(before: [Defect], after: [Defect]) -> Bool {
  after.size == before.size and every at in 0..after.size { is_same_defect(before[at], after[at]) }
}

proof fn run_saw_none(
  known: [Defect],
  code: Text,
  runs: [Run],
  at: Size,
  pipe_length: Length,
  scoring: Scoring,
) {
  require at < runs.size, log_of(runs[at], pipe_length, code).is_empty()
  require is_merged(known, code, logs_of(runs[..at], pipe_length, code), scoring)
  claim is_merged(known, code, logs_of(runs[..at + 1], pipe_length, code), scoring)

  prove is_added(known, known, code, log_of(runs[at], pipe_length, code), scoring)

  one_more_run(known, known, code, runs, at, pipe_length, scoring)
}

proof fn one_more_run(
  before: [Defect],
  after: [Defect],
  code: Text,
  runs: [Run],
  at: Size,
  pipe_length: Length,
  scoring: Scoring,
) {
  require at < runs.size, is_merged(before, code, logs_of(runs[..at], pipe_length, code), scoring)
  require is_added(before, after, code, log_of(runs[at], pipe_length, code), scoring)
  require is_placed(
    positions_of(before),
    positions_of(after),
    log_of(runs[at], pipe_length, code),
    scoring.tolerance_mm,
  )
  require is_fewest(
    after.size,
    positions_of(before),
    log_of(runs[at], pipe_length, code),
    scoring.tolerance_mm,
  )
  claim is_merged(after, code, logs_of(runs[..at + 1], pipe_length, code), scoring)

  logs = logs_of(runs[..at], pipe_length, code)
  seen = log_of(runs[at], pipe_length, code)
  one_more_log(before, after, code, logs, seen, scoring)
}

proof fn one_more_log(
  before: [Defect],
  after: [Defect],
  code: Text,
  logs: [List<Millimetres>],
  seen: List<Millimetres>,
  scoring: Scoring,
) {
  require is_merged(before, code, logs, scoring), is_added(before, after, code, seen, scoring)
  require is_placed(positions_of(before), positions_of(after), seen, scoring.tolerance_mm)
  require is_fewest(after.size, positions_of(before), seen, scoring.tolerance_mm)
  claim is_merged(after, code, logs + [seen], scoring)

  prove accounts_for(after, logs + [seen])
  prove every log in logs { keeps_apart(positions_of(after), log, scoring.tolerance_mm) } by {
    stays_apart(positions_of(before), positions_of(after), log, scoring.tolerance_mm)
  }

  if logs.size > 0 {
    stays_apart(positions_of(before), positions_of(after), logs[0], 0)
  }

  prove repeats_none(positions_of(after), logs + [seen], scoring.tolerance_mm)
}

proof fn stays_apart(
  before: [Millimetres],
  after: [Millimetres],
  log: [Millimetres],
  tolerance: Int,
) {
  require keeps_apart(before, log, tolerance)
  require every span: Span {
    count_between(before, span.from, span.to) <= count_between(after, span.from, span.to)
  }

  claim keeps_apart(after, log, tolerance)
}
