// Why the rules of a merge hold after each run. The `_fit_logs` terms say what's true of the
// defects after any number of runs, and the `_follow_run` terms say what one more run does to them.
part of defects

// Its ends have no limit, so it can be any stretch that's been widened by the tolerance.
spec data Span { from: Int, to: Int }

spec fn known_of(by_type: Map<Text, Known>, code: Text) -> Known { by_type.get(code) else Known {} }

// Whether the map's entry for this type of defect is the merge of just these runs.
spec fn is_up_to_date(
  by_type: Map<Text, Known>,
  code: Text,
  runs: [Run],
  pipe_length: Length,
  tolerance: Int,
) -> Bool {
  is_merge_of(known_of(by_type, code), logs_of(runs, pipe_length, code), tolerance)
}

// Whether these are the defects of one type, given each run's log of that type.
spec fn is_merge_of(known: Known, logs: [List<Millimetres>], tolerance: Int) -> Bool {
  opaque
  is_in_order(known.positions)
    and counts_fit_logs(known, logs)
    and positions_fit_logs(known.positions, logs, tolerance)
    and (logs.size != 1 or known.positions == logs[0])
}

// Each sighting is counted once, and each defect is where some run put it.
spec fn counts_fit_logs(known: Known, logs: [List<Millimetres>]) -> Bool {
  known.times_seen.size == known.positions.size
    and known.times_seen.sum() == logs.sum(log => log.size)
    and (every times in known.times_seen { 1 <= times <= logs.size })
    and every position in known.positions {
      any log in logs { log.has(position) }
    }
}

// All that `merge` claims about how many defects there are in each stretch.
spec fn positions_fit_logs(
  positions: [Millimetres],
  logs: [List<Millimetres>],
  tolerance: Int,
) -> Bool {
  opaque
  (every log in logs { keeps_apart(positions, log, tolerance) })
    and repeats_none(positions, logs, tolerance)
    and (logs.size == 0 or keeps_apart(positions, logs[0], tolerance: 0))
    and (logs.size != 2 or is_fewest(positions.size, logs[0], logs[1], tolerance))
}

spec fn is_listing(defects: [Defect], known: Known) -> Bool {
  positions_of(defects) == known.positions
    and defects.map(defect => defect.times_seen) == known.times_seen.map(times => Int(times))
}

proof fn only_one_type(merged: [Defect], listed: [Defect], defect_type: Text) {
  require every defect in listed { defect.defect_type == defect_type }
  claim every code: Text {
    of_type(merged + listed, code)
      == of_type(merged, code) + if code == defect_type { listed } else { [] }
  }
}

proof fn order_is_ignored(
  a: [Defect],
  b: [Defect],
  known: Known,
  logs: [List<Millimetres>],
  tolerance: Int,
) {
  require is_permutation(a, b), is_listing(b, known), is_merge_of(known, logs, tolerance)
  claim accounts_for(a, logs) and positions_fit_logs(positions_of(a), logs, tolerance)

  prove accounts_for(b, logs)

  same_counts(positions_of(a), positions_of(b))
}

proof fn same_counts(a: [Millimetres], b: [Millimetres]) {
  require is_permutation(a, b)
  claim every span: Span {
    count_between(a, span.from, span.to) == count_between(b, span.from, span.to)
  }
}

// Where the defects are after a run, given where they were before it.
spec fn positions_follow_run(
  before: [Millimetres],
  after: [Millimetres],
  seen: [Millimetres],
  tolerance: Int,
) -> Bool {
  opaque
  keeps_apart(after, seen, tolerance)
    and (before.size > 0 or after == seen)
    and (every span: Span {
      count_between(before, span.from, span.to) <= count_between(after, span.from, span.to)
    })
    and every from: Int {
      together = count_between(after, from, from + tolerance)
      together == count_between(before, from, from + tolerance)
        or together <= count_between(seen, from - tolerance, from + 2 * tolerance)
    }
}

proof fn fresh_positions_follow_run(
  pairs: [Pair],
  before: [Millimetres],
  after: [Millimetres],
  seen: [Millimetres],
  tolerance: Millimetres,
) {
  spec fresh = pairing.left_out(seen, pairs.map(pair => pair.seen), seen.size)

  require is_pairing(pairs, before, seen, tolerance),
    pairing.leaves_no_pair(pairs, before, seen, tolerance)
  require is_permutation(after, before + fresh), is_in_order(after), is_in_order(seen)

  claim positions_follow_run(before, after, seen, tolerance)

  fresh_keep_apart(pairs, before, after, seen, tolerance)
  prove every from: Int {
    together = count_between(after, from, from + tolerance)
    together == count_between(before, from, from + tolerance)
      or together <= count_between(seen, from - tolerance, from + 2 * tolerance)
  } by {
    // What's there now is what was known, and the fresh sightings.
    counts_add_up(after, before, fresh, from, from + tolerance)
    pairing.neighbours_were_seen(pairs, before, seen, tolerance, from)
  }

  if before.size == 0 {
    prove pairs.size == 0

    // With nothing known, no sighting is paired.
    prove pairs.map(pair => pair.seen) == []
    all_left_out(seen, seen.size)
    prove before + fresh == seen
    only_one_order(after, seen)
  }
}

proof fn all_left_out(seen: [Millimetres], end: Int) {
  require 0 <= end <= seen.size
  claim pairing.left_out(seen, [], end) == seen[..end]
}

proof fn only_one_order(a: [Millimetres], b: [Millimetres]) {
  require is_permutation(a, b), is_in_order(a), is_in_order(b)
  claim a == b

  permutation_sorted(a, b, (x, y) => x < y)
}

proof fn fresh_keep_apart(
  pairs: [Pair],
  before: [Millimetres],
  after: [Millimetres],
  seen: [Millimetres],
  tolerance: Millimetres,
) {
  spec fresh = pairing.left_out(seen, pairs.map(pair => pair.seen), seen.size)

  require is_pairing(pairs, before, seen, tolerance), is_permutation(after, before + fresh)

  claim keeps_apart(after, seen, tolerance)

  prove every from: Int {
    every to: Int {
      count_between(seen, from, to) <= count_between(after, from - tolerance, to + tolerance)
    }
  } by {
    pairing.each_has_its_own(pairs, before, seen, tolerance, from, to)

    // The known defects and the fresh sightings are all there now.
    counts_add_up(after, before, fresh, from - tolerance, to + tolerance)
  }
}

proof fn counts_add_up(
  whole: [Millimetres],
  a: [Millimetres],
  b: [Millimetres],
  from: Int,
  to: Int,
) {
  require is_permutation(whole, a + b)
  claim count_between(whole, from, to) == count_between(a, from, to) + count_between(b, from, to)
}

// Each fresh sighting goes after the known defects that aren't beyond it.
proof fn places_keep_order(known: [Millimetres], places: [Int], fresh: [Millimetres]) {
  require is_in_order(known), is_in_order(fresh), places.size == fresh.size
  require every at in 0..places.size {
    0 <= places[at] <= known.size
      and every k in 0..known.size { (k < places[at]) == (known[k] <= fresh[at]) }
  }

  claim inserting.are_places(places, known.size)
  claim is_in_order(inserting.inserted(known, places, fresh))
  claim every position in inserting.inserted(known, places, fresh) {
    known.has(position) or fresh.has(position)
  }

  decreases places.size

  last = places.size - 1
  if last >= 0 {
    places_keep_order(known[..places[last]], places[..last], fresh[..last])
  }
}

// One run's sightings each add 1 to a known defect's count, or become a defect that's seen once.
spec fn counts_follow_run(before: Known, after: Known, seen: [Millimetres]) -> Bool {
  opaque
  is_in_order(after.positions)
    and after.times_seen.size == after.positions.size
    and after.times_seen.sum() == before.times_seen.sum() + seen.size
    and (every position in after.positions { before.positions.has(position) or seen.has(position) })
    and every times in after.times_seen {
      times == 1 or any was in before.times_seen { was <= times <= was + 1 }
    }
}

proof fn run_saw_none(
  known: Known,
  code: Text,
  runs: [Run],
  at: Size,
  pipe_length: Length,
  tolerance: Millimetres,
) {
  require at < runs.size, log_of(runs[at], pipe_length, code).is_empty()
  require is_merge_of(known, logs_of(runs[..at], pipe_length, code), tolerance)
  claim is_merge_of(known, logs_of(runs[..at + 1], pipe_length, code), tolerance)

  prove counts_follow_run(known, known, log_of(runs[at], pipe_length, code))

  one_more_run(known, known, code, runs, at, pipe_length, tolerance)
}

proof fn one_more_run(
  before: Known,
  after: Known,
  code: Text,
  runs: [Run],
  at: Size,
  pipe_length: Length,
  tolerance: Millimetres,
) {
  require at < runs.size, is_merge_of(before, logs_of(runs[..at], pipe_length, code), tolerance)
  require counts_follow_run(before, after, log_of(runs[at], pipe_length, code))
  require positions_follow_run(
    before.positions,
    after.positions,
    log_of(runs[at], pipe_length, code),
    tolerance,
  )
  require is_fewest(
    after.positions.size,
    before.positions,
    log_of(runs[at], pipe_length, code),
    tolerance,
  )
  claim is_merge_of(after, logs_of(runs[..at + 1], pipe_length, code), tolerance)

  logs = logs_of(runs[..at], pipe_length, code)
  seen = log_of(runs[at], pipe_length, code)
  one_more_log(before, after, logs, seen, tolerance)
}

proof fn one_more_log(
  before: Known,
  after: Known,
  logs: [List<Millimetres>],
  seen: List<Millimetres>,
  tolerance: Millimetres,
) {
  require is_merge_of(before, logs, tolerance), counts_follow_run(before, after, seen)
  require positions_follow_run(before.positions, after.positions, seen, tolerance)
  require is_fewest(after.positions.size, before.positions, seen, tolerance)
  claim is_merge_of(after, logs + [seen], tolerance)

  prove counts_fit_logs(after, logs + [seen])
  prove every log in logs { keeps_apart(after.positions, log, tolerance) }

  prove repeats_none(after.positions, logs + [seen], tolerance)
}
