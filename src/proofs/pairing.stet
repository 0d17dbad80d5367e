// Why no pairing is better than `pair_up`'s, and how to count what a pairing leaves out.
part of pairing

spec fn worth_of(pairs: [Pair], known: [Millimetres], seen: [Millimetres], full: Int) -> Int {
  pairs.sum(pair => full - distance_in(pair, known, seen))
}

// The most that any walk of `known[k..]` and `seen[s..]` is worth.
spec fn most_worth(
  known: [Millimetres],
  k: Int,
  seen: [Millimetres],
  s: Int,
  tolerance: Int,
  full: Int,
) -> Int {
  claim result >= 0
  decreases known.size - k + seen.size - s

  if not (0 <= k < known.size and 0 <= s < seen.size) { return 0 }
  if_passed = if known[k] < seen[s] {
    most_worth(known, k + 1, seen, s, tolerance, full)
  } else {
    most_worth(known, k, seen, s + 1, tolerance, full)
  }

  if not is_within(tolerance, known[k], seen[s]) { return if_passed }
  max(
    if_passed,
    full - (known[k] - seen[s]).abs() + most_worth(known, k + 1, seen, s + 1, tolerance, full),
  )
}

spec fn is_best_paired(
  known: [Millimetres],
  k: Int,
  seen: [Millimetres],
  s: Int,
  tolerance: Int,
  full: Int,
) -> Bool {
  0 <= k < known.size
    and 0 <= s < seen.size
    and most_worth(known, k, seen, s, tolerance, full)
      == full - (known[k] - seen[s]).abs() + most_worth(known, k + 1, seen, s + 1, tolerance, full)
}

spec fn are_right(
  choices: Choices,
  known: [Millimetres],
  seen: [Millimetres],
  s: Int,
  tolerance: Int,
  full: Int,
) -> Bool {
  (first, end) = (choices.first, choices.first + choices.should_pair.size)
  0 <= s < seen.size
    and end <= known.size
    and (every k in 0..known.size {
      (k < first) == (known[k] < seen[s] - tolerance)
        and (k < end) == (known[k] <= seen[s] + tolerance)
    })
    and every at in 0..choices.should_pair.size {
      choices.should_pair[at] == is_best_paired(known, first + at, seen, s, tolerance, full)
    }
}

spec fn is_best(
  best: Best,
  known: [Millimetres],
  seen: [Millimetres],
  s: Int,
  tolerance: Int,
  full: Int,
) -> Bool {
  best.worths.size > 0 and every k in 0..best.first + best.worths.size {
    best.worths[max(k - best.first, 0)] == most_worth(known, k, seen, s, tolerance, full)
  }
}

proof fn too_far_upstream(
  known: [Millimetres],
  first: Int,
  seen: [Millimetres],
  s: Int,
  tolerance: Int,
  full: Int,
) {
  require 0 <= first <= known.size, 0 <= s < seen.size, tolerance >= 0
  require every k in 0..first { known[k] < seen[s] - tolerance }
  claim every k in 0..first {
    most_worth(known, k, seen, s, tolerance, full)
      == most_worth(known, first, seen, s, tolerance, full)
  }

  if first > 0 { too_far_upstream(known, first - 1, seen, s, tolerance, full) }
}

// If whichever comes first along the pipe is in a pair, it may as well be paired with the first of
// the other list. Should that have another partner, the two partners can be paired instead, which
// keeps them within the tolerance and adds no distance.
proof fn none_is_worth_more(
  pairs: [Pair],
  known: [Millimetres],
  k: Int,
  seen: [Millimetres],
  s: Int,
  tolerance: Int,
  full: Int,
) {
  require is_in_order(known), is_in_order(seen), is_pairing(pairs, known, seen, tolerance)
  require 0 <= k, 0 <= s, every pair in pairs { pair.known >= k and pair.seen >= s }
  claim worth_of(pairs, known, seen, full) <= most_worth(known, k, seen, s, tolerance, full)
  decreases known.size - k + seen.size - s

  if pairs.size == 0 { return }
  of_known = pairs.find_where(pair => pair.known == k)
  of_seen = pairs.find_where(pair => pair.seen == s)
  of_first = if known[k] < seen[s] { of_known } else { of_seen }
  if of_known is some(a) and of_seen is some(b) and a != b {
    partners = Pair { known: pairs[b].known, seen: pairs[a].seen }
    swapped = pairs.with_item_at(a, partners)
    sum_with(pairs, a, partners, pair => full - distance_in(pair, known, seen))
    sum_without(swapped, b, pair => full - distance_in(pair, known, seen))
    none_is_worth_more(swapped.without(b), known, k + 1, seen, s + 1, tolerance, full)
  } else if of_first is some(at) {
    none_is_worth_more(pairs.without(at), known, k + 1, seen, s + 1, tolerance, full)
  } else if known[k] < seen[s] {
    none_is_worth_more(pairs, known, k + 1, seen, s, tolerance, full)
  } else {
    none_is_worth_more(pairs, known, k, seen, s + 1, tolerance, full)
  }
}

proof fn worth_in_parts(pairs: [Pair], known: [Millimetres], seen: [Millimetres], full: Int) {
  claim worth_of(pairs, known, seen, full) == pairs.size * full - total_distance(pairs, known, seen)
}

proof fn distance_is_small(
  pairs: [Pair],
  known: [Millimetres],
  seen: [Millimetres],
  tolerance: Int,
) {
  require is_pairing(pairs, known, seen, tolerance), tolerance >= 0
  claim 0 <= total_distance(pairs, known, seen) <= seen.size * tolerance

  pigeonhole_in_range(pairs, pair => pair.seen, 0, seen.size)
  sum_bounds(pairs, pair => distance_in(pair, known, seen), 0, tolerance)
}

proof fn none_is_better(
  pairs: [Pair],
  known: [Millimetres],
  seen: [Millimetres],
  tolerance: Int,
  full: Int,
) {
  require is_in_order(known), is_in_order(seen), is_pairing(pairs, known, seen, tolerance)
  require tolerance >= 0, full > seen.size * tolerance
  require worth_of(pairs, known, seen, full) == most_worth(known, 0, seen, 0, tolerance, full)
  claim every other: List<Pair> {
    if is_pairing(other, known, seen, tolerance) {
      other.size < pairs.size
        or (other.size == pairs.size
          and total_distance(pairs, known, seen) <= total_distance(other, known, seen))
    }
  } by {
    none_is_worth_more(other, known, 0, seen, 0, tolerance, full)

    // Neither one's distances add up to the worth of a pair, so they can only settle a tie.
    worth_in_parts(pairs, known, seen, full)
    worth_in_parts(other, known, seen, full)
    distance_is_small(pairs, known, seen, tolerance)
    distance_is_small(other, known, seen, tolerance)
  }
}

spec fn is_largest(
  pairs: [Pair],
  known: [Millimetres],
  seen: [Millimetres],
  tolerance: Int,
) -> Bool {
  is_pairing(pairs, known, seen, tolerance) and every other: List<Pair> {
    if is_pairing(other, known, seen, tolerance) { other.size <= pairs.size }
  }
}

// If a pairing left out two that could be a pair, there would be a larger one.
proof fn none_is_left(pairs: [Pair], known: [Millimetres], seen: [Millimetres], tolerance: Int) {
  require is_largest(pairs, known, seen, tolerance), seen.size <= 1 << 48
  claim every k in 0..known.size {
    every s in 0..seen.size {
      if is_within(tolerance, known[k], seen[s]) {
        any pair in pairs { pair.known == k or pair.seen == s }
      }
    }
  } by {
    if is_within(tolerance, known[k], seen[s])
        and every pair in pairs { pair.known != k and pair.seen != s } {
      more = pairs + [Pair { known: k, seen: s }]
      pigeonhole_in_range(more, pair => pair.seen, 0, seen.size)
    }
  }
}

proof fn all_are_paired(pairs: [Pair], known: [Millimetres], seen: [Millimetres], tolerance: Int) {
  require is_largest(pairs, known, seen, tolerance), seen.size <= 1 << 48
  claim if agree(known, seen, tolerance) { pairs.size == seen.size }

  if not agree(known, seen, tolerance) { return }
  pigeonhole_in_range(pairs, pair => pair.seen, 0, seen.size)
  one_for_one = range_list(0, seen.size).map(at => Pair { known: at, seen: at })
  is_no_larger(one_for_one, pairs, known, seen, tolerance)
}

proof fn is_no_larger(
  other: List<Pair>,
  pairs: [Pair],
  known: [Millimetres],
  seen: [Millimetres],
  tolerance: Int,
) {
  require is_largest(pairs, known, seen, tolerance), is_pairing(other, known, seen, tolerance)
  claim other.size <= pairs.size
}

proof fn picked_or_left_out(positions: [Millimetres], picked: [Size], counts: fn(Int) -> Bool) {
  require picked.all_distinct(at => at), every at in picked { at < positions.size }
  claim picked.count(at => counts(positions[at]))
      + left_out(positions, picked, positions.size).count(counts)
    == positions.count(counts)

  prove every end in 0..=positions.size {
    picked.count(at => at < end and counts(positions[at]))
        + left_out(positions, picked, end).count(counts)
      == positions[..end].count(counts)
  } by {
    picked_or_left_out_before(positions, picked, end, counts)
  }
}

proof fn picked_or_left_out_before(
  positions: [Millimetres],
  picked: [Size],
  end: Int,
  counts: fn(Int) -> Bool,
) {
  require picked.all_distinct(at => at), every at in picked { at < positions.size }
  require 0 <= end <= positions.size
  claim picked.count(at => at < end and counts(positions[at]))
      + left_out(positions, picked, end).count(counts)
    == positions[..end].count(counts)

  if end == 0 { return }
  picked_or_left_out_before(positions, picked, end - 1, counts)
  if picked.find_where(at => at == end - 1) is some(found) {
    count_differs_at(
      picked,
      found,
      at => at < end and counts(positions[at]),
      at => at < end - 1 and counts(positions[at]),
    )
  }
}

// Each sighting in a stretch is either unpaired, or has a known defect of its own nearby.
pub proof fn each_has_its_own(
  pairs: [Pair],
  known: [Millimetres],
  seen: [Millimetres],
  tolerance: Millimetres,
  from: Int,
  to: Int,
) {
  require is_pairing(pairs, known, seen, tolerance)
  claim count_between(seen, from, to)
    <= count_between(known, from - tolerance, to + tolerance) + count_between(
      left_out(seen, pairs.map(pair => pair.seen), seen.size),
      from - tolerance,
      to + tolerance,
    )

  picked_or_left_out(seen, pairs.map(pair => pair.seen), at => from <= at <= to)
  picked_or_left_out(
    known,
    pairs.map(pair => pair.known),
    at => from - tolerance <= at <= to + tolerance,
  )
  prove pairs.count(pair => from <= seen[pair.seen] <= to)
    <= pairs.count(pair => from - tolerance <= known[pair.known] <= to + tolerance)
}

proof fn left_out_has(positions: [Millimetres], picked: [Size], end: Int) {
  require 0 <= end <= positions.size
  claim every position in left_out(positions, picked, end) {
    any at in 0..end { positions[at] == position and not picked.has(at) }
  }
}

// If a sighting is unpaired, then the run also saw each known defect that's near it.
pub proof fn neighbours_were_seen(
  pairs: [Pair],
  known: [Millimetres],
  seen: [Millimetres],
  tolerance: Millimetres,
  from: Int,
) {
  require is_pairing(pairs, known, seen, tolerance)
  require leaves_no_pair(pairs, known, seen, tolerance)

  spec fresh =
    count_between(left_out(seen, pairs.map(pair => pair.seen), seen.size), from, from + tolerance)
  claim fresh == 0
    or count_between(known, from, from + tolerance) + fresh
      <= count_between(seen, from - tolerance, from + 2 * tolerance)

  if fresh == 0 { return }
  to = from + tolerance
  (paired_known, paired_seen) = (pairs.map(pair => pair.known), pairs.map(pair => pair.seen))
  left_out_has(seen, paired_seen, seen.size)
  left_out_has(known, paired_known, known.size)
  prove any s in 0..seen.size { from <= seen[s] <= to and not paired_seen.has(s) }
  prove every k in 0..known.size {
    if from <= known[k] <= to { paired_known.has(k) }
  }

  prove count_between(left_out(known, paired_known, known.size), from, to) == 0
  picked_or_left_out(known, paired_known, at => from <= at <= to)
  picked_or_left_out(seen, paired_seen, at => from - tolerance <= at <= to + tolerance)
  prove pairs.count(pair => from <= known[pair.known] <= to)
    <= pairs.count(pair => from - tolerance <= seen[pair.seen] <= to + tolerance)
}
