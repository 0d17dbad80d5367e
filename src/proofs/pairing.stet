// Why no pairing is better than `pair_up`'s, and how to count what a pairing leaves out.
part of pairing

// ## What a walk can earn

spec fn Walk.worth_of_pair(self, pair: Pair) -> Int {
  @pair_worth - distance_in(pair, @known, @seen)
}

spec fn Walk.worth_of(self, pairs: [Pair]) -> Int { pairs.sum(pair => @worth_of_pair(pair)) }

// The most that any walk of `known[k..]` and `seen[s..]` is worth.
spec fn Walk.most_worth(self, k: Int, s: Int) -> Int {
  claim result >= 0
  decreases @known.size - k + @seen.size - s

  if not (0 <= k < @known.size and 0 <= s < @seen.size) { return 0 }
  if_passed = if @known[k] < @seen[s] { @most_worth(k + 1, s) } else { @most_worth(k, s + 1) }
  if not is_within(@tolerance, @known[k], @seen[s]) { return if_passed }
  max(if_passed, @pair_worth - (@known[k] - @seen[s]).abs() + @most_worth(k + 1, s + 1))
}

// Whether a walk that has come to these two does as well as it can by pairing them.
spec fn Walk.is_best_paired(self, k: Int, s: Int) -> Bool {
  0 <= k < @known.size
    and 0 <= s < @seen.size
    and @most_worth(k, s) == @pair_worth - (@known[k] - @seen[s]).abs() + @most_worth(k + 1, s + 1)
}

// Whether the plan covers just the known defects that are within the tolerance of this sighting,
// and makes the best choice at each.
spec fn Walk.is_best_plan(self, plan: Plan, s: Int) -> Bool {
  (first, end) = (plan.first, plan.first + plan.should_pair.size)
  0 <= s < @seen.size
    and end <= @known.size
    and (every k in 0..@known.size {
      (k < first) == (@known[k] < @seen[s] - @tolerance)
        and (k < end) == (@known[k] <= @seen[s] + @tolerance)
    })
    and every at in 0..plan.should_pair.size {
      plan.should_pair[at] == @is_best_paired(first + at, s)
    }
}

// Whether `ahead` has this sighting's `most_worth`, for each `k` that it covers.
spec fn Walk.is_worth_ahead(self, ahead: WorthAhead, s: Int) -> Bool {
  ahead.worths.size > 0 and every k in 0..ahead.first + ahead.worths.size {
    ahead.worths[max(k - ahead.first, 0)] == @most_worth(k, s)
  }
}

// Nothing is lost by skipping the known defects that are too far upstream for this sighting.
proof fn too_far_upstream(walk: Walk, first: Int, s: Int) {
  require 0 <= first <= walk.known.size, 0 <= s < walk.seen.size
  require every k in 0..first { walk.known[k] < walk.seen[s] - walk.tolerance }
  claim every k in 0..first { walk.most_worth(k, s) == walk.most_worth(first, s) }

  if first > 0 { too_far_upstream(walk, first - 1, s) }
}

// ## No pairing beats the best walk

// If whichever comes first along the pipe is in a pair, it may as well be paired with the first of
// the other list. Should that have another partner, the two partners can be paired instead, which
// keeps them within the tolerance and adds no distance.
proof fn none_is_worth_more(walk: Walk, pairs: [Pair], k: Int, s: Int) {
  require walk.is_in_order(), is_pairing(pairs, walk.known, walk.seen, walk.tolerance)
  require 0 <= k, 0 <= s, every pair in pairs { pair.known >= k and pair.seen >= s }
  claim walk.worth_of(pairs) <= walk.most_worth(k, s)
  decreases walk.known.size - k + walk.seen.size - s

  if pairs.size == 0 { return }
  is_known_first = walk.known[k] < walk.seen[s]
  of_known = pairs.find_where(pair => pair.known == k)
  of_seen = pairs.find_where(pair => pair.seen == s)
  of_first = if is_known_first { of_known } else { of_seen }
  if of_known is some(a) and of_seen is some(b) and a != b {
    partners = Pair { known: pairs[b].known, seen: pairs[a].seen }
    swapped = pairs.with_item_at(a, partners)
    sum_with(pairs, a, partners, pair => walk.worth_of_pair(pair))
    sum_without(swapped, b, pair => walk.worth_of_pair(pair))
    none_is_worth_more(walk, swapped.without(b), k + 1, s + 1)
  } else if of_first is some(at) {
    none_is_worth_more(walk, pairs.without(at), k + 1, s + 1)
  } else if is_known_first {
    none_is_worth_more(walk, pairs, k + 1, s)
  } else {
    none_is_worth_more(walk, pairs, k, s + 1)
  }
}

proof fn worth_in_parts(walk: Walk, pairs: [Pair]) {
  claim walk.worth_of(pairs)
    == pairs.size * walk.pair_worth - total_distance(pairs, walk.known, walk.seen)
}

proof fn distance_is_small(walk: Walk, pairs: [Pair]) {
  require is_pairing(pairs, walk.known, walk.seen, walk.tolerance)
  claim 0 <= total_distance(pairs, walk.known, walk.seen) <= walk.seen.size * walk.tolerance

  pigeonhole_in_range(pairs, pair => pair.seen, 0, walk.seen.size)
  sum_bounds(pairs, pair => distance_in(pair, walk.known, walk.seen), 0, walk.tolerance)
}

proof fn none_is_better(walk: Walk, pairs: [Pair]) {
  require walk.is_in_order(), is_pairing(pairs, walk.known, walk.seen, walk.tolerance)
  require walk.pair_worth > walk.seen.size * walk.tolerance
  require walk.worth_of(pairs) == walk.most_worth(0, 0)
  claim every other: List<Pair> {
    if is_pairing(other, walk.known, walk.seen, walk.tolerance) {
      other.size < pairs.size
        or (other.size == pairs.size
          and total_distance(pairs, walk.known, walk.seen)
            <= total_distance(other, walk.known, walk.seen))
    }
  } by {
    none_is_worth_more(walk, other, 0, 0)

    // Our distances add up to less than the worth of a pair, so they can only settle a tie.
    worth_in_parts(walk, pairs)
    worth_in_parts(walk, other)
    distance_is_small(walk, pairs)
  }
}

// ## What follows from having the most pairs
// `is_largest` only speaks of pairings that fit in a List. A proof's lists can be any size, so the
// lemmas that build a rival pairing require that there are no more sightings than a List can hold.

spec fn is_largest(
  pairs: [Pair],
  known: [Millimetres],
  seen: [Millimetres],
  tolerance: Int,
) -> Bool {
  is_pairing(pairs, known, seen, tolerance) and every other: List<Pair> {
    if is_pairing(other, known, seen, tolerance) { other.size <= pairs.size }
  }
}

// If a pairing left out two that could be a pair, there would be a larger one.
proof fn none_is_left(pairs: [Pair], known: [Millimetres], seen: [Millimetres], tolerance: Int) {
  require is_largest(pairs, known, seen, tolerance), seen.size <= Size.max_items()
  claim leaves_no_pair(pairs, known, seen, tolerance)

  // No pair can be added, so one of its two must be taken already.
  prove every k in 0..known.size {
    every s in 0..seen.size {
      if is_within(tolerance, known[k], seen[s]) {
        not is_pairing(pairs + [Pair { known: k, seen: s }], known, seen, tolerance)
      }
    }
  } by {
    more = pairs + [Pair { known: k, seen: s }]
    if is_pairing(more, known, seen, tolerance) {
      pigeonhole_in_range(more, pair => pair.seen, 0, seen.size)
    }
  }
}

proof fn all_are_paired(pairs: [Pair], known: [Millimetres], seen: [Millimetres], tolerance: Int) {
  require is_largest(pairs, known, seen, tolerance), seen.size <= Size.max_items()
  claim if agree(known, seen, tolerance) { pairs.size == seen.size }

  if not agree(known, seen, tolerance) { return }
  pigeonhole_in_range(pairs, pair => pair.seen, 0, seen.size)
  one_for_one = range_list(0, seen.size).map(at => Pair { known: at, seen: at })
  is_no_larger(one_for_one, pairs, known, seen, tolerance)
}

proof fn is_no_larger(
  other: List<Pair>,
  pairs: [Pair],
  known: [Millimetres],
  seen: [Millimetres],
  tolerance: Int,
) {
  require is_largest(pairs, known, seen, tolerance), is_pairing(other, known, seen, tolerance)
  claim other.size <= pairs.size
}

// ## Counting what a pairing leaves out

proof fn picked_or_left_out(positions: [Millimetres], picked: [Size], counts: fn(Int) -> Bool) {
  require picked.all_distinct(at => at), every at in picked { at < positions.size }
  claim picked.count(at => counts(positions[at]))
      + left_out(positions, picked, positions.size).count(counts)
    == positions.count(counts)

  prove every end in 0..=positions.size {
    picked.count(at => at < end and counts(positions[at]))
        + left_out(positions, picked, end).count(counts)
      == positions[..end].count(counts)
  } by {
    picked_or_left_out_before(positions, picked, end, counts)
  }
}

proof fn picked_or_left_out_before(
  positions: [Millimetres],
  picked: [Size],
  end: Int,
  counts: fn(Int) -> Bool,
) {
  require picked.all_distinct(at => at), every at in picked { at < positions.size }
  require 0 <= end <= positions.size
  claim picked.count(at => at < end and counts(positions[at]))
      + left_out(positions, picked, end).count(counts)
    == positions[..end].count(counts)

  if end == 0 { return }
  picked_or_left_out_before(positions, picked, end - 1, counts)
  if picked.find_where(at => at == end - 1) is some(found) {
    count_differs_at(
      picked,
      found,
      at => at < end and counts(positions[at]),
      at => at < end - 1 and counts(positions[at]),
    )
  }
}

// Each sighting in a stretch is either unpaired, or has a known defect of its own nearby.
pub proof fn each_has_its_own(
  pairs: [Pair],
  known: [Millimetres],
  seen: [Millimetres],
  tolerance: Millimetres,
  from: Int,
  to: Int,
) {
  require is_pairing(pairs, known, seen, tolerance)
  claim count_between(seen, from, to)
    <= count_between(known, from - tolerance, to + tolerance) + count_between(
      left_out(seen, pairs.map(pair => pair.seen), seen.size),
      from - tolerance,
      to + tolerance,
    )

  picked_or_left_out(seen, pairs.map(pair => pair.seen), at => from <= at <= to)
  picked_or_left_out(
    known,
    pairs.map(pair => pair.known),
    at => from - tolerance <= at <= to + tolerance,
  )
  prove pairs.count(pair => from <= seen[pair.seen] <= to)
    <= pairs.count(pair => from - tolerance <= known[pair.known] <= to + tolerance)
}

proof fn left_out_has(positions: [Millimetres], picked: [Size], end: Int) {
  require 0 <= end <= positions.size
  claim every position in left_out(positions, picked, end) {
    any at in 0..end { positions[at] == position and not picked.has(at) }
  }
}

// If a sighting is unpaired, then the run also saw each known defect that's near it.
pub proof fn neighbours_were_seen(
  pairs: [Pair],
  known: [Millimetres],
  seen: [Millimetres],
  tolerance: Millimetres,
  from: Int,
) {
  require is_pairing(pairs, known, seen, tolerance)
  require leaves_no_pair(pairs, known, seen, tolerance)

  spec fresh =
    count_between(left_out(seen, pairs.map(pair => pair.seen), seen.size), from, from + tolerance)
  claim fresh == 0
    or count_between(known, from, from + tolerance) + fresh
      <= count_between(seen, from - tolerance, from + 2 * tolerance)

  if fresh == 0 { return }
  to = from + tolerance
  (paired_known, paired_seen) = (pairs.map(pair => pair.known), pairs.map(pair => pair.seen))
  left_out_has(seen, paired_seen, seen.size)
  left_out_has(known, paired_known, known.size)
  prove any s in 0..seen.size { from <= seen[s] <= to and not paired_seen.has(s) }
  prove every k in 0..known.size {
    if from <= known[k] <= to { paired_known.has(k) }
  }

  prove count_between(left_out(known, paired_known, known.size), from, to) == 0
  picked_or_left_out(known, paired_known, at => from <= at <= to)
  picked_or_left_out(seen, paired_seen, at => from - tolerance <= at <= to + tolerance)
  prove pairs.count(pair => from <= known[pair.known] <= to)
    <= pairs.count(pair => from - tolerance <= seen[pair.seen] <= to + tolerance)
}
