// Decides which of a run's sightings are of defects that are already known. Both lists hold the
// positions of one type of defect, in order along the pipe.
part proofs/pairing

import ./axis { Millimetres }

// An index in each list.
pub data Pair { known: Size, seen: Size }

pub spec fn is_in_order(positions: [Millimetres]) -> Bool {
  every a in 0..positions.size {
    every b in a..positions.size { positions[a] <= positions[b] }
  }
}

pub spec fn is_within(tolerance: Int, a: Int, b: Int) -> Bool { -tolerance <= a - b <= tolerance }

// Whether this is a way to pair the lists: the two of each pair are within the tolerance, and
// nothing is in two pairs. The pairs may be in any order, and may cross.
pub spec fn is_pairing(
  pairs: [Pair],
  known: [Millimetres],
  seen: [Millimetres],
  tolerance: Int,
) -> Bool {
  pairs.all_distinct(pair => pair.known)
    and pairs.all_distinct(pair => pair.seen)
    and every pair in pairs {
      pair.known < known.size
        and pair.seen < seen.size
        and is_within(tolerance, known[pair.known], seen[pair.seen])
    }
}

pub spec fn never_cross(pairs: [Pair]) -> Bool {
  every a in 0..pairs.size {
    every b in a + 1..pairs.size {
      pairs[a].known < pairs[b].known and pairs[a].seen < pairs[b].seen
    }
  }
}

spec fn distance_in(pair: Pair, known: [Millimetres], seen: [Millimetres]) -> Int {
  ((known.get(pair.known) else 0) - (seen.get(pair.seen) else 0)).abs()
}

spec fn total_distance(pairs: [Pair], known: [Millimetres], seen: [Millimetres]) -> Int {
  pairs.sum(pair => distance_in(pair, known, seen))
}

pub spec fn leaves_no_pair(
  pairs: [Pair],
  known: [Millimetres],
  seen: [Millimetres],
  tolerance: Int,
) -> Bool {
  every k in 0..known.size {
    every s in 0..seen.size {
      if is_within(tolerance, known[k], seen[s]) {
        any pair in pairs { pair.known == k or pair.seen == s }
      }
    }
  }
}

pub spec fn count_between(positions: [Millimetres], from: Int, to: Int) -> Int {
  positions.count(position => from <= position <= to)
}

// Whether the lists have the same defects one for one, give or take the tolerance.
spec fn agree(known: [Millimetres], seen: [Millimetres], tolerance: Int) -> Bool {
  known.size == seen.size
    and every at in 0..known.size { is_within(tolerance, known[at], seen[at]) }
}

// Makes as many pairs as it can, and then makes them as close as it can. Taking the nearest pairs
// first would be wrong: with a tolerance of 10, it pairs [0, 12] and [8, 20] as just 12 with 8, and
// scores two defects as three.
pub fn pair_up(known: [Millimetres], seen: [Millimetres], tolerance: Millimetres) -> List<Pair> {
  proved require is_in_order(known), is_in_order(seen)

  // The two of a pair are within the tolerance.
  claim every pair in result {
    pair.known < known.size
      and pair.seen < seen.size
      and is_within(tolerance, known[pair.known], seen[pair.seen])
  }

  // Nothing is in two pairs, so two defects that one run saw are never taken for one.
  claim never_cross(result)

  // No two that could be a pair are both left out.
  claim leaves_no_pair(result, known, seen, tolerance)

  // No other way to pair them has more pairs.
  claim every other: List<Pair> {
    if is_pairing(other, known, seen, tolerance) { other.size <= result.size }
  }

  // None that has as many has a smaller sum of distances.
  claim every other: List<Pair> {
    if is_pairing(other, known, seen, tolerance) and other.size == result.size {
      total_distance(result, known, seen) <= total_distance(other, known, seen)
    }
  }

  // A run that saw just the known defects adds none, however close together they are.
  claim if agree(known, seen, tolerance) { result.size == seen.size }

  // A pair is worth this, less its distance. So one more pair outweighs all the distances together.
  full = seen.size * tolerance + 1
  pairs = pair_for_most_worth(known, seen, tolerance, full)
  proof none_is_better(pairs, known, seen, tolerance, full)
  proof none_is_left(pairs, known, seen, tolerance)
  proof all_are_paired(pairs, known, seen, tolerance)
  pairs
}

// Walks both lists from the upstream end. Each step either pairs the next two, or passes over the
// one that comes first along the pipe.
fn pair_for_most_worth(
  known: [Millimetres],
  seen: [Millimetres],
  tolerance: Millimetres,
  full: Int,
) -> List<Pair> {
  proved require is_in_order(known), is_in_order(seen)
  claim is_pairing(result, known, seen, tolerance) and never_cross(result)
  claim worth_of(result, known, seen, full) == most_worth(known, 0, seen, 0, tolerance, full)

  chosen = choose(known, seen, tolerance, full)
  var pairs = List<Pair>(), k: Size = 0
  for s, choices in chosen {
    invariant k <= known.size and never_cross(pairs)
    invariant every pair in pairs {
      pair.known < k and pair.seen < s and is_within(tolerance, known[pair.known], seen[pair.seen])
    }

    // No choice so far has cost anything.
    invariant worth_of(pairs, known, seen, full) + most_worth(known, k, seen, s, tolerance, full)
      == most_worth(known, 0, seen, 0, tolerance, full)

    proof too_far_upstream(known, choices.first, seen, s, tolerance, full)
    spec from = k
    k = max(k, choices.first)
    while choices.should_pair.get(k - choices.first) == some(false) and known[k] < seen[s] {
      invariant most_worth(known, k, seen, s, tolerance, full)
        == most_worth(known, from, seen, s, tolerance, full)

      k += 1
    }

    if choices.should_pair.get(k - choices.first) == some(true) {
      pairs.push(Pair { known: k, seen: s })
      k += 1
    }
  }

  pairs
}

// For one sighting, whether to pair it with each known defect that's within the tolerance, should
// the walk come to those two. `first` is the index of the first such defect.
data Choices { first: Size, should_pair: List<Bool> }

// Works back from the downstream end, so that it knows what the rest is worth after either choice.
fn choose(
  known: [Millimetres],
  seen: [Millimetres],
  tolerance: Millimetres,
  full: Int,
) -> List<Choices> {
  proved require is_in_order(known), is_in_order(seen)
  claim result.size == seen.size
  claim every s in 0..seen.size { are_right(result[s], known, seen, s, tolerance, full) }

  var chosen = List.filled(seen.size, Choices { first: 0, should_pair: [] })
  var later = Best { first: known.size, worths: [0] }
  for s in reverse 0..seen.size {
    // `later` has what the sightings that are done can be worth.
    invariant is_best(later, known, seen, s, tolerance, full)

    (choices, best) = choose_for(known, seen, s, tolerance, full, later)
    chosen[s] = choices
    later = best
  }

  chosen
}

// The most that one sighting and those after it can be worth, paired with the known defects from a
// given index on. Those before `first` are too far upstream to add anything.
data Best { first: Size, worths: List<Int> }

fn Best.from(self, k: Int) -> Int { @worths[max(k - @first, 0)] }

// `later` is for the next sighting.
fn choose_for(
  known: [Millimetres],
  seen: [Millimetres],
  s: Size,
  tolerance: Millimetres,
  full: Int,
  later: Best,
) -> (Choices, Best) {
  proved require is_in_order(known), s < seen.size
  proved require is_best(later, known, seen, s + 1, tolerance, full)
  claim are_right(result.0, known, seen, s, tolerance, full)
  claim is_best(result.1, known, seen, s, tolerance, full)

  sighting = seen[s]
  first = known.partition_point(position => position < sighting - tolerance)
  end = known.partition_point(position => position <= sighting + tolerance)

  var worth = later.from(end)
  var worths = List.filled(end - first + 1, worth), should_pair = List.filled(end - first, false)
  for k in reverse first..end {
    invariant worth == most_worth(known, k, seen, s, tolerance, full)
    invariant every at in k - first..worths.size {
      worths[at] == most_worth(known, first + at, seen, s, tolerance, full)
    }

    invariant every at in k - first..should_pair.size {
      should_pair[at] == is_best_paired(known, first + at, seen, s, tolerance, full)
    }

    if_paired = full - (known[k] - sighting).abs() + later.from(k + 1)
    if_passed = if known[k] < sighting { worth } else { later.from(k) }
    worth = max(if_paired, if_passed)
    worths[k - first] = worth
    should_pair[k - first] = if_paired >= if_passed
  }

  proof too_far_upstream(known, first, seen, s, tolerance, full)
  (Choices { first, should_pair }, Best { first, worths })
}

// Returns the sightings that are in no pair.
pub fn unpaired(seen: [Millimetres], pairs: [Pair]) -> List<Millimetres> {
  proved require pairs.all_distinct(pair => pair.seen),
    every pair in pairs { pair.seen < seen.size }
  claim result == left_out(seen, pairs.map(pair => pair.seen), seen.size)
  claim result.size == seen.size - pairs.size
  claim if is_in_order(seen) { is_in_order(result) }
  claim every position in result { seen.has(position) }

  spec paired = pairs.map(pair => pair.seen)
  var is_paired = List.filled(seen.size, false)
  for pair in pairs { is_paired[pair.seen] = true }
  prove every at in 0..seen.size { is_paired[at] == paired.has(at) }

  var left = List<Millimetres>()
  for at, position in seen {
    invariant left == left_out(seen, paired, at)

    if not is_paired[at] { left.push(position) }
  }

  proof picked_or_left_out(seen, paired, _ => true)
  left
}

// The positions before `end` whose indexes aren't picked.
pub spec fn left_out(positions: [Millimetres], picked: [Size], end: Int) -> [Millimetres] {
  if not (0 < end <= positions.size) { return [] }
  left_out(positions, picked, end - 1) + if picked.has(end - 1) { [] } else { [positions[end - 1]] }
}
