// Decides which of a run's sightings are of defects that are already known. Both lists hold the
// positions of one type of defect, in order along the pipe.
part proofs/pairing

import ./axis { Millimetres }

// An index in each list.
pub data Pair { known: Size, seen: Size }

pub spec fn is_in_order(positions: [Millimetres]) -> Bool {
  every a in 0..positions.size {
    every b in a..positions.size { positions[a] <= positions[b] }
  }
}

pub spec fn is_within(tolerance: Int, a: Int, b: Int) -> Bool { -tolerance <= a - b <= tolerance }

// Whether this is a way to pair the lists: the two of each pair are within the tolerance, and
// nothing is in two pairs. The pairs may be in any order, and may cross.
pub spec fn is_pairing(
  pairs: [Pair],
  known: [Millimetres],
  seen: [Millimetres],
  tolerance: Int,
) -> Bool {
  pairs.all_distinct(pair => pair.known)
    and pairs.all_distinct(pair => pair.seen)
    and every pair in pairs {
      pair.known < known.size
        and pair.seen < seen.size
        and is_within(tolerance, known[pair.known], seen[pair.seen])
    }
}

spec fn distance_in(pair: Pair, known: [Millimetres], seen: [Millimetres]) -> Int {
  ((known.get(pair.known) else 0) - (seen.get(pair.seen) else 0)).abs()
}

spec fn total_distance(pairs: [Pair], known: [Millimetres], seen: [Millimetres]) -> Int {
  pairs.sum(pair => distance_in(pair, known, seen))
}

pub spec fn leaves_no_pair(
  pairs: [Pair],
  known: [Millimetres],
  seen: [Millimetres],
  tolerance: Int,
) -> Bool {
  every k in 0..known.size {
    every s in 0..seen.size {
      if is_within(tolerance, known[k], seen[s]) {
        any pair in pairs { pair.known == k or pair.seen == s }
      }
    }
  }
}

pub spec fn count_between(positions: [Millimetres], from: Int, to: Int) -> Int {
  positions.count(position => from <= position <= to)
}

// Whether the lists have the same defects one for one, give or take the tolerance.
spec fn agree(known: [Millimetres], seen: [Millimetres], tolerance: Int) -> Bool {
  known.size == seen.size
    and every at in 0..known.size { is_within(tolerance, known[at], seen[at]) }
}

// Walks both lists from the upstream end. Taking the nearest pairs first would be wrong: with a
// tolerance of 10, it pairs [0, 12] and [8, 20] as just 12 with 8, and scores two defects as three.
pub fn pair_up(known: [Millimetres], seen: [Millimetres], tolerance: Millimetres) -> List<Pair> {
  // The two of a pair are within the tolerance.
  claim every pair in result {
    pair.known < known.size
      and pair.seen < seen.size
      and is_within(tolerance, known[pair.known], seen[pair.seen])
  }

  // Nothing is in two pairs, so two defects that one run saw are never taken for one.
  claim every a in 0..result.size {
    every b in a + 1..result.size {
      result[a].known < result[b].known and result[a].seen < result[b].seen
    }
  }

  // No two that could be a pair are both left out.
  claim if is_in_order(known) and is_in_order(seen) {
    leaves_no_pair(result, known, seen, tolerance)
  }

  // No other way to pair them has more pairs.
  claim if is_in_order(known) and is_in_order(seen) {
    every other: List<Pair> {
      if is_pairing(other, known, seen, tolerance) { other.size <= result.size }
    }
  }

  // None that has as many has a smaller sum of distances.
  claim if is_in_order(known) and is_in_order(seen) {
    every other: List<Pair> {
      if is_pairing(other, known, seen, tolerance) and other.size == result.size {
        total_distance(result, known, seen) <= total_distance(other, known, seen)
      }
    }
  }

  // A run that saw just the known defects adds none, however close together they are.
  claim if agree(known, seen, tolerance) { result.size == seen.size }

  var pairs = List<Pair>(), next_known: Size = 0, next_seen: Size = 0
  while next_known < known.size and next_seen < seen.size {
    // Something that was passed over can only be near one that's in a pair, or is about to be.
    invariant if is_in_order(known) and is_in_order(seen) {
      every k in 0..known.size {
        every s in 0..seen.size {
          if (k < next_known or s < next_seen) and is_within(tolerance, known[k], seen[s]) {
            (any pair in pairs { pair.known == k or pair.seen == s })
              or (k == next_known and is_only_match(known, k, seen, next_seen, tolerance))
              or (s == next_seen and is_only_match(seen, s, known, next_known, tolerance))
          }
        }
      }
    }

    // No choice so far has cost a pair.
    invariant if is_in_order(known) and is_in_order(seen) {
      pairs.size + most_from(known, next_known, seen, next_seen, tolerance)
        == most_from(known, 0, seen, 0, tolerance)
    }

    if is_near(known, next_known, seen, next_seen, tolerance)
        and not has_better_match(known, next_known, seen, next_seen, tolerance)
        and not has_better_match(seen, next_seen, known, next_known, tolerance) {
      pairs.push(Pair { known: next_known, seen: next_seen })
      next_known += 1
      next_seen += 1
    } else if known[next_known] < seen[next_seen] {
      next_known += 1
    } else {
      next_seen += 1
    }
  }

  prove every other: List<Pair> {
    if is_in_order(known) and is_in_order(seen) and is_pairing(other, known, seen, tolerance) {
      other.size <= pairs.size
    }
  } by {
    none_has_more(other, known, 0, seen, 0, tolerance)
  }

  pairs
}

// Returns the sightings that are in no pair.
pub fn unpaired(seen: [Millimetres], pairs: [Pair]) -> List<Millimetres> {
  proved require pairs.all_distinct(pair => pair.seen),
    every pair in pairs { pair.seen < seen.size }
  claim result == left_out(seen, pairs.map(pair => pair.seen), seen.size)
  claim result.size == seen.size - pairs.size
  claim every position in result { seen.has(position) }

  spec paired = pairs.map(pair => pair.seen)
  var is_paired = List.filled(seen.size, false)
  for pair in pairs { is_paired[pair.seen] = true }
  prove every at in 0..seen.size { is_paired[at] == paired.has(at) }

  var left = List<Millimetres>()
  for at, position in seen {
    invariant left == left_out(seen, paired, at)

    if not is_paired[at] { left.push(position) }
  }

  proof picked_or_left_out(seen, paired, _ => true)
  left
}

// The positions before `end` whose indexes aren't picked.
pub spec fn left_out(positions: [Millimetres], picked: [Size], end: Int) -> [Millimetres] {
  if not (0 < end <= positions.size) { return [] }
  left_out(positions, picked, end - 1) + if picked.has(end - 1) { [] } else { [positions[end - 1]] }
}

// Whether both `ours[at]` and `theirs[other]` exist, and are within the tolerance.
fn is_near(
  ours: [Millimetres],
  at: Size,
  theirs: [Millimetres],
  other: Size,
  tolerance: Millimetres,
) -> Bool {
  at < ours.size and other < theirs.size and (ours[at] - theirs[other]).abs() <= tolerance
}

// Whether `theirs[other]` is near `ours[at]`, and not near the one after that.
fn is_only_match(
  ours: [Millimetres],
  at: Size,
  theirs: [Millimetres],
  other: Size,
  tolerance: Millimetres,
) -> Bool {
  is_near(ours, at, theirs, other, tolerance)
    and not is_near(ours, at + 1, theirs, other, tolerance)
}

// Whether the one after `theirs[other]` is closer to `ours[at]`, and has no other partner. Waiting
// for it then costs no pair.
fn has_better_match(
  ours: [Millimetres],
  at: Size,
  theirs: [Millimetres],
  other: Size,
  tolerance: Millimetres,
) -> Bool {
  is_only_match(ours, at, theirs, other + 1, tolerance)
    and (ours[at] - theirs[other + 1]).abs() < (ours[at] - theirs[other]).abs()
}
