// Decides which of a run's sightings are of defects that are already known. Both lists hold the
// positions of one type of defect, in order along the pipe.
part proofs/pairing

import ./axis { Millimetres }

// An index in each list.
pub data Pair { known: Size, seen: Size }

// ## What a pairing has to be

pub spec fn is_in_order(positions: [Millimetres]) -> Bool {
  every a in 0..positions.size {
    every b in a..positions.size { positions[a] <= positions[b] }
  }
}

pub spec fn is_within(tolerance: Int, a: Int, b: Int) -> Bool { -tolerance <= a - b <= tolerance }

// Whether this is a way to pair the lists: the two of each pair are within the tolerance, and
// nothing is in two pairs. The pairs may be in any order, and may cross.
pub spec fn is_pairing(
  pairs: [Pair],
  known: [Millimetres],
  seen: [Millimetres],
  tolerance: Int,
) -> Bool {
  pairs.all_distinct(pair => pair.known)
    and pairs.all_distinct(pair => pair.seen)
    and every pair in pairs {
      pair.known < known.size
        and pair.seen < seen.size
        and is_within(tolerance, known[pair.known], seen[pair.seen])
    }
}

pub spec fn never_cross(pairs: [Pair]) -> Bool {
  every a in 0..pairs.size {
    every b in a + 1..pairs.size {
      pairs[a].known < pairs[b].known and pairs[a].seen < pairs[b].seen
    }
  }
}

spec fn distance_in(pair: Pair, known: [Millimetres], seen: [Millimetres]) -> Int {
  ((known.get(pair.known) else 0) - (seen.get(pair.seen) else 0)).abs()
}

spec fn total_distance(pairs: [Pair], known: [Millimetres], seen: [Millimetres]) -> Int {
  pairs.sum(pair => distance_in(pair, known, seen))
}

// Whether each two that could be a pair have at least one of them in a pair.
pub spec fn leaves_no_pair(
  pairs: [Pair],
  known: [Millimetres],
  seen: [Millimetres],
  tolerance: Int,
) -> Bool {
  every k in 0..known.size {
    every s in 0..seen.size {
      if is_within(tolerance, known[k], seen[s]) {
        any pair in pairs { pair.known == k or pair.seen == s }
      }
    }
  }
}

pub spec fn count_between(positions: [Millimetres], from: Int, to: Int) -> Int {
  positions.count(position => from <= position <= to)
}

// Whether the lists have the same defects one for one, give or take the tolerance.
spec fn agree(known: [Millimetres], seen: [Millimetres], tolerance: Int) -> Bool {
  known.size == seen.size
    and every at in 0..known.size { is_within(tolerance, known[at], seen[at]) }
}

// ## Finding the best one

// Makes as many pairs as it can, and then makes them as close as it can. Taking the nearest pairs
// first would be wrong: with a tolerance of 10, it pairs [0, 12] and [8, 20] as just 12 with 8, and
// scores two defects as three.
pub fn pair_up(known: [Millimetres], seen: [Millimetres], tolerance: Millimetres) -> List<Pair> {
  proved require is_in_order(known), is_in_order(seen)

  // The two of a pair are within the tolerance. Nothing is in two pairs, so two defects that one
  // run saw are never taken for one.
  claim is_pairing(result, known, seen, tolerance)

  // The pairs are in order along the pipe, in both lists.
  claim never_cross(result)

  // No two that could be a pair are both left out.
  claim leaves_no_pair(result, known, seen, tolerance)

  // No other way to pair them has more pairs.
  claim every other: List<Pair> {
    if is_pairing(other, known, seen, tolerance) { other.size <= result.size }
  }

  // None that has as many has a smaller sum of distances.
  claim every other: List<Pair> {
    if is_pairing(other, known, seen, tolerance) and other.size == result.size {
      total_distance(result, known, seen) <= total_distance(other, known, seen)
    }
  }

  // A run that saw just the known defects adds none, however close together they are.
  claim if agree(known, seen, tolerance) { result.size == seen.size }

  // One more pair is then worth more than all the distances together.
  walk = Walk { known, seen, tolerance, pair_worth: seen.size * tolerance + 1 }
  pairs = walk.best_pairs()
  proof none_is_better(walk, pairs)
  proof none_is_left(pairs, known, seen, tolerance)
  proof all_are_paired(pairs, known, seen, tolerance)
  pairs
}

// A walk goes down both lists from the upstream end, with `k` as its index in `known` and `s` in
// `seen`. Each step either pairs those two, or passes over the one that comes first along the pipe.
// A pair earns `pair_worth` less its distance, and the best walk is the one that earns the most.
data Walk { known: [Millimetres], seen: [Millimetres], tolerance: Millimetres, pair_worth: Int }

spec fn Walk.is_in_order(self) -> Bool { is_in_order(@known) and is_in_order(@seen) }

// Takes the walk, by the plan for each sighting.
fn Walk.best_pairs(self) -> List<Pair> {
  proved require @is_in_order()
  claim is_pairing(result, @known, @seen, @tolerance) and never_cross(result)
  claim @worth_of(result) == @most_worth(0, 0)

  plans = @plan_each_sighting()
  var pairs = List<Pair>(), k: Size = 0
  for s, plan in plans {
    invariant k <= @known.size and never_cross(pairs)
    invariant every pair in pairs {
      pair.known < k
        and pair.seen < s
        and is_within(@tolerance, @known[pair.known], @seen[pair.seen])
    }

    // No choice so far has cost anything.
    invariant @worth_of(pairs) + @most_worth(k, s) == @most_worth(0, 0)

    proof too_far_upstream(self, plan.first, s)
    spec from = k
    k = max(k, plan.first)
    while plan.should_pair.get(k - plan.first) == some(false) and @known[k] < @seen[s] {
      invariant @most_worth(k, s) == @most_worth(from, s)

      k += 1
    }

    if plan.should_pair.get(k - plan.first) == some(true) {
      pairs.push(Pair { known: k, seen: s })
      k += 1
    }
  }

  pairs
}

// For one sighting, whether to pair it with each known defect that's within the tolerance, should
// the walk come to those two. `first` is the index of the first such defect.
data Plan { first: Size, should_pair: List<Bool> }

// For one sighting, the most that the rest of the walk can earn from there, for each `k` that it
// may have reached. The known defects before `first` are too far upstream to add anything.
data WorthAhead { first: Size, worths: List<Int> }

fn WorthAhead.from(self, k: Int) -> Int { @worths[max(k - @first, 0)] }

// Works back from the downstream end, so that it knows what the rest is worth after either choice.
fn Walk.plan_each_sighting(self) -> List<Plan> {
  proved require @is_in_order()
  claim result.size == @seen.size
  claim every s in 0..@seen.size { @is_best_plan(result[s], s) }

  var plans = List.filled(@seen.size, Plan { first: 0, should_pair: [] })
  var ahead = WorthAhead { first: @known.size, worths: [0] }
  for s in reverse 0..@seen.size {
    // `ahead` has what the sightings that are done can be worth.
    invariant @is_worth_ahead(ahead, s)

    (plan, from_here) = @plan_sighting(s, ahead)
    plans[s] = plan
    ahead = from_here
  }

  plans
}

// Given what's ahead of the next sighting, returns this one's plan and what's ahead of it.
fn Walk.plan_sighting(self, s: Size, next: WorthAhead) -> (Plan, WorthAhead) {
  proved require is_in_order(@known), s < @seen.size, @is_worth_ahead(next, s + 1)
  claim @is_best_plan(result.0, s)
  claim @is_worth_ahead(result.1, s)

  sighting = @seen[s]
  first = @known.partition_point(position => position < sighting - @tolerance)
  end = @known.partition_point(position => position <= sighting + @tolerance)

  var worth = next.from(end)
  var worths = List.filled(end - first + 1, worth), should_pair = List.filled(end - first, false)
  for k in reverse first..end {
    invariant worth == @most_worth(k, s)
    invariant every at in k - first..worths.size { worths[at] == @most_worth(first + at, s) }
    invariant every at in k - first..should_pair.size {
      should_pair[at] == @is_best_paired(first + at, s)
    }

    if_paired = @pair_worth - (@known[k] - sighting).abs() + next.from(k + 1)
    if_passed = if @known[k] < sighting { worth } else { next.from(k) }
    worth = max(if_paired, if_passed)
    worths[k - first] = worth
    should_pair[k - first] = if_paired >= if_passed
  }

  proof too_far_upstream(self, first, s)
  (Plan { first, should_pair }, WorthAhead { first, worths })
}

// ## What's left out

// Returns the sightings that are in no pair.
pub fn unpaired(seen: [Millimetres], pairs: [Pair]) -> List<Millimetres> {
  proved require pairs.all_distinct(pair => pair.seen),
    every pair in pairs { pair.seen < seen.size }
  claim result == left_out(seen, pairs.map(pair => pair.seen), seen.size)
  claim result.size == seen.size - pairs.size
  claim if is_in_order(seen) { is_in_order(result) }
  claim every position in result { seen.has(position) }

  spec paired = pairs.map(pair => pair.seen)
  var is_paired = List.filled(seen.size, false)
  for pair in pairs { is_paired[pair.seen] = true }
  prove every at in 0..seen.size { is_paired[at] == paired.has(at) }

  var left = List<Millimetres>()
  for at, position in seen {
    invariant left == left_out(seen, paired, at)

    if not is_paired[at] { left.push(position) }
  }

  proof picked_or_left_out(seen, paired, _ => true)
  left
}

// The positions before `end` whose indexes aren't picked.
pub spec fn left_out(positions: [Millimetres], picked: [Size], end: Int) -> [Millimetres] {
  if not (0 < end <= positions.size) { return [] }
  left_out(positions, picked, end - 1) + if picked.has(end - 1) { [] } else { [positions[end - 1]] }
}
