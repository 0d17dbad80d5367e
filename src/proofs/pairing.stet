// Why no pairing has more pairs than `pair_up`'s, and how to count what a pairing leaves out.
part of pairing

// How many pairs come from `known[k..]` and `seen[s..]`, if the first two are paired whenever they
// can be.
spec fn most_from(
  known: [Millimetres],
  k: Int,
  seen: [Millimetres],
  s: Int,
  tolerance: Int,
) -> Int {
  claim result >= 0
  decreases known.size - k + seen.size - s

  if not (0 <= k < known.size and 0 <= s < seen.size) { return 0 }
  if is_within(tolerance, known[k], seen[s]) {
    1 + most_from(known, k + 1, seen, s + 1, tolerance)
  } else if known[k] < seen[s] {
    most_from(known, k + 1, seen, s, tolerance)
  } else {
    most_from(known, k, seen, s + 1, tolerance)
  }
}

// If the first two are within the tolerance, any pairing can be made to pair them: should each have
// another partner, those partners are within the tolerance too, and can be paired instead.
proof fn none_has_more(
  pairs: [Pair],
  known: [Millimetres],
  k: Int,
  seen: [Millimetres],
  s: Int,
  tolerance: Int,
) {
  require is_in_order(known), is_in_order(seen), is_pairing(pairs, known, seen, tolerance)
  require 0 <= k, 0 <= s, every pair in pairs { pair.known >= k and pair.seen >= s }
  claim pairs.size <= most_from(known, k, seen, s, tolerance)
  decreases known.size - k + seen.size - s

  if pairs.size == 0 { return }
  if is_within(tolerance, known[k], seen[s]) {
    of_known = pairs.find_where(pair => pair.known == k)
    of_seen = pairs.find_where(pair => pair.seen == s)
    if of_known is some(a) and of_seen is some(b) and a != b {
      partners = Pair { known: pairs[b].known, seen: pairs[a].seen }
      none_has_more(
        pairs.with_item_at(a, partners).without(b),
        known,
        k + 1,
        seen,
        s + 1,
        tolerance,
      )
    } else {
      none_has_more(
        pairs.without(of_known else of_seen else 0),
        known,
        k + 1,
        seen,
        s + 1,
        tolerance,
      )
    }
  } else if known[k] < seen[s] {
    none_has_more(pairs, known, k + 1, seen, s, tolerance)
  } else {
    none_has_more(pairs, known, k, seen, s + 1, tolerance)
  }
}

proof fn picked_or_left_out(positions: [Millimetres], picked: [Size], counts: fn(Int) -> Bool) {
  require picked.all_distinct(at => at), every at in picked { at < positions.size }
  claim picked.count(at => counts(positions[at]))
      + left_out(positions, picked, positions.size).count(counts)
    == positions.count(counts)

  prove every end in 0..=positions.size {
    picked.count(at => at < end and counts(positions[at]))
        + left_out(positions, picked, end).count(counts)
      == positions[..end].count(counts)
  } by {
    picked_or_left_out_before(positions, picked, end, counts)
  }
}

proof fn picked_or_left_out_before(
  positions: [Millimetres],
  picked: [Size],
  end: Int,
  counts: fn(Int) -> Bool,
) {
  require picked.all_distinct(at => at), every at in picked { at < positions.size }
  require 0 <= end <= positions.size
  claim picked.count(at => at < end and counts(positions[at]))
      + left_out(positions, picked, end).count(counts)
    == positions[..end].count(counts)

  if end == 0 { return }
  picked_or_left_out_before(positions, picked, end - 1, counts)
  if picked.find_where(at => at == end - 1) is some(found) {
    count_differs_at(
      picked,
      found,
      at => at < end and counts(positions[at]),
      at => at < end - 1 and counts(positions[at]),
    )
  }
}

// Each sighting in a stretch is either unpaired, or has a known defect of its own nearby.
pub proof fn each_has_its_own(
  pairs: [Pair],
  known: [Millimetres],
  seen: [Millimetres],
  tolerance: Millimetres,
  from: Int,
  to: Int,
) {
  require is_pairing(pairs, known, seen, tolerance)
  claim count_between(seen, from, to)
    <= count_between(known, from - tolerance, to + tolerance) + count_between(
      left_out(seen, pairs.map(pair => pair.seen), seen.size),
      from - tolerance,
      to + tolerance,
    )

  picked_or_left_out(seen, pairs.map(pair => pair.seen), at => from <= at <= to)
  picked_or_left_out(
    known,
    pairs.map(pair => pair.known),
    at => from - tolerance <= at <= to + tolerance,
  )
  prove pairs.count(pair => from <= seen[pair.seen] <= to)
    <= pairs.count(pair => from - tolerance <= known[pair.known] <= to + tolerance)
}

proof fn left_out_has(positions: [Millimetres], picked: [Size], end: Int) {
  require 0 <= end <= positions.size
  claim every position in left_out(positions, picked, end) {
    any at in 0..end { positions[at] == position and not picked.has(at) }
  }
}

// If a sighting is unpaired, then the run also saw each known defect that's near it.
pub proof fn neighbours_were_seen(
  pairs: [Pair],
  known: [Millimetres],
  seen: [Millimetres],
  tolerance: Millimetres,
  from: Int,
) {
  require is_pairing(pairs, known, seen, tolerance)
  require leaves_no_pair(pairs, known, seen, tolerance)

  spec fresh =
    count_between(left_out(seen, pairs.map(pair => pair.seen), seen.size), from, from + tolerance)
  claim fresh == 0
    or count_between(known, from, from + tolerance) + fresh
      <= count_between(seen, from - tolerance, from + 2 * tolerance)

  if fresh == 0 { return }
  to = from + tolerance
  (paired_known, paired_seen) = (pairs.map(pair => pair.known), pairs.map(pair => pair.seen))
  left_out_has(seen, paired_seen, seen.size)
  left_out_has(known, paired_known, known.size)
  prove any s in 0..seen.size { from <= seen[s] <= to and not paired_seen.has(s) }
  prove every k in 0..known.size {
    if from <= known[k] <= to { paired_known.has(k) }
  }

  prove count_between(left_out(known, paired_known, known.size), from, to) == 0
  picked_or_left_out(known, paired_known, at => from <= at <= to)
  picked_or_left_out(seen, paired_seen, at => from - tolerance <= at <= to + tolerance)
  prove pairs.count(pair => from <= known[pair.known] <= to)
    <= pairs.count(pair => from - tolerance <= seen[pair.seen] <= to + tolerance)
}
