fn paired(known: [Millimetres], seen: [Millimetres]) -> List<(Int, Int)> {
  pair_up(known, seen, 10).map(pair => (known[pair.known], seen[pair.seen]))
}

test "the tolerance includes its limit" {
  expect paired([100], [each(90, 100, 110)]).size == 1
  expect paired([100], [each(89, 111)]).is_empty()
}

test "a run whose distances have all drifted is paired in full" {
  expect paired([0, 12], [8, 20]) == [(0, 8), (12, 20)]
}

test "of several candidates, the closest is taken" {
  expect paired([100], [92, 99, 108]) == [(100, 99)]
  expect paired([92, 99, 108], [100]) == [(99, 100)]
}

// Tries every way of pairing them, and returns the most pairs with their smallest sum of distances.
fn best_of_all(known: [Millimetres], seen: [Millimetres], tolerance: Int) -> (Int, Int) {
  first = known.first() else return (0, 0)
  var best = best_of_all(known[1..], seen, tolerance)
  for at, position in seen {
    distance = (position - first).abs()
    if distance > tolerance { continue }
    var others = copy seen
    _ = others.remove(at)
    (count, total) = best_of_all(known[1..], others, tolerance)
    if count + 1 > best.0 or (count + 1 == best.0 and total + distance < best.1) {
      best = (count + 1, total + distance)
    }
  }

  best
}

// Every list in order, of up to four positions from 0 to 4.
fn small_lists() -> List<List<Millimetres>> {
  var lists: List<List<Millimetres>> = [[]], at = 0
  while at < lists.size {
    shorter = copy lists[at]
    if shorter.size < 4 {
      for position in (shorter.last() else 0)..5 { lists.push(shorter + [position]) }
    }

    at += 1
  }

  lists
}

test "no other pairing has more pairs, or as many with a smaller sum of distances" {
  (lists, tolerance) = (small_lists(), each(0..3))
  for known in lists {
    for seen in lists {
      pairs = pair_up(known, seen, tolerance)
      total = pairs.sum(pair => (known[pair.known] - seen[pair.seen]).abs())
      expect (known, seen, (pairs.size, total))
        == (known, seen, best_of_all(known, seen, tolerance))
    }
  }
}

test "what's unpaired is the sightings that are in no pair" {
  seen: List<Millimetres> = [5, 92, 99, 99, 300]
  expect unpaired(seen, pair_up([100, 300], seen, 10)) == [5, 92, 99]
  expect unpaired(seen, []) == seen
}
