// Inserts several items into a list at once, and moves none of its own items more than once.

// Whether these could be the places of new items among `size` old ones.
pub spec fn are_places(places: [Int], size: Int) -> Bool {
  every a in 0..places.size {
    0 <= places[a] <= size and every b in a..places.size { places[a] <= places[b] }
  }
}

// Each new item goes before the old one at its place, or else at the end.
pub spec fn inserted<T: Exact>(items: [T], places: [Int], new: [T]) -> [T] {
  decreases places.size

  last = places.size - 1
  if not (0 <= last < new.size and 0 <= places[last] <= items.size) { return items }
  inserted(items[..places[last]], places[..last], new[..last]) + [new[last]] + items[places[last]..]
}

pub fn insert_all<T: Plain>(edit items: List<T>, places: [Int], new: [T]) {
  proved require new.size == places.size, are_places(places, items.size)
  claim items == inserted(old items, places, new)
  claim is_permutation(items, old items + new)

  proof nothing_is_lost(items, places, new)
  var end = items.size
  items.extend(new)
  for at, place in reverse places {
    invariant 0 <= end <= (old items).size and are_places(places[..at], end)
    invariant inserted(items[..end], places[..at], new[..at]) + items[end + at..]
      == inserted(old items, places, new)

    items.copy_items(place, place + at + 1, end - place)
    items[place + at] = new[at]
    end = place
  }
}

proof fn nothing_is_lost<T: Exact>(items: [T], places: [Int], new: [T]) {
  require new.size == places.size, are_places(places, items.size)
  claim is_permutation(inserted(items, places, new), items + new)
  decreases places.size

  last = places.size - 1
  if last >= 0 {
    nothing_is_lost(items[..places[last]], places[..last], new[..last])
  }
}
