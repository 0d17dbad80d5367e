test "each new item goes before the old one at its place, and ties keep their order" {
  var items: List<Int> = [10, 20, 30]
  insert_all(edit items, [0, 2, 2, 3], [1, 2, 3, 4])
  expect items == [1, 10, 20, 2, 3, 30, 4]
}
