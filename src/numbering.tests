test "equal items get one number, even if unequal ones have the same hash" (items: List<u8>) {
  found =
    of(items.map(item => u32.max_value() / (u32(item) % 5 + 1)), (a, b) => items[a] == items[b])
  distinct = Set.of(items).keys()
  expect found.firsts.map(at => items[at]) == distinct
  expect found.numbers.map(number => distinct[number]) == items
}

test "groups keep their members in order" {
  groups = Groups.of([2, 0, 2], 4)
  expect groups.members == [1, 0, 2] and groups.starts == [0, 1, 1, 3, 3]
}
