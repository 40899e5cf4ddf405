expect every_order(0) == [[]]
expect every_order(3) == [[0, 1, 2], [0, 2, 1], [1, 0, 2], [1, 2, 0], [2, 0, 1], [2, 1, 0]]
expect Set.of(every_order(6)).size == 720

test "a full axis goes last and is dense, even if it was declared first" {
  // All 24 hours, for 3 of 1,000 sensors.
  columns = [List.filled_by(72, row => row % 24), List.filled_by(72, row => row / 24 * 100)]
  var counter = Counter.new(columns, 72)
  found = ranked_plans(edit counter, [24, 1000], 8)
  expect found.map(each => each.order) == [[1, 0], [0, 1]]
  expect found[0].kinds == [:compressed, :dense]
  expect found[0].bytes == (2 + 3) * 8 + 72 * 8 + 2 * 8
}

test "in a tie, the declared order is first" {
  var counter = Counter.new([[1, 2], [1, 2], [1, 2]], 2)
  expect ranked_plans(edit counter, [9, 9, 9], 8).map(each => each.order) == every_order(3)
}

test "past six axes, three orders are tried" {
  in_use = [3, 1, 7, 2, 6, 5, 4]
  var counter = Counter.new(in_use.map(count => List.filled_by(7, row => row % count)), 7)
  expect orders_to_try(edit counter, 7)
    == [[0, 1, 2, 3, 4, 5, 6], [1, 3, 0, 6, 5, 4, 2], [2, 4, 5, 6, 0, 3, 1]]
}
