import ./helpers {
  Cell, LayoutNumber, Model, array_of, axis, cube, cube_in, every_coordinate, expect_holds,
  model_of, pairs_of,
}

test "adding two arrays in any layouts is like building one from all their entries" (
  left: List<Cell>,
  left_layout: LayoutNumber,
  right: List<Cell>,
  right_layout: LayoutNumber,
) {
  sum = cube_in(left_layout, left).plus(cube_in(right_layout, right))
  expect_holds(sum, model_of(pairs_of(left + right)))
}

test "decide sees each coordinate in use once, in order, and only its answers are kept" (
  left: List<Cell>,
  left_layout: LayoutNumber,
  right: List<Cell>,
  right_layout: LayoutNumber,
) {
  var seen = List<(Int?, Int?)>()
  products = cube_in(left_layout, left).combine(cube_in(right_layout, right), (a, b) => {
    seen.push((a, b))
    some((try a) * (try b))
  })

  ours = model_of(pairs_of(left))
  theirs = model_of(pairs_of(right))
  var expected = Model(), expected_calls = List<(Int?, Int?)>()
  for at in every_coordinate(cube) {
    if ours.has(at) or theirs.has(at) { expected_calls.push((ours.get(at), theirs.get(at))) }
    if ours.has(at) and theirs.has(at) { expected[at] = ours[at] * theirs[at] }
  }

  expect seen == expected_calls
  expect_holds(products, expected)
}

test "axes are matched by name, and the result has the first array's" (
  left: List<Cell>,
  right: List<Cell>,
) {
  rotated = pairs_of(right).map(((at, value)) => ([at[2], at[0], at[1]].list(), value))
  sum = array_of(cube, pairs_of(left)).plus(array_of([cube[2], cube[0], cube[1]], rotated))
  expect sum.axes == cube
  expect_holds(sum, model_of(pairs_of(left + right)))
}

test "the two arrays and the result may hold different types" {
  counts = array_of(cube, [([0, 0, 0], 3), ([1, 1, 1], 2)])
  prices = array_of(cube, [([0, 0, 0], 1.5)])
  takings = counts.combine(prices, (count, price) => some(F64(try count) * (try price)))
  expect takings.entry_count() == 1 and takings.get([0, 0, 0]) == 4.5
}

data Clash {}

test "a failure in decide is passed on" {
  array = array_of(cube, [([0, 0, 0], 1), ([1, 1, 1], 2)])
  expect array.combine(array, (ours, _) => if ours == 2 {
    fail Clash {}
  } else {
    ours
  }) fails Clash {}
}

test "arrays with different axes are refused" {
  array = array_of(cube, [([0, 0, 0], 1)])
  expect array.plus(array.slice("z", 0, 4)) fails :different_size("z")
  expect array.plus(array.sum_over(["z"])) fails :unknown_axis("z")
  expect array.sum_over(["z"]).plus(array) fails :missing_axis("z")
}

test "enormous arrays are added without being expanded, unless a sum doesn't fit" {
  axes = [axis("a", 1 << 62), axis("b", 1 << 62)]
  half = array_of(axes, [([7, 1 << 61], 1 << 61)])
  whole = half.plus(half)
  expect whole.get([7, 1 << 61]) == 1 << 62
  expect whole.plus(whole) fails :overflow
}
