import ../levels { Value }
import ./helpers {
  Cell, LayoutNumber, array_of, axis, cube, cube_in, cube_layouts, entries_of, expect_holds,
  model_of, pairs_of,
}

test "summing any layout over any axes gives the model's sums" (
  cells: List<Cell>,
  layout: LayoutNumber,
) {
  array = cube_in(layout, cells)
  for bits in 0..8 {
    kept = [0, 1, 2].filter(number => (bits >> number) & 1 == 1)
    names = [2, 0, 1].filter(number => not kept.has(number)).map(number => cube[number].name)
    sums = array.sum_over(names)
    expect sums.axes == kept.map(number => cube[number])
    expect_holds(
      sums,
      model_of(pairs_of(cells).map(((at, value)) => (kept.map(n => at[n]), value))),
    )
  }

  expect array.total() == cells.sum(cell => Int(cell.value))
}

test "rounding doesn't depend on the layout" {
  // In order of coordinates, the 1 is lost. With y outermost, it would be added last and kept.
  array = array_of(cube, [([1, 0, 0], -1e16), ([0, 0, 0], 1e16), ([0, 1, 0], 1.0)])
    .convert(cube_layouts[each(0..48)])
  expect array.sum_over(["y", "x"]).get([0]) == 0.0
  expect array.total() == 0.0
}

test "a sum that doesn't fit is refused in every layout" {
  array = array_of(cube, [([0, 0, 0], Int.max_value()), ([0, 1, 0], 1), ([1, 0, 0], -1)])
    .convert(cube_layouts[each(0..48)])
  expect array.sum_over(["x"]).get([0, 0]) == Int.max_value() - 1
  expect array.sum_over(["x", "y"]) fails :overflow
  expect array.total() fails :overflow
}

test "an enormous array is summed without being expanded" {
  huge = 1 << 62
  array =
    array_of([axis("a", huge), axis("b", huge)], [([0, huge - 1], 1), ([huge - 1, huge - 1], 2)])
  expect array.sum_over(["a"]).get([huge - 1]) == 3
}

test "the axes to sum over have to exist, and be different" {
  array = array_of(cube, [([0, 0, 0], 1)])
  expect array.sum_over(["w"]) fails :unknown_axis("w")
  expect array.sum_over(["x", "x"]) fails :repeated_axis("x")
}

test "names that differ only in case are different axes" {
  array = array_of([axis("day", 2), axis("Day", 3)], [([0, 2], 1), ([1, 2], 5)])
  expect entries_of(array.sum_over(["day"])) == [([2], 6)]
  expect entries_of(array.sum_over(["Day"])) == [([0], 1), ([1], 5)]
  expect array.sum_over(["DAY"]) fails problem and "{problem}" == "there's no axis named DAY"
}

data Warmest { degrees: Int }

Warmest is Value {
  stored_bytes = 8
  zero = Warmest { degrees: 0 }
  fn plus(self, other: Warmest) -> Warmest? { Warmest { degrees: max(@degrees, other.degrees) } }
}

test "a total adds nothing but the entries" {
  winter =
    array_of([axis("day", 2)], [([0], Warmest { degrees: -5 }), ([1], Warmest { degrees: -3 })])
  expect winter.total() == Warmest { degrees: -3 }
  expect array_of([axis("i", 2)], [([0], -0.0)]).total().bits() == (-0.0).bits()
}

// A sum of these shows any value that's added, left out or moved, even the zero.
data Trail { hash: Int }

Trail is Value {
  stored_bytes = 8
  zero = Trail { hash: 1 }
  fn plus(self, other: Trail) -> Trail? { Trail { hash: (@hash * 31 + other.hash) % 1_000_003 } }
}

test "a total is the sum over every axis, or zero if that has no entry" (
  cells: List<Cell>,
  layout: LayoutNumber,
) {
  array = array_of(cube, pairs_of(cells).map(((at, hash)) => (at, Trail { hash })))
    .convert(cube_layouts[layout])
  expect array.total() == (array.sum_over(["x", "y", "z"]).get([]) else Trail.zero)
}
