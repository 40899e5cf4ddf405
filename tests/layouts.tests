import ./helpers {
  Cell, LayoutNumber, array_of, axis, cube, cube_in, cube_layouts, cube_orders, every_coordinate,
  expect_holds, layouts_for, model_bytes, model_of, pairs_of,
}

test "converting from any layout to any other keeps just the same entries" (
  cells: List<Cell>,
  from: LayoutNumber,
  to: LayoutNumber,
) {
  array = cube_in(from, cells).convert(cube_layouts[to])
  expect array.layout() == cube_layouts[to] and array.axes == cube
  expect_holds(array, model_of(pairs_of(cells)))
}

test "a zero survives a dense layout, whose empty slots don't become entries" {
  array = array_of(cube, [([1, 1, 1], 0)]).convert(cube_layouts[each(0..48)])
  expect_holds(array, model_of([([1, 1, 1], 0)]))
}

test "a layout's predicted and measured sizes are the model's" (
  cells: List<Cell>,
  to: LayoutNumber,
) {
  array = array_of(cube, pairs_of(cells))
  expected = model_bytes(cube, model_of(pairs_of(cells)).keys(), cube_layouts[to], 8)
  expect array.bytes_in(cube_layouts[to]) == expected
  expect array.convert(cube_layouts[to]).bytes() == expected
}

test "the chosen layout is the smallest, for each order and over them all" (cells: List<Cell>) {
  array = array_of(cube, pairs_of(cells))
  model = model_of(pairs_of(cells))
  coordinates = model.keys()
  expect array.bytes()
    == cube_layouts.map(layout => model_bytes(cube, coordinates, layout, 8)).min()
  for order in cube_orders {
    reordered = array.reorder(order)
    choices = layouts_for(order)
    expect choices.has(reordered.layout())
    expect reordered.bytes()
      == choices.map(layout => model_bytes(cube, coordinates, layout, 8)).min()
    expect_holds(reordered, model)
  }
}

test "a full array is dense throughout" {
  array = array_of(cube, every_coordinate(cube).map(at => (at, 1)))
  expect array.layout() == [:dense("x"), :dense("y"), :dense("z")]
  expect array.bytes() == 30 * 8 + 8
}

test "a layout has to name each axis once" {
  array = array_of(cube, [([0, 0, 0], 1)])
  expect array.reorder(["x", "y"]) fails :missing_axis("z")
  expect array.reorder(["x", "y", "w"]) fails :unknown_axis("w")
  expect array.convert([:dense("x"), :dense("y"), :compressed("x")]) fails :repeated_axis("x")
  expect array.bytes_in([]) fails :missing_axis("x")
}

test "a layout that's too large is refused before it's built" {
  array = array_of([axis("a", 1 << 50), axis("b", 1 << 50)], [([5, 6], 1)])
  expect array.bytes_in([:dense("a"), :dense("b")]) is none
  expect array.convert([:dense("a"), :dense("b")]) fails :too_large
  expect array.convert([:compressed("a"), :dense("b")]) fails :too_large

  small = array.bytes()
  expect array.convert(array.layout(), max_bytes: small).bytes() == small
  expect array.convert(array.layout(), max_bytes: small - 1) fails :too_large
}

test "an axis with no indexes can be dense" {
  array = array_of<Int>([axis("a", 0), axis("b", 2)], []).convert([:dense("a"), :dense("b")])
  expect array.entries() == [] and array.bytes() == 2 * 8 + 8
}
