import ../levels { SparseArray }
import ./helpers {
  Cell, LayoutNumber, Model, array_of, axis, cube, cube_in, entries_of, every_coordinate,
  expect_holds, in_every_layout, line_of, model_of, multiply, pairs_of, sales, table_in,
  table_shapes,
}

fn prices() -> SparseArray<F64> { line_of(axis("product", 3), [2.5, 4.0]) }

expect table_shapes.size == 16 and in_every_layout(sales()).size == 8

test "the rule sees each entry once, in order, with what's in the table at its own indexes" (
  cells: List<Cell>,
  layout: LayoutNumber,
  table_cells: List<Cell>,
  table_layout: LayoutNumber,
) {
  array = cube_in(layout, cells)
  ours = model_of(pairs_of(cells))
  for shape in table_shapes {
    theirs = model_of(pairs_of(table_cells).map(((at, value)) => (shape.map(n => at[n]), value)))
    var seen = List<(Int, Int?)>()
    products = array.apply(table_in(table_layout, shape, theirs), (value, found) => {
      seen.push((value, found))
      multiply(value, found)
    })

    var expected = Model(), expected_calls = List<(Int, Int?)>()
    for at in every_coordinate(cube) {
      value = ours.get(at) else continue
      found = theirs.get(shape.map(n => at[n]))
      expected_calls.push((value, found))
      if found is some(factor) { expected[at] = value * factor }
    }

    expect seen == expected_calls
    expect products.axes == cube and products.layout() == products.candidates()[0].layout
    expect_holds(products, expected)
  }
}

test "a price list is applied in every layout, and a product without a price looks up none" {
  for array in in_every_layout(sales()) {
    for table in in_every_layout(prices()) {
      var seen = List<F64?>()
      revenue = array.apply(table, (count, price) => {
        seen.push(price)
        some(F64(count) * (try price))
      })

      expect entries_of(revenue) == [([0, 0], 5.0), ([0, 1], 2.5), ([0, 3], 10.0), ([1, 1], 20.0)]
      expect seen == [2.5, 2.5, 2.5, 4.0, none, none]
    }
  }
}

data NoPrice { count: Int }

test "the rule's failure is passed on, and it isn't called again" {
  for array in in_every_layout(sales()) {
    for table in in_every_layout(prices()) {
      var calls = 0
      expect array.apply(table, (count, price) => {
        calls += 1
        some(F64(count) * (price else fail NoPrice { count }))
      }) fails NoPrice { count: 3 }

      expect calls == 5
    }
  }
}

test "every entry looks up the value of a table that has no axes" {
  for array in in_every_layout(sales()) {
    expect entries_of(array.apply(array_of<Int>([], [([], 10)]), multiply))
      == [([0, 0], 20), ([0, 1], 10), ([0, 3], 40), ([1, 1], 50), ([2, 2], 30), ([2, 3], 0)]
    expect array.apply(array_of<Int>([], []), multiply).entry_count() == 0
  }
}

test "an array that has no axes can look up a value too" {
  expect array_of<Int>([], [([], 3)]).apply(array_of<Int>([], [([], 10)]), multiply).get([]) == 30
}

test "a rule that always answers makes no entry where the array had none" {
  full = line_of(axis("day", 4), [1, 1, 1, 1])
  for array in in_every_layout(sales()) {
    expect array.apply(full, (_, _) => some(7)).entries().map(entry => entry.at)
      == array.entries().map(entry => entry.at)
  }
}

test "a table that doesn't fit is refused, even if there are no entries" {
  longer = line_of(axis("day", 5), [1])
  wider = array_of([axis("day", 4), axis("store", 2)], [([0, 0], 1)])
  for array in in_every_layout(sales()) + in_every_layout(array_of<Int>(sales().axes, [])) {
    var calls = 0
    for table in in_every_layout(longer) {
      expect array.apply(table, (count, _) => {
        calls += 1
        some(count)
      }) fails :different_size("day")
    }

    for table in in_every_layout(wider) {
      expect array.apply(table, multiply) fails :unknown_axis("store")
    }

    expect calls == 0
  }
}

test "combining and adding still need the same axes" {
  table = line_of(axis("day", 4), [1, 1, 1, 1])
  expect sales().plus(table) fails :unknown_axis("product")
  expect sales().combine(table, (ours, _) => ours) fails :unknown_axis("product")
}

test "a table isn't repeated along an enormous axis" {
  last = (1 << 62) - 1
  array = array_of([axis("user", 1 << 62), axis("time", 1 << 62)], [([5, 9], 1), ([last, 9], 2)])
  table = array_of([axis("user", 1 << 62)], [([5], 7), ([last], 7)])
  expect entries_of(array.apply(table, multiply)) == [([5, 9], 7), ([last, 9], 14)]
}
