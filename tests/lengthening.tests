// set_types.tests has what becomes of level types that were set with `convert`.

import ../levels { Axis, SparseArray }
import ./helpers {
  AxisNumber, Cell, LayoutNumber, array_of, axis, cube, cube_in, cube_layouts, cube_orders,
  entries_of, expect_holds, in_every_layout, layouts_for, line_of, model_bytes, model_of, multiply,
  pairs_of, sales,
}

type Extra = Int where 0 <= it <= 12

fn longer_cube(number: AxisNumber, extra: Int) -> List<Axis> {
  cube.map(it => if it == cube[number] { axis(it.name, it.size + extra) } else { it })
}

test "lengthening any axis in any layout keeps just the same entries" (
  cells: List<Cell>,
  layout: LayoutNumber,
  number: AxisNumber,
  extra: Extra,
) {
  axes = longer_cube(number, extra)
  longer = cube_in(layout, cells).lengthen(axes[number].name, axes[number].size)
  expect longer.axes == axes and longer.layout() == cube_layouts[layout]
  expect_holds(longer, model_of(pairs_of(cells)))
}

test "the order is kept, and the chosen types change just when others are smaller" (
  cells: List<Cell>,
  number: AxisNumber,
  extra: Extra,
) {
  axes = longer_cube(number, extra)
  model = model_of(pairs_of(cells))
  coordinates = model.keys()
  for order in cube_orders {
    array = array_of(cube, pairs_of(cells)).reorder(order)
    longer = array.lengthen(axes[number].name, axes[number].size)
    least = layouts_for(order).map(layout => model_bytes(axes, coordinates, layout, 8)).min()
    is_still_least = model_bytes(axes, coordinates, array.layout(), 8) == least
    expect longer.bytes() == least
    expect longer.layout()
      == if is_still_least { array.layout() } else { longer.reorder(order).layout() }
    expect_holds(longer, model)
  }
}

test "a new day has no entries, and the old array doesn't have that day" {
  array = sales()
  longer = array.lengthen("day", 5)
  expect longer.axes == [axis("product", 3), axis("day", 5)] and longer.entries() == array.entries()
  expect array.layout() == [:dense("product"), :dense("day")] and array.bytes() == 104
  expect longer.layout() == array.layout() and longer.bytes() == 128
  expect longer.get([0, 4]) is none
  expect longer.get([0, 5]) fails :out_of_range("day", 5)
  expect array.get([0, 4]) fails :out_of_range("day", 4)
}

test "an axis order that was set is kept" {
  longer = sales().reorder(["day", "product"]).lengthen("product", 4)
  expect longer.axes == [axis("product", 4), axis("day", 4)]
  expect longer.entries() == sales().entries()
  expect longer.layout() == [:dense("day"), :dense("product")] and longer.bytes() == 136
}

test "new figures can be added once the sizes match" {
  figures = array_of([axis("product", 3), axis("day", 5)], [([0, 0], 1), ([1, 4], 7)])
  expect sales().plus(figures) fails :different_size("day")

  both = sales().lengthen("day", 5).plus(figures)
  expect both.entry_count() == 7 and both.total() == 23
  expect both.get([0, 0]) == 3 and both.get([1, 4]) == 7
}

test "a longer price list can be applied once the sizes match" {
  prices = line_of(axis("product", 4), [10, 20, 30, 40])
  expect sales().apply(prices, multiply) fails :different_size("product")
  expect entries_of(sales().lengthen("product", 4).apply(prices, multiply))
    == [([0, 0], 20), ([0, 1], 10), ([0, 3], 40), ([1, 1], 100), ([2, 2], 90), ([2, 3], 0)]
}

test "a lengthened array works as a table, and can be sliced back" {
  weeks = line_of(axis("day", 2), [0, 1]).lengthen("day", 4)
  week = axis("week", 2)
  expect sales().group("day", weeks, week) fails :no_group([0, 3])
  expect entries_of(sales().apply(weeks, multiply)) == [([0, 0], 0), ([0, 1], 1), ([1, 1], 5)]
  for array in in_every_layout(sales()) {
    longer = array.lengthen("day", 9)
    expect longer.slice("day", 0, 4).entries() == array.entries()
    expect longer.slice("day", 4, 9).entries() == [] and longer.slice_at("day", 8).entries() == []
    expect longer.sum_over(["day"]).entries() == array.sum_over(["day"]).entries()
  }
}

test "an unknown axis or a smaller size is refused, even if no entry would be cut off" {
  for array in [sales(), array_of<Int>(sales().axes, [])] {
    expect array.lengthen("store", 5) fails :unknown_axis("store")
    for size in [3, 0, -1, Int.min_value()] {
      expect array.lengthen("day", size) fails :smaller_size("day")
    }
  }

  expect array_of<Int>([], [([], 1)]).lengthen("", 1) fails :unknown_axis("")
}

test "the present size gives the same array back" {
  for array in [sales()] + in_every_layout(sales()) {
    same = array.lengthen("day", 4)
    expect same.axes == array.axes and same.entries() == array.entries()
    expect same.layout() == array.layout() and same.bytes() == array.bytes()
  }
}

test "a compressed axis is lengthened to 2^62 at no cost" {
  array = array_of([axis("user", 1000), axis("time", 1000)], [([5, 9], 1), ([999, 9], 2)])
  longer = array.lengthen("user", 1 << 62)
  for each in [array, longer] {
    expect each.layout() == [:compressed("time"), :compressed("user")] and each.bytes() == 80
  }

  expect longer.entries() == array.entries() and longer.get([(1 << 62) - 1, 9]) is none
}

test "a dense level that was chosen is compressed once that's smaller" {
  size = each(6, 1000, 1 << 40, 1 << 62, Int.max_value())
  longer = sales().lengthen("day", size)
  expect longer.layout() == [:dense("product"), :compressed("day")] and longer.bytes() == 136
  expect longer.entries() == sales().entries() and longer.get([2, size - 1]) is none
}

test "an axis with no indexes can be lengthened" {
  size = each(0, 1, 2, Int.max_value())
  longer = array_of<Int>([axis("a", 0), axis("b", 2)], []).lengthen("a", size)
  expect longer.axes == [axis("a", size), axis("b", 2)] and longer.entries() == []
}

test "an empty slice can be lengthened, and added to" {
  empty = sales().slice("day", 2, 2)
  expect empty.axes == [axis("product", 3), axis("day", 0)]
  expect empty.entries() == [] and empty.total() == 0

  sum = empty.lengthen("day", 4).plus(sales())
  expect sum.entries() == sales().entries()
  expect sum.layout() == [:dense("product"), :dense("day")] and sum.bytes() == 104
}

test "level types are kept in a tie, even if building would choose the others" {
  array = array_of([axis("a", 2), axis("b", 5)], [([0, 0], 1), ([0, 1], 1), ([0, 2], 1)])
  longer = array.lengthen("b", 6)
  rival = longer.reorder(["a", "b"])
  expect array.layout() == [:compressed("a"), :dense("b")] and longer.layout() == array.layout()
  expect rival.layout() == [:dense("a"), :compressed("b")] and rival.bytes() == longer.bytes()
}
