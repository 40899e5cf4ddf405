// Every size and every choice of layout has to use the price of the array's own type of value.

import ../levels { LevelType, SparseArray, Value }
import ./helpers {
  Cell, array_of, axis, cube, cube_layouts, cube_orders, layouts_for, model_bytes, pairs_of,
}

data Cheap {}

Cheap is Value {
  stored_bytes = 1
  zero = Cheap {}
  fn plus(self, _other: Cheap) -> Cheap? { self }
}

data Costly {}

Costly is Value {
  stored_bytes = 100
  zero = Costly {}
  fn plus(self, _other: Costly) -> Costly? { self }
}

// Checks that an array's size is the model's, and that none of these layouts is smaller.
fn expect_smallest<T: Value>(array: SparseArray<T>, price: Int, rivals: [List<LevelType>]) {
  coordinates = array.entries().map(entry => entry.at)
  expect array.bytes() == model_bytes(array.axes, coordinates, array.layout(), price)
  expect array.bytes()
    == rivals.map(layout => model_bytes(array.axes, coordinates, layout, price)).min()
}

fn expect_priced_at<T: Value>(cells: [Cell], value: T, price: Int) {
  coordinates = pairs_of(cells).map(((at, _)) => at)
  array = array_of(cube, coordinates.map(at => (at, value)))
  expect_smallest(array, price, cube_layouts)
  expect_smallest(array.plus(array), price, cube_layouts)
  for order in cube_orders {
    expect_smallest(array.reorder(order), price, layouts_for(order))
  }

  for candidate in array.candidates() {
    expect candidate.bytes == model_bytes(cube, coordinates, candidate.layout, price)
  }

  for layout in cube_layouts {
    bytes = model_bytes(cube, coordinates, layout, price)
    expect array.bytes_in(layout) == bytes
    expect array.convert(layout, max_bytes: bytes).bytes() == bytes
    expect array.convert(layout, max_bytes: bytes - 1) fails :too_large
  }
}

test "sizes and picks are the model's, at each type's price" (cells: List<Cell>) {
  set_time_limit(120s)
  expect_priced_at(cells, 1, 8)
  expect_priced_at(cells, 1.0, 8)
  expect_priced_at(cells, Cheap {}, 1)
  expect_priced_at(cells, Costly {}, 100)
}

fn one_of<T: Value>(size: Int, value: T) -> SparseArray<T> {
  array_of([axis("i", size)], [([0], value)])
}

test "the price decides whether empty slots are worth it" {
  expect one_of(20, 1).layout() == [:compressed("i")]
  expect one_of(20, Cheap {}).layout() == [:dense("i")]
  expect one_of(20, Cheap {}).reorder(["i"]).layout() == [:dense("i")]

  expect one_of(2, 1).layout() == [:dense("i")]
  expect one_of(2, Costly {}).layout() == [:compressed("i")]
  expect one_of(2, Costly {}).reorder(["i"]).layout() == [:compressed("i")]
}

test "slices and combinations are laid out at the price of their own values" {
  expect one_of(20, Costly {}).slice("i", 0, 2).layout() == [:compressed("i")]
  cheap = one_of(20, 1).combine(one_of(20, 1), (_, _) => some(Cheap {}))
  expect cheap.layout() == [:dense("i")] and cheap.bytes() == 20 + 8
}

test "lengthening uses the price to choose level types, and to measure them against a limit" {
  chosen = one_of(4, Cheap {})
  set = chosen.convert([:dense("i")], max_bytes: 48)
  stored = [
    chosen.lengthen("i", 25),
    chosen.lengthen("i", 26),
    set.lengthen("i", 40),
    set.lengthen("i", 41),
  ].map(array => "{array.layout()} {array.bytes()}")
  expect stored == ["[dense i] 33", "[compressed i] 33", "[dense i] 48", "[compressed i] 33"]
}

test "an explanation uses the price too" {
  expect one_of(2, Costly {}).explain() == """
    The pick takes 132 bytes. No other level types are smaller in its order:
    axis  size  prefixes in use  type        bytes with the other type
    i        2                1  compressed                        208

    Bytes with every level dense: 208
    Bytes with every level compressed: 132

    Every axis order was compared, each with its best level types:
    place  bytes  levels
        1    132  compressed i

    """
}
