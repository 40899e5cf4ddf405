// Small arrays for the tests, and a plain model of them that calls nothing in the package.

import ../levels { Axis, Builder, Entry, LevelType, SparseArray, Value }

// The cube's axes have different sizes, so that a mix-up shows, and few indexes, so that generated
// entries collide.
pub type X = Int where 0 <= it < 2
pub type Y = Int where 0 <= it < 3
pub type Z = Int where 0 <= it < 5
pub data Cell { x: X, y: Y, z: Z, value: i8 }

pub const cube: List<Axis> = [axis("x", 2), axis("y", 3), axis("z", 5)]

// The place of one of the cube's axes in a coordinate.
pub type AxisNumber = Int where 0 <= it < 3

pub fn axis(name: Str, size: Int) -> Axis { Axis { name, size } }

pub fn builder_of<T: Value>(axes: [Axis], entries: [(List<Int>, T)]) -> Builder<T> {
  var builder = Builder<T>.new(copy axes)
  for (at, value) in entries { builder.add(at, value) }
  builder
}

pub fn array_of<T: Value>(axes: [Axis], entries: [(List<Int>, T)]) -> SparseArray<T> {
  builder_of(axes, entries).build()
}

pub fn pairs_of(cells: [Cell]) -> List<(List<Int>, Int)> {
  cells.map(cell => ([Int(cell.x), cell.y, cell.z].list(), Int(cell.value)))
}

pub type Model = Map<List<Int>, Int>

pub fn model_of(entries: [(List<Int>, Int)]) -> Model {
  var model = Model()
  for (at, value) in entries { model.get_or_insert(at, 0) += value }
  model
}

// Checks the array's list of entries, and its value at every coordinate.
pub fn expect_holds(array: SparseArray<Int>, model: Model) {
  expect array.entries() == model.keys().sorted().map(at => Entry { at, value: model[at] })
  expect array.entry_count() == model.size
  for at in every_coordinate(array.axes) { expect array.get(at) == model.get(at) }
}

pub fn every_coordinate(axes: [Axis]) -> List<List<Int>> {
  var found: List<List<Int>> = [[]]
  for each in axes {
    found = found.flat_map(start => List.filled_by(each.size, i => start + [i]))
  }

  found
}

pub const cube_orders: List<List<Text>> = [
  ["x", "y", "z"],
  ["x", "z", "y"],
  ["y", "x", "z"],
  ["y", "z", "x"],
  ["z", "x", "y"],
  ["z", "y", "x"],
]

fn name_of(level: LevelType) -> Text {
  match level {
    :dense(name) | :compressed(name) => copy name
  }
}

// Returns a layout's axis order.
pub fn names_in(layout: [LevelType]) -> List<Text> { layout.map(name_of) }

// Returns every choice of level types for an order.
pub fn layouts_for(order: [Text]) -> List<List<LevelType>> {
  var found: List<List<LevelType>> = [[]]
  for name in order {
    found = found.flat_map(start => [start + [:dense(name)], start + [:compressed(name)]])
  }

  found
}

pub const cube_layouts = cube_orders.flat_map(order => layouts_for(order))

pub type LayoutNumber = Int where 0 <= it < 48

pub fn cube_in(layout: LayoutNumber, cells: [Cell]) -> SparseArray<Int> {
  array_of(cube, pairs_of(cells)).convert(cube_layouts[layout])
}

// The size model, from README.md's words.
pub fn model_bytes(axes: [Axis], coordinates: [List<Int>], layout: [LevelType], price: Int) -> Int {
  var bytes = 0, slots = 1, above = List<Int>()
  for level in layout {
    number =
      axes.find_where(it => it.name == name_of(level)) else panic("it's a layout of these axes")
    above.push(number)
    if level is :dense(_) {
      slots *= max(axes[number].size, 1)
    } else {
      in_use = Set.of(coordinates.map(at => above.map(n => at[n]))).size
      bytes += 8 * (slots + 1) + 8 * in_use
      slots = in_use
    }
  }

  bytes + price * slots + 8 * ((slots + 63) / 64)
}

// Returns the same array in each of its layouts.
pub fn in_every_layout<T: Value>(array: SparseArray<T>) -> List<SparseArray<T>> {
  names = array.axes.map(each => each.name)
  choices_of(names.size, names.size)
    .flat_map(order => layouts_for(order.map(number => names[number])))
    .map(layout => array.convert(layout))
}

pub fn entries_of<T: Value>(array: SparseArray<T>) -> List<(List<Int>, T)> {
  array.entries().map(entry => (entry.at, entry.value))
}

// A table for the cube has none, some or all of its axes, in any order. These are their numbers.
pub const table_shapes = [0, 1, 2, 3].flat_map(count => choices_of(count, 3))

// Returns every way to choose `count` of the numbers `0..limit`, one after another.
fn choices_of(count: Size, limit: Int) -> List<List<Int>> {
  every_coordinate(List.filled(count, axis("", limit))).filter(it => Set.of(it).size == count)
}

// Returns a table of this shape that holds what the model does, in one of its layouts.
pub fn table_in(layout: LayoutNumber, shape: [Int], model: Model) -> SparseArray<Int> {
  axes = shape.map(number => cube[number])
  order = cube_layouts[layout].filter(level => axes.any(each => each.name == name_of(level)))
  array_of(axes, model.map((at, value) => (at, value))).convert(order)
}

// Counts by product and day.
pub fn sales_builder() -> Builder<Int> {
  builder_of(
    [axis("product", 3), axis("day", 4)],
    [([0, 0], 2), ([0, 1], 1), ([0, 3], 4), ([1, 1], 5), ([2, 2], 3), ([2, 3], 0)],
  )
}

pub fn sales() -> SparseArray<Int> { sales_builder().build() }

// Returns an array with one axis, which holds these values from index 0 on.
pub fn line_of<T: Value>(along: Axis, values: [T]) -> SparseArray<T> {
  array_of([along], List.filled_by(values.size, index => ([index].list(), values[index])))
}

// A rule for `apply`, which drops an entry that looks up nothing.
pub fn multiply(count: Int, factor: Int?) -> Int? { count * (try factor) }
