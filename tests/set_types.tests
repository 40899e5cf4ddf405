// What becomes of level types that were set with `convert`. Lengthening keeps them while they fit
// the limit, and other calls hand the choice back to the package.

import ../levels { LevelType, SparseArray }
import ./helpers {
  AxisNumber, Cell, LayoutNumber, array_of, axis, cube, cube_layouts, expect_holds, in_every_layout,
  layouts_for, line_of, model_bytes, model_of, names_in, pairs_of, sales,
}

const all_dense: List<LevelType> = [:dense("product"), :dense("day")]
const days_listed: List<LevelType> = [:dense("product"), :compressed("day")]

fn limited() -> SparseArray<Int> { sales().convert(all_dense, max_bytes: 1000) }

fn expect_sales_in(array: SparseArray<Int>, layout: [LevelType], bytes: Int) {
  expect array.layout() == layout and array.bytes() == bytes
  expect array.entries() == sales().entries()
}

test "types that were set stay through each lengthening, even if they were once the smallest" {
  for array in in_every_layout(sales()) {
    longer = array.lengthen("day", 4).lengthen("day", 6).lengthen("product", 9).lengthen("day", 99)
    expect longer.layout() == array.layout() and longer.entries() == array.entries()
  }

  expect sales().convert(sales().layout()).lengthen("day", 1000).bytes() == 24_376
}

test "types that were set are kept up to their limit, and no further" {
  at_limit = limited().lengthen("day", 41)
  expect_sales_in(at_limit, all_dense, 1000)
  expect_sales_in(at_limit.lengthen("day", 42), days_listed, 136)
  for size in [42, 1000, 1 << 40] {
    expect_sales_in(limited().lengthen("day", size), days_listed, 136)
  }
}

test "the limit holds for the outermost level too" {
  longer = limited().lengthen("product", 1 << 40)
  expect_sales_in(longer, [:compressed("product"), :dense("day")], 144)
}

test "lengthening isn't refused if even the smallest types are over the limit" {
  over = sales().convert(all_dense, max_bytes: 104).lengthen("day", 5)
  expect_sales_in(over, all_dense, 128)
  expect_sales_in(over.lengthen("day", 6), days_listed, 136)
}

test "converting again replaces the limit" {
  for array in [limited().convert(all_dense, max_bytes: 1_000_000), limited().convert(all_dense)] {
    expect_sales_in(array.lengthen("day", 1000), all_dense, 24_376)
  }
}

test "types that were set with no limit give way only if they can't be built at all" {
  size = each(1 << 48, 1 << 62, Int.max_value())
  for array in in_every_layout(sales()) {
    longer = array.lengthen("day", size)
    order = names_in(array.layout())
    is_dense = array.layout().has(:dense("day"))
    expect longer.layout() == if is_dense { longer.reorder(order).layout() } else { array.layout() }
    expect longer.entries() == array.entries() and longer.get([2, size - 1]) is none
  }
}

test "a limit over 2^48 bytes counts as 2^48" {
  array = sales().convert(all_dense, max_bytes: Int.max_value())
  expect_sales_in(array.lengthen("day", 1000), all_dense, 24_376)
  expect_sales_in(array.lengthen("day", 1 << 44), days_listed, 136)
}

test "other calls hand the choice of types back to the package, even if no entry changes" {
  day = axis("day", 4)
  for set in [sales().convert(all_dense), sales().convert(all_dense, max_bytes: 1_000_000)] {
    for array in [
      set.reorder(["product", "day"]),
      set.slice("day", 0, 4),
      set.apply(set, (value, _) => some(value)),
      set.group("day", line_of(day, [0, 1, 2, 3]), day),
      set.sum_over([]),
    ] {
      expect_sales_in(array.lengthen("day", 1000), days_listed, 136)
    }

    expect set.plus(set).lengthen("day", 1000).bytes() == 136
  }
}

type Extra = Int where 0 <= it <= 4

// How far a limit is above the size at the time. Sizes go up in eights, so many limits are met
// exactly.
type SpareWords = Int where 0 <= it <= 40

// A conversion, and the lengthenings that follow it.
data Round { layout: LayoutNumber, spare: SpareWords?, steps: Steps }
type Steps = List<(AxisNumber, Extra)> where it.size <= 6
type Rounds = List<Round> where it.size <= 3

test "set types last just while they fit the latest limit, and then are the package's for good" (
  cells: List<Cell>,
  rounds: Rounds,
) {
  model = model_of(pairs_of(cells))
  coordinates = model.keys()
  var array = array_of(cube, pairs_of(cells)), axes = copy cube
  for round in rounds {
    var layout = copy cube_layouts[round.layout], is_mine = true
    order = names_in(layout)
    limit = round.spare.map(words => model_bytes(axes, coordinates, layout, 8) + 8 * words)
    array = if limit is some(bytes) { array.convert(layout, bytes) } else { array.convert(layout) }
    for (number, extra) in round.steps {
      axes[number].size += extra
      array = array.lengthen(axes[number].name, axes[number].size)
      kept_bytes = model_bytes(axes, coordinates, layout, 8)
      least = layouts_for(order).map(it => model_bytes(axes, coordinates, it, 8)).min()
      if kept_bytes > (limit else (1 << 48)) { is_mine = false }
      if not is_mine and kept_bytes != least { layout = array.reorder(order).layout() }
      expect array.axes == axes and array.layout() == layout
      expect array.bytes() == if is_mine { some(kept_bytes) } else { least }
    }
  }

  expect_holds(array, model)
}
