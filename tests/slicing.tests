import ../levels { SparseArray }
import ./helpers {
  Cell, LayoutNumber, array_of, axis, cube, cube_in, expect_holds, layouts_for, model_of, pairs_of,
}

test "every slice of any layout has just the entries in its range" (
  cells: List<Cell>,
  layout: LayoutNumber,
) {
  array = cube_in(layout, cells)
  for number, sliced in cube {
    for to in 0..=sliced.size {
      for from in 0..=to {
        var expected = pairs_of(cells).filter(((at, _)) => from <= at[number] < to)
        for edit pair in expected { pair.0[number] -= from }
        part = array.slice(sliced.name, from, to)
        expect part.axes == cube.map(it => if it == sliced { axis(it.name, to - from) } else { it })
        expect_holds(part, model_of(expected))
      }
    }
  }
}

test "a slice at one index of any layout drops that axis" (
  cells: List<Cell>,
  layout: LayoutNumber,
) {
  array = cube_in(layout, cells)
  for number, sliced in cube {
    for index in 0..sliced.size {
      expected = pairs_of(cells)
        .filter(((at, _)) => at[number] == index)
        .map(((at, value)) => (at[..number] + at[number + 1..], value))
      part = array.slice_at(sliced.name, index)
      expect part.axes == cube.filter(it => it != sliced)
      expect_holds(part, model_of(expected))
    }
  }
}

test "an enormous array is sliced without being expanded" {
  last = Int.max_value() - 1
  array = array_of([axis("a", last + 1), axis("b", last + 1)], [([0, last], 1), ([last, last], 2)])
  expect array.slice("a", 1, last + 1).get([last - 1, last]) == 2
  expect array.slice_at("b", last).slice_at("a", 0).get([]) == 1
}

test "a slice that's outside its axis is refused" {
  array = array_of(cube, [([0, 0, 0], 1)])
  expect array.slice("z", -1, 2) fails :bad_slice("z", -1, 2)
  expect array.slice("z", 3, 2) fails :bad_slice("z", 3, 2)
  expect array.slice("z", 0, 6) fails :bad_slice("z", 0, 6)
  expect array.slice("w", 0, 0) fails :unknown_axis("w")
  expect array.slice_at("z", 5) fails :out_of_range("z", 5)
}

// Returns an array whose outermost axis has three indexes in the middle, and `padding` more on each
// side. `types` picks one of the eight choices of level types. The bits of `used` say which of the
// first, the middle and the last index have an entry. test/slice_work.sh uses this too.
fn padded(types: Int, used: Int, padding: Int) -> SparseArray<Int> {
  ids = [0, padding + 1, 2 * padding + 2]
  entries = [0, 1, 2].filter(bit => (used >> bit) & 1 == 1).map(bit => ([ids[bit], 1, 2].list(), 1))
  array_of([axis("id", 2 * padding + 3), axis("a", 4), axis("b", 6)], entries)
    .convert(layouts_for(["id", "a", "b"])[types])
}

// Slices the three indexes in the middle, one by one and then together, and adds up the totals.
fn slice_the_middle(array: SparseArray<Int>, padding: Int) -> Int {
  [0, 1, 2].sum(i => array.slice_at("id", padding + i).total())
    + array.slice("id", padding, padding + 3).total()
}

test "a slice among unused indexes finds just its own entries, wherever its slots start" {
  used = each(0..8)
  padding = each(1..=16)
  for types in 0..8 {
    expect slice_the_middle(padded(types, used, padding), padding)
      == if used & 2 == 0 { 0 } else { 2 }
  }
}
