import ../levels { Axis, Problem, SparseArray }
import ./helpers {
  Cell, LayoutNumber, Model, array_of, axis, cube, cube_in, entries_of, every_coordinate,
  expect_holds, in_every_layout, line_of, model_of, pairs_of, sales, table_in, table_shapes,
}

const month = axis("month", 3)

fn on_days(groups: [Int]) -> SparseArray<Int> { line_of(axis("day", 4), groups) }
fn months() -> SparseArray<Int> { on_days([0, 0, 2, 2]) }

// Returns each layout of the array with each layout of the table.
fn layout_pairs(
  array: SparseArray<Int>,
  table: SparseArray<Int>,
) -> List<(SparseArray<Int>, SparseArray<Int>)> {
  in_every_layout(array).flat_map(ours => in_every_layout(table).map(theirs => (ours, theirs)))
}

// This is neither commutative nor associative, so it shows any change of order.
fn mix(earlier: Int, later: Int) -> Int { (earlier * 31 + later) % 1_000_003 }

// The generated tests group an axis of the cube into this one.
const bin = axis("bin", 4)

type Bin = Int where 0 <= it < 4
type Bins = List<Bin> where it.size >= 1

// Returns a table's entries, with a group in every cell.
fn full_table(shape: [Int], bins: Bins) -> Model {
  var groups = Model()
  for i, at in every_coordinate(shape.map(n => cube[n])) { groups[at] = bins[i % bins.size] }
  groups
}

test "each entry lands in its own group, in order of the old coordinates" (
  cells: List<Cell>,
  layout: LayoutNumber,
  bins: Bins,
  table_layout: LayoutNumber,
) {
  array = cube_in(layout, cells)
  ours = model_of(pairs_of(cells))
  for shape in table_shapes {
    groups = full_table(shape, bins)
    table = table_in(table_layout, shape, groups)
    for number in shape {
      var sums = Model(), mixed = Model(), expected_calls = List<(Int, Int)>()
      for at in ours.keys().sorted() {
        var to = copy at
        to[number] = groups[shape.map(n => at[n])]
        sums.get_or_insert(to, 0) += ours[at]
        if mixed.get(to) is some(earlier) { expected_calls.push((earlier, ours[at])) }
        mixed[to] = if mixed.get(to) is some(earlier) { mix(earlier, ours[at]) } else { ours[at] }
      }

      grouped = array.group(cube[number].name, table, bin)
      expect grouped.axes == cube[..number] + [bin] + cube[number + 1..]
      expect grouped.layout() == grouped.candidates()[0].layout
      expect grouped.total() == array.total()
      expect_holds(grouped, sums)

      var seen = List<(Int, Int)>()
      merged = array.group_by(cube[number].name, table, bin, (earlier, later) => {
        seen.push((earlier, later))
        mix(earlier, later)
      })

      expect seen == expected_calls
      expect_holds(merged, mixed)
    }
  }
}

test "the first entry without a proper group is refused, before anything is merged" (
  cells: List<Cell>,
  layout: LayoutNumber,
  bins: Bins,
  spoiled: List<Cell>,
  table_layout: LayoutNumber,
) {
  array = cube_in(layout, cells)
  for shape in table_shapes {
    var groups = full_table(shape, bins)
    for (at, value) in pairs_of(spoiled) {
      there = shape.map(n => at[n])
      if value % 2 == 0 { _ = groups.swap_remove(there) } else { groups[there] = value }
    }

    problems = model_of(pairs_of(cells)).keys().sorted().filter_map(at => {
      group = groups.get(shape.map(n => at[n])) else return some(Problem.no_group(at))
      if 0 <= group < bin.size { none } else { some(Problem.group_out_of_range(at, group)) }
    })

    table = table_in(table_layout, shape, groups)
    for number in shape {
      name = cube[number].name
      if problems.first() is some(first) {
        expect array.group(name, table, bin) fails problem and problem == first
        expect array.group_by(name, table, bin, (_, _) => panic("nothing is merged")) fails problem
          and problem == first
      } else {
        expect array.group(name, table, bin).total() == array.total()
      }
    }
  }
}

test "days are grouped into months, and a month where nothing lands has no entries" {
  for (array, table) in layout_pairs(sales(), months()) {
    monthly = array.group("day", table, month)
    expect monthly.axes == [axis("product", 3), month]
    expect entries_of(monthly) == [([0, 0], 3), ([0, 2], 4), ([1, 0], 5), ([2, 2], 3)]
    expect monthly.total() == 15
    expect entries_of(array.group_by("day", table, month, (_, later) => later))
      == [([0, 0], 1), ([0, 2], 4), ([1, 0], 5), ([2, 2], 0)]
  }
}

test "a group may depend on other axes, and cells that no entry looks up don't matter" {
  categories = array_of(
    [axis("day", 4), axis("product", 3)],
    [([0, 0], 0), ([1, 0], 0), ([1, 1], 0), ([2, 2], 1), ([3, 0], 1), ([3, 2], 1), ([0, 1], 99)],
  )

  for (array, table) in layout_pairs(sales(), categories) {
    grouped = array.group("product", table, axis("category", 2))
    expect grouped.axes == [axis("category", 2), axis("day", 4)]
    expect entries_of(grouped) == [([0, 0], 2), ([0, 1], 6), ([1, 2], 3), ([1, 3], 4)]
  }
}

test "a refusal says whether a group was missing or outside, and whose" {
  for (array, table) in layout_pairs(sales(), on_days([0, 0])) {
    expect array.group("day", table, month) fails :no_group([0, 3])
  }

  for (array, table) in layout_pairs(sales(), on_days([0, 0, -1, 2])) {
    expect array.group("day", table, month) fails :group_out_of_range([2, 2], -1)
  }

  for (array, table) in layout_pairs(sales(), months()) {
    expect array.group("day", table, axis("month", 2)) fails :group_out_of_range([0, 3], 2)
  }

  expect "{Problem.no_group([0, 3])}" == "the entry at [0, 3] has no group"
  expect "{Problem.group_out_of_range([2, 2], -1)}"
    == "the group -1 of the entry at [2, 2] is outside the new axis"
}

// Checks that both calls refuse a grouping in every layout, whether or not there are entries.
fn expect_refused(name: Str, groups: SparseArray<Int>, into: Axis, expected: Problem) {
  empty = array_of<Int>(sales().axes, [])
  for (array, table) in layout_pairs(sales(), groups) + layout_pairs(empty, groups) {
    expect array.group(name, table, into) fails problem and problem == expected
    expect array.group_by(name, table, into, mix) fails problem and problem == expected
  }
}

test "axes that don't fit are refused by name" {
  wider = array_of([axis("day", 4), axis("store", 2)], [([0, 0], 1)])
  expect_refused("day", line_of(axis("day", 5), [0, 0, 2, 2]), month, :different_size("day"))
  expect_refused("day", wider, month, :unknown_axis("store"))
  expect_refused("week", months(), month, :unknown_axis("week"))
  expect_refused("product", months(), month, :missing_axis("product"))
  expect_refused("day", array_of<Int>([], [([], 0)]), month, :missing_axis("day"))
  expect_refused("day", months(), axis("product", 3), :repeated_axis("product"))
  expect_refused("day", months(), axis("month", -1), :negative_size("month"))
}

test "of several faults, the one that NOTES.md lists first is reported" {
  longer = line_of(axis("day", 5), [0])
  expect_refused("week", longer, axis("month", -1), :unknown_axis("week"))
  expect_refused("product", longer, axis("month", -1), :different_size("day"))
  expect_refused("product", months(), axis("month", -1), :missing_axis("product"))
  expect_refused("day", on_days([]), axis("product", 3), :repeated_axis("product"))
}

test "the new axis may keep the old name" {
  for (array, table) in layout_pairs(sales(), months()) {
    grouped = array.group("day", table, axis("day", 3))
    expect grouped.axes == [axis("product", 3), axis("day", 3)]
    expect entries_of(grouped) == [([0, 0], 3), ([0, 2], 4), ([1, 0], 5), ([2, 2], 3)]
  }
}

test "a new axis with no indexes only suits an array with no entries" {
  no_months = axis("month", 0)
  expect array_of<Int>(sales().axes, []).group("day", months(), no_months).entry_count() == 0
  expect sales().group("day", months(), no_months) fails :group_out_of_range([0, 0], 0)
}

test "groups are added under the rules for sums" {
  three = axis("i", 3)
  into = axis("group", 2)
  together = line_of(three, [0, 0, 0])
  expect entries_of(line_of(three, [1e16, -1e16, 1.0]).group("i", together, into)) == [([0], 1.0)]
  expect line_of(three, [1e308, 1e308]).group("i", together, into) fails :overflow

  large = line_of(three, [Int.max_value(), 1, -1])
  expect large.group("i", together, into) fails :overflow
  expect entries_of(large.group("i", line_of(three, [0, 1, 1]), into))
    == [([0], Int.max_value()), ([1], 0)]
  expect large.group("i", line_of(three, [0, 0]), into) fails :no_group([2])
}

data Clash { later: Int }

test "a merge's failure is passed on" {
  for (array, table) in layout_pairs(sales(), months()) {
    expect array.group_by("day", table, month, (_, later) => fail Clash { later }) fails Clash {
      later: 1,
    }
  }
}

test "an enormous axis is grouped into another without expanding either" {
  last = (1 << 62) - 1
  array = array_of([axis("user", 1 << 62), axis("time", 1 << 62)], [([5, 9], 1), ([last, 9], 2)])
  table = array_of([axis("user", 1 << 62)], [([5], 7), ([last], 7)])
  expect entries_of(array.group("user", table, axis("team", 1 << 62))) == [([7, 9], 3)]
}
