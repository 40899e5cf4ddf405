part of prefixes

// There's one cell for each row, and they're in order of their indexes.
spec fn are_sorted_cells(cells: [Cell], column: [Int]) -> Bool {
  cells.size == column.size
    and (every cell in cells { column.get(cell.row) == cell.index and cell.index >= 0 })
    and (every row in 0..column.size {
      any cell in cells { cell.row == row }
    })
    and every j in 0..cells.size {
      every i in 0..j {
        cells[i].index <= cells[j].index and cells[i].row != cells[j].row
      }
    }
}

// Two rows have the same number just when they have the same prefix.
pub spec fn numbers_prefixes(numbers: [Int], coordinates: [[Int]], axes: [Int]) -> Bool {
  numbers.size == coordinates.size and every i in 0..numbers.size {
    every j in 0..numbers.size {
      (numbers[i] == numbers[j]) == agree_on(coordinates[i], coordinates[j], axes)
    }
  }
}

pub spec fn agree_on(a: [Int], b: [Int], axes: [Int]) -> Bool {
  every axis in axes { (a.get(axis) else 0) == (b.get(axis) else 0) }
}

// Two rows have the same finer number just when they have the same coarser one, and the same index.
spec fn splits(coarser: [Int], column: [Int], finer: [Int]) -> Bool {
  finer.size == coarser.size and column.size == coarser.size and every i in 0..finer.size {
    every j in 0..finer.size {
      (finer[i] == finer[j]) == (coarser[i] == coarser[j] and column[i] == column[j])
    }
  }
}

spec fn are_numberings(numberings: [Numbering], path: [Int], coordinates: [[Int]]) -> Bool {
  numberings.size == path.size + 1 and every depth, numbering in numberings {
    numbering.count == different(numbering.number_of).size
      and numbers_prefixes(numbering.number_of, coordinates, path[..depth])
  }
}

proof fn same_members_same_count<K: Exact>(a: [K], b: [K]) {
  require have_same_members(a, b)
  claim different(a).size == different(b).size

  pigeonhole(different(a), item => item, different(b))
  pigeonhole(different(b), item => item, different(a))
}

proof fn same_repeats_same_count<A: Exact, B: Exact>(a: [A], b: [B]) {
  require a.size == b.size
  require every j in 0..a.size {
    every i in 0..j { identical(a[i], a[j]) == identical(b[i], b[j]) }
  }

  claim different(a).size == different(b).size

  if a.size > 0 { same_repeats_same_count(a[..a.size - 1], b[..b.size - 1]) }
}

proof fn no_repeats_full_count<K: Exact>(items: [K]) {
  claim (different(items).size == items.size) == items.all_distinct(item => item)

  if items.size > 0 { no_repeats_full_count(items[..items.size - 1]) }
}

pub proof fn every_number_is_used(numbers: [Int], count: Int) {
  require count >= 0, every number in numbers { 0 <= number < count }
  require every number in 0..count { numbers.has(number) }
  claim different(numbers).size == count

  prove every number in numbers { range_list(0, count)[number] == number }

  same_members_same_count(numbers, range_list(0, count))
  no_repeats_full_count(range_list(0, count))
}

pub proof fn numbers_count_prefixes(coordinates: [[Int]], axes: [Int], numbers: [Int]) {
  require numbers_prefixes(numbers, coordinates, axes)
  claim prefixes_in_use(coordinates, axes) == different(numbers).size

  spec prefixes = coordinates.map(at => prefix_of(at, axes))

  same_repeats_same_count(prefixes, numbers)
}

proof fn one_more_axis(
  coordinates: [[Int]],
  axes: [Int],
  coarser: [Int],
  axis: Int,
  column: [Int],
  finer: [Int],
) {
  require numbers_prefixes(coarser, coordinates, axes), splits(coarser, column, finer)
  require every row, at in coordinates { at.get(axis) == column[row] }
  claim numbers_prefixes(finer, coordinates, axes + [axis])
}

proof fn axis_order_is_ignored(coordinates: [[Int]], axes: [Int], other: [Int]) {
  require is_permutation(other, axes)
  claim prefixes_in_use(coordinates, axes) == prefixes_in_use(coordinates, other)

  spec ours = coordinates.map(at => prefix_of(at, axes))
  spec theirs = coordinates.map(at => prefix_of(at, other))

  same_repeats_same_count(ours, theirs)
}

proof fn more_axes_keep_rows_apart(coordinates: [[Int]], axes: [Int], more: [Int]) {
  require every axis in axes { more.has(axis) }
  claim if prefixes_in_use(coordinates, axes) == coordinates.size {
    prefixes_in_use(coordinates, more) == coordinates.size
  }

  spec shorter = coordinates.map(at => prefix_of(at, axes))
  spec longer = coordinates.map(at => prefix_of(at, more))
  prove every j in 0..coordinates.size {
    every i in 0..j {
      if longer[i] == longer[j] { shorter[i] == shorter[j] }
    }
  }

  no_repeats_full_count(shorter)
  no_repeats_full_count(longer)
}

// The counts don't depend on the order of the coordinates, or on repeats among them.
pub proof fn same_coordinates_same_prefixes(a: [[Int]], b: [[Int]], order: [Int]) {
  require have_same_members(a, b)
  claim every depth in 0..order.size {
    prefixes_in_use(a, order[..depth + 1]) == prefixes_in_use(b, order[..depth + 1])
  } by {
    same_members_same_count(
      a.map(at => prefix_of(at, order[..depth + 1])),
      b.map(at => prefix_of(at, order[..depth + 1])),
    )
  }
}
