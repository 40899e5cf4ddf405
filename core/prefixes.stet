// Counts the different prefixes that some rows would have in any axis order, without sorting the
// rows into each order.

part proofs/prefixes

import ./sizes { Counts }

// How many different combinations of indexes these coordinates have on some axes.
pub spec fn prefixes_in_use(coordinates: [[Int]], axes: [Int]) -> Int {
  claim 0 <= result <= coordinates.size

  different(coordinates.map(at => prefix_of(at, axes))).size
}

// Whether these are the size model's counts for entries at these coordinates, in this axis order.
pub spec fn are_counts(
  counts: [Counts],
  coordinates: [[Int]],
  axis_sizes: [Int],
  order: [Int],
) -> Bool {
  counts.size == order.size and every depth, level in counts {
    level.width == max(axis_sizes.get(order[depth]) else 0, 1)
      and level.in_use == prefixes_in_use(coordinates, order[..depth + 1])
  }
}

pub spec fn have_same_members<K: Exact>(a: [K], b: [K]) -> Bool {
  (every item in a { b.has(item) }) and every item in b { a.has(item) }
}

pub spec fn prefix_of(at: [Int], axes: [Int]) -> [Int] { axes.map(axis => at.get(axis) else 0) }

// The items without their repeats.
pub spec fn different<K: Exact>(items: [K]) -> [K] {
  claim result.size <= items.size and result.all_distinct(item => item)
  claim every item in result { items.has(item) }
  claim every item in items { result.has(item) }

  last = items.last() else return []
  earlier = items[..items.size - 1]
  if earlier.has(last) { different(earlier) } else { different(earlier) + [last] }
}

pub spec fn coordinates_of(columns: [List<Int>], row_count: Int) -> [[Int]] {
  range_list(0, row_count).map(row => columns.map(column => column.get(row) else 0))
}

pub type Counter {
  columns: ProofOnly<List<List<Int>>>,
  row_count: Size,
  // For each axis, the rows in order of their index on it.
  by_axis: List<List<Cell>>,
  // A count depends on which axes a prefix has, and not on their order, so each key is sorted.
  known: Map<List<Int>, Size>,
  // `numberings[n]` numbers the prefixes on the axes `path[..n]`. Orders are asked about one after
  // another, so the next one usually starts with some of the same axes.
  path: List<Int>,
  numberings: List<Numbering>,
}
  claim @by_axis.size == @columns.size and every axis, column in @columns {
    column.size == @row_count and are_sorted_cells(@by_axis[axis], column)
  }
  claim are_numberings(@numberings, @path, coordinates_of(@columns, @row_count))
  claim every key, count in @known {
    count == prefixes_in_use(coordinates_of(@columns, @row_count), key)
  }

pub spec fn Counter.coordinates(self) -> [[Int]] { coordinates_of(@columns, @row_count) }

type Cell { index: Int, row: Int }

// Gives each row a number in `0..count`, which it shares with the rows that have the same prefix.
type Numbering { number_of: List<Int>, count: Size }

pub fn Counter.new(columns: [List<Int>], row_count: Size) -> Counter {
  require columns.all(column => column.size == row_count and column.all(index => index >= 0))
  claim result.coordinates() == coordinates_of(columns, row_count)

  Counter {
    columns: proof_only(columns),
    row_count,
    by_axis: columns.map(column => sorted_cells(column)),
    known: Map(),
    path: [],
    numberings: [Numbering { number_of: List.filled(row_count, 0), count: min(row_count, 1) }],
  }
}

fn sorted_cells(column: [Int]) -> List<Cell> {
  claim if column.all(index => index >= 0) { are_sorted_cells(result, column) }

  var cells = List.filled_by(column.size, row => Cell { index: column[row], row })
  cells.sort_by_int(cell => cell.index)
  cells
}

// Returns how many different prefixes there are at each level of an order.
pub fn Counter.counts(edit self, order: [Int]) -> List<Size> {
  claim @coordinates() == (old self).coordinates() and result.size == order.size
  claim every depth, count in result {
    count == prefixes_in_use(@coordinates(), order[..depth + 1])
  }

  spec coordinates = @coordinates()
  var counts = List<Size>()
  for depth in 0..order.size {
    invariant @coordinates() == coordinates and counts.size == depth

    // Once each row has a prefix of its own, more axes can't split anything.
    proof more_axes_keep_rows_apart(coordinates, order[..depth], order[..depth + 1])
    counts.push(if counts.last() == @row_count { @row_count } else { @count(order[..depth + 1]) })
  }

  counts
}

// Returns how many different combinations of indexes the rows have on these axes.
pub fn Counter.count(edit self, axes: [Int]) -> Size {
  claim @coordinates() == (old self).coordinates()
  claim result == prefixes_in_use(@coordinates(), axes)

  spec coordinates = @coordinates()
  key = axes.sorted()
  proof axis_order_is_ignored(coordinates, axes, key)
  if @known.get(key) is some(count) { return count }

  shared = @path.common_prefix(axes).size
  @path.truncate(shared)
  @numberings.truncate(shared + 1)
  for depth in shared..axes.size {
    invariant @path == axes[..depth] and are_numberings(@numberings, @path, coordinates)

    axis = axes[depth]
    finer = @numberings[depth].split(@by_axis[axis], proof_only(@columns[axis]))
    proof one_more_axis(
      coordinates,
      @path,
      @numberings[depth].number_of,
      axis,
      @columns[axis],
      finer.number_of,
    )
    @numberings.push(finer)
    @path.push(axis)
  }

  count = @numberings[axes.size].count
  proof numbers_count_prefixes(coordinates, axes, @numberings[axes.size].number_of)
  @known[key] = count
  count
}

// Numbers the prefixes that have one more axis. The cells are sorted, so a row gets a new number
// unless the previous row with its old number had the same index.
fn Numbering.split(self, cells: [Cell], column: ProofOnly<List<Int>>) -> Numbering {
  proved require are_sorted_cells(cells, column) and @number_of.size == column.size
  claim result.count == different(result.number_of).size
  claim splits(@number_of, column, result.number_of)

  var number_of = List.filled(cells.size, 0), count: Size = 0
  var latest = List.filled(@count, (-1, 0))  // No index is negative.
  for done, cell in cells {
    invariant every i in 0..done {
      0 <= number_of[cells[i].row] < count and 0 <= @number_of[cells[i].row] < @count
    }

    invariant every number in 0..count {
      any i in 0..done { number_of[cells[i].row] == number }
    }

    invariant every i in 0..done {
      every j in 0..done {
        (number_of[cells[i].row] == number_of[cells[j].row])
          == (@number_of[cells[i].row] == @number_of[cells[j].row]
            and cells[i].index == cells[j].index)
      }
    }

    // `latest` has the largest index so far for each old number, and the new number for that.
    invariant every i in 0..done { cells[i].index <= latest[@number_of[cells[i].row]].0 }
    invariant every number, pair in latest {
      pair.0 == -1 or any i in 0..done {
        @number_of[cells[i].row] == number
          and cells[i].index == pair.0
          and number_of[cells[i].row] == pair.1
      }
    }

    edit seen = latest[@number_of[cell.row]]
    if seen.0 != cell.index {
      seen = (cell.index, count)
      count += 1
    }

    number_of[cell.row] = seen.1
  }

  proof every_number_is_used(number_of, count)
  Numbering { number_of, count }
}
