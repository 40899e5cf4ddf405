// Counts the different prefixes that some rows would have in any axis order, without sorting the
// rows into each order.

pub type Counter {
  row_count: Size,
  // For each axis, the rows in order of their index on it.
  by_axis: List<List<Cell>>,
  // A count depends on which axes a prefix has, and not on their order, so each key is sorted.
  known: Map<List<Int>, Size>,
  // `groupings[n]` groups the rows by the axes `path[..n]`. Orders are asked about one after
  // another, so the next one usually starts with some of the same axes.
  path: List<Int>,
  groupings: List<Grouping>,
}

type Cell { index: Int, row: Int }

// Each row has a group, which is a number in `0..count`.
type Grouping { group_of: List<Int>, count: Size }

pub fn Counter.new(columns: [List<Int>], row_count: Size) -> Counter {
  Counter {
    row_count,
    by_axis: columns.map(column => sorted_cells(column)),
    known: Map(),
    path: [],
    groupings: [Grouping { group_of: List.filled(row_count, 0), count: min(row_count, 1) }],
  }
}

fn sorted_cells(column: [Int]) -> List<Cell> {
  var cells = List.filled_by(column.size, row => Cell { index: column[row], row })
  cells.sort_by_int(cell => cell.index)
  cells
}

// Returns how many different prefixes there are at each level of an order.
pub fn Counter.counts(edit self, order: [Int]) -> List<Size> {
  var counts = List<Size>()
  for depth in 1..=order.size {
    // Once each row has a prefix of its own, more axes can't split anything.
    counts.push(if counts.last() == @row_count { @row_count } else { @count(order[..depth]) })
  }

  counts
}

// Returns how many different combinations of indexes the rows have on these axes.
pub fn Counter.count(edit self, axes: [Int]) -> Size {
  key = axes.sorted()
  if @known.get(key) is some(count) { return count }

  shared = @path.common_prefix(axes).size
  @path.truncate(shared)
  @groupings.truncate(shared + 1)
  for axis in axes[shared..] {
    @groupings.push(@groupings[@path.size].split(@by_axis[axis]))
    @path.push(axis)
  }

  count = @groupings[axes.size].count
  @known[key] = count
  count
}

// Splits each group by the rows' indexes on one more axis. The cells are sorted, so a row starts a
// new group unless the previous row from its old group had the same index.
fn Grouping.split(self, cells: [Cell]) -> Grouping {
  var group_of = List.filled(cells.size, 0), count: Size = 0
  var latest = List.filled(@count, (-1, 0))  // No index is negative.
  for cell in cells {
    edit seen = latest[@group_of[cell.row]]
    if seen.0 != cell.index {
      seen = (cell.index, count)
      count += 1
    }

    group_of[cell.row] = seen.1
  }

  Grouping { group_of, count }
}
