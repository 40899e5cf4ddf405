// Entries as a flat list of rows, which is the form that they have on their way into a layout and
// out of one.

part merging, sorting

// There's a column of indexes for each axis. Row `r` has the value `values[r]`.
pub data Rows<T: Plain> { columns: List<List<Int>>, values: List<T> }

pub spec fn Rows.is_at(self, row: Int, at: [Int]) -> Bool {
  at.size == @columns.size and every axis in 0..at.size { @columns[axis].get(row) == at[axis] }
}

// Whether some row has this coordinate and value.
pub spec fn Rows.holds(self, at: [Int], value: T) -> Bool {
  any row in 0..@values.size { @is_at(row, at) and identical(@values[row], value) }
}

pub fn Rows.new(rank: Size) -> Rows<T> {
  Rows { columns: List.filled(rank, List<Int>()), values: [] }
}

pub fn Rows.push(edit self, at: [Int], value: T) {
  require at.size == @columns.size, @columns.all(column => column.size == @values.size)
  claim @columns.size == old @columns.size
  claim every other: List<Int> {
    earlier = (old self).values_at(other, old @values.size)
    identical(
      @values_at(other, @values.size),
      if other == at { earlier + [value] } else { earlier },
    )
  }

  for axis, index in at { @columns[axis].push(index) }
  @values.push(value)
}

pub fn Rows.coordinate(self, row: Int) -> List<Int> { @columns.map(column => column[row]) }

// Returns these rows, in this order.
pub fn Rows.select(self, chosen: [Int]) -> Rows<T> {
  claim result.columns.size == @columns.size and result.values.size == chosen.size
  claim every column in result.columns { column.size == chosen.size }
  claim every i, row in chosen { identical(result.values[i], @values[row]) }
  claim every axis, column in @columns {
    every i, row in chosen { result.columns[axis][i] == column[row] }
  }

  claim every at: List<Int> {
    every i, row in chosen { result.is_at(i, at) == @is_at(row, at) }
  }

  Rows {
    columns: @columns.map(column => chosen.map(row => column[row])),
    values: chosen.map(row => @values[row]),
  }
}

// Returns the same rows with just these axes, in this order.
pub fn Rows.with_axes(take self, axes: [Int]) -> Rows<T> {
  Rows { columns: axes.map(axis => @columns[axis]), values: @values }
}

// Makes `first` the index 0 of an axis.
pub fn Rows.renumber(edit self, axis: Size, first: Int) {
  claim @columns.size == old @columns.size and axis < @columns.size
  claim every at: List<Int>, value: T {
    @holds(at, value)
      == (at.get(axis) is some(index)
        and (old self).holds(at.with_item_at(axis, index + first), value))
  }

  spec before = self
  @columns[axis] = @columns[axis].map(index => index - first)
  prove every at: List<Int> {
    every row in 0..@values.size {
      @is_at(row, at)
        == (at.get(axis) is some(index) and before.is_at(row, at.with_item_at(axis, index + first)))
    }
  }
}

// Removes an axis on which every row has this index.
pub fn Rows.drop_axis(edit self, axis: Size, index: ProofOnly<Int>) {
  proved require axis < @columns.size
    and every row in 0..@values.size { @columns[axis].get(row) == index }
  claim @columns.size == old @columns.size - 1
  claim every at: List<Int>, value: T {
    @holds(at, value)
      == (at.size == @columns.size and (old self).holds(at[..axis] + [index] + at[axis..], value))
  }

  spec before = self
  _ = @columns.remove(axis)
  prove every at: List<Int> {
    every row in 0..@values.size {
      @is_at(row, at)
        == (at.size == @columns.size and before.is_at(row, at[..axis] + [index] + at[axis..]))
    }
  }
}

// Returns the rows sorted by these axes, with the first as the most significant. Rows that tie stay
// in order.
pub fn Rows.sorted(self, order: [Int]) -> Rows<T> {
  claim result.columns.size == @columns.size
  claim every column in result.columns { column.size == result.values.size }
  claim every at: List<Int>, value: T { result.holds(at, value) == @holds(at, value) }
  claim if @has_no_repeats() and every axis in 0..@columns.size { order.has(axis) } {
    ascends(result.columns_for(order), result.values.size)
  }

  chosen = sorted_rows(@columns, order, @values.size)
  sorted = @select(chosen)
  proof if @has_no_repeats() and every axis in 0..@columns.size { order.has(axis) } {
    prove every j in 0..@values.size {
      every i in 0..j { not is_tied(@columns_for(order), i, j) }
    }

    sorted_rows_ascend(@columns_for(order), @values.size, chosen, sorted.columns_for(order))
  }

  sorted
}

pub fn every_axis(rank: Size) -> List<Int> { List.filled_by(rank, axis => axis) }

// Whether a list has each of the numbers `0..count` once.
pub fn is_order(order: [Int], count: Size) -> Bool {
  order.size == count
    and order.all(n => 0 <= n < count)
    and (every j in 0..count {
      every i in 0..j { order[i] != order[j] }
    })
    and every n in 0..count { order.has(n) }
}

// Calls `decide` with the values that two lists of rows have at each coordinate that's in either,
// and keeps the answers that aren't none. Both have to be in order of coordinates, with no
// duplicates.
pub fn combine<A: Plain, B: Plain, C: Plain, E>(
  left: Rows<A>,
  right: Rows<B>,
  decide: fn(A?, B?) -> C? fails E,
) -> Rows<C> fails E {
  var combined = Rows<C>.new(left.columns.size), l = 0, r = 0
  while l < left.values.size or r < right.values.size {
    decreases left.values.size - l + right.values.size - r

    side = next_side(left, l, right, r)
    in_left = side != :right
    in_right = side != :left
    answer = decide(
      if in_left { left.values[l] } else { none },
      if in_right { right.values[r] } else { none },
    )
    if answer is some(value) {
      for axis, edit column in combined.columns {
        column.push(if in_left { left.columns[axis][l] } else { right.columns[axis][r] })
      }

      combined.values.push(value)
    }

    if in_left { l += 1 }
    if in_right { r += 1 }
  }

  combined
}

type Side = left | right | both

// Says which of two rows has the earlier coordinate. One of them may be past the end of its list.
fn next_side<A: Plain, B: Plain>(left: Rows<A>, l: Int, right: Rows<B>, r: Int) -> Side {
  if r == right.values.size { return :left }
  if l == left.values.size { return :right }
  for axis, column in left.columns {
    if column[l] < right.columns[axis][r] { return :left }
    if column[l] > right.columns[axis][r] { return :right }
  }

  :both
}
