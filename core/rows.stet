// Entries as a flat list of rows, which is the form that they have on their way into a layout and
// out of one.

part combining, merging, sorting, proofs/combining, proofs/sorting

import ./prefixes

// There's a column of indexes for each axis. Row `r` has the value `values[r]`.
pub data Rows<T: Plain> { columns: List<List<Int>>, values: List<T> }

pub spec fn Rows.is_at(self, row: Int, at: [Int]) -> Bool {
  at.size == @columns.size and every axis in 0..at.size { @columns[axis].get(row) == at[axis] }
}

// Whether some row has this coordinate and value.
pub spec fn Rows.holds(self, at: [Int], value: T) -> Bool {
  any row in 0..@values.size { @is_at(row, at) and identical(@values[row], value) }
}

// The value of the first row with this coordinate, if there is one.
pub spec fn Rows.value_at(self, at: [Int]) -> T? {
  @values[try range_list(0, @values.size).find_where(row => @is_at(row, at))]
}

pub spec fn Rows.is_even(self) -> Bool {
  every column in @columns { column.size == @values.size }
}

pub spec fn Rows.at(self, row: Int) -> [Int] { @columns.map(column => column.get(row) else 0) }

pub spec fn Rows.coordinates(self) -> [[Int]] { prefixes.coordinates_of(@columns, @values.size) }

pub spec fn Rows.has_same_entries(self, other: Rows<T>) -> Bool {
  every at: List<Int>, value: T { @holds(at, value) == other.holds(at, value) }
}

pub proof fn same_entries_same_coordinates<T: Plain>(a: Rows<T>, b: Rows<T>) {
  require a.is_even(), b.is_even(), a.has_same_entries(b)
  claim prefixes.have_same_members(a.coordinates(), b.coordinates())

  // Each has all the coordinates of the other.
  coordinates_are_among(a, b)
  coordinates_are_among(b, a)
}

proof fn coordinates_are_among<T: Plain>(a: Rows<T>, b: Rows<T>) {
  require a.is_even(), a.has_same_entries(b)
  claim every at in a.coordinates() { b.coordinates().has(at) }

  prove every row in 0..a.values.size { b.coordinates().has(a.at(row)) } by {
    prove b.holds(a.at(row), a.values[row])
  }
}

pub fn Rows.new(rank: Size) -> Rows<T> {
  Rows { columns: List.filled(rank, List<Int>()), values: [] }
}

pub fn Rows.push(edit self, at: [Int], value: T) {
  require at.size == @columns.size, @columns.all(column => column.size == @values.size)
  claim @columns.size == old @columns.size
  claim every other: List<Int> {
    earlier = (old self).values_at(other, old @values.size)
    identical(
      @values_at(other, @values.size),
      if other == at { earlier + [value] } else { earlier },
    )
  }

  for axis, index in at { @columns[axis].push(index) }
  @values.push(value)
}

// Adds a row that has the same coordinate as one in other columns.
fn Rows.push_row(edit self, from: [List<Int>], row: Int, value: T) {
  proved require @is_even()
  claim @is_even() and @columns.size == old @columns.size
  claim if from.size == @columns.size {
    every at: List<Int>, other: T {
      @holds(at, other)
        == ((old self).holds(at, other)
          or (identical(other, value) and at == from.map(column => column.get(row) else 0)))
    }
  }

  spec before = self
  for axis, edit column in @columns { column.push(from[axis][row]) }
  @values.push(value)

  prove if from.size == @columns.size {
    every at: List<Int> {
      @is_at(before.values.size, at) == (at == from.map(column => column.get(row) else 0))
    }
  }
}

pub fn Rows.coordinate(self, row: Int) -> List<Int> { @columns.map(column => column[row]) }

// Returns these rows, in this order.
pub fn Rows.select(self, chosen: [Int]) -> Rows<T> {
  claim result.columns.size == @columns.size and result.values.size == chosen.size
  claim every column in result.columns { column.size == chosen.size }
  claim every i, row in chosen { identical(result.values[i], @values[row]) }
  claim every axis, column in @columns {
    every i, row in chosen { result.columns[axis][i] == column[row] }
  }

  claim every at: List<Int> {
    every i, row in chosen { result.is_at(i, at) == @is_at(row, at) }
  }

  Rows {
    columns: @columns.map(column => chosen.map(row => column[row])),
    values: chosen.map(row => @values[row]),
  }
}

// Returns the same rows with just these axes, in this order.
pub fn Rows.with_axes(take self, axes: [Int]) -> Rows<T> {
  Rows { columns: axes.map(axis => @columns[axis]), values: @values }
}

// Returns the rows that have an item in `values`, with that as their value.
pub fn Rows.with_values<T: Plain, New: Plain>(self, values: [New?]) -> Rows<New> {
  claim result.columns.size == @columns.size
  claim every at: List<Int>, value: New {
    result.holds(at, value)
      == any row in 0..values.size { at == @at(row) and identical(values[row], some(value)) }
  }

  var kept = Rows<New>.new(@columns.size)
  for row, each in values {
    if each is some(value) { kept.push_row(@columns, row, value) }
  }

  kept
}

// Makes `first` the index 0 of an axis.
pub fn Rows.renumber(edit self, axis: Size, first: Int) {
  claim @columns.size == old @columns.size and axis < @columns.size
  claim every at: List<Int>, value: T {
    @holds(at, value)
      == (at.get(axis) is some(index)
        and (old self).holds(at.with_item_at(axis, index + first), value))
  }

  @columns[axis] = @columns[axis].map(index => index - first)
}

// Removes an axis on which every row has this index.
pub fn Rows.drop_axis(edit self, axis: Size, index: ProofOnly<Int>) {
  claim @columns.size == old @columns.size - 1 and axis <= @columns.size
  claim if (old self).has_only(axis, index) {
    every at: List<Int>, value: T {
      @holds(at, value)
        == (at.size == @columns.size and (old self).holds(at[..axis] + [index] + at[axis..], value))
    }
  }

  spec before = self
  _ = @columns.remove(axis)
  prove if before.has_only(axis, index) {
    every at: List<Int> {
      every row in 0..@values.size {
        @is_at(row, at)
          == (at.size == @columns.size and before.is_at(row, at[..axis] + [index] + at[axis..]))
      }
    }
  }
}

// Whether every row has this index on an axis.
pub spec fn Rows.has_only(self, axis: Size, index: Int) -> Bool {
  axis < @columns.size and every row in 0..@values.size { @columns[axis].get(row) == index }
}

// Returns the rows sorted by these axes, with the first as the most significant. Rows that tie stay
// in order.
pub fn Rows.sorted(self, order: [Int]) -> Rows<T> {
  claim result.columns.size == @columns.size
  claim every column in result.columns { column.size == result.values.size }
  claim every at: List<Int>, value: T { result.holds(at, value) == @holds(at, value) }
  claim if @has_no_repeats() and every axis in 0..@columns.size { order.has(axis) } {
    ascends(result.columns_for(order), result.values.size)
  }

  chosen = sorted_row_numbers(@columns, order, @values.size)
  sorted = @select(chosen)
  proof if @has_no_repeats() and every axis in 0..@columns.size { order.has(axis) } {
    prove every j in 0..@values.size {
      every i in 0..j { not is_tied(@columns_for(order), i, j) }
    }

    sorted_rows_ascend(@columns_for(order), @values.size, chosen, sorted.columns_for(order))
  }

  sorted
}

pub fn every_axis(rank: Size) -> List<Int> { List.filled_by(rank, axis => axis) }

// Whether a list has each of the numbers `0..count` once.
pub fn is_order(order: [Int], count: Size) -> Bool {
  order.size == count
    and order.all(n => 0 <= n < count)
    and (every j in 0..count {
      every i in 0..j { order[i] != order[j] }
    })
    and every n in 0..count { order.has(n) }
}
