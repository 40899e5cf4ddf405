part of rows

proof fn before_is_transitive(columns: [List<Int>], a: Int, b: Int, c: Int, axis: Int) {
  decreases columns.size - axis

  about is_before(columns, a, b, axis), is_before(columns, b, c, axis)
  claim if is_before(columns, a, b, axis) and is_before(columns, b, c, axis) {
    is_before(columns, a, c, axis)
  }

  if axis < columns.size { before_is_transitive(columns, a, b, c, axis + 1) }
}

proof fn before_is_total(columns: [List<Int>], a: Int, b: Int, axis: Int) {
  require 0 <= axis <= columns.size
  require every column in columns { 0 <= a < column.size and 0 <= b < column.size }
  decreases columns.size - axis
  claim is_before(columns, a, b, axis)
    or is_before(columns, b, a, axis)
    or every later in axis..columns.size { columns[later][a] == columns[later][b] }

  if axis < columns.size { before_is_total(columns, a, b, axis + 1) }
}

// Two rows compare the same way wherever they're moved to.
proof fn before_is_kept(
  from: [List<Int>],
  a: Int,
  b: Int,
  to: [List<Int>],
  c: Int,
  d: Int,
  axis: Int,
) {
  require from.size == to.size
  require every n, column in from {
    column.get(a) == to[n].get(c) and column.get(b) == to[n].get(d)
  }

  decreases from.size - axis
  claim is_before(from, a, b, axis) == is_before(to, c, d, axis)

  if axis < from.size { before_is_kept(from, a, b, to, c, d, axis + 1) }
}

// Sorted rows ascend strictly if no two of them are tied.
proof fn sorted_rows_ascend(from: [List<Int>], count: Int, chosen: [Int], to: [List<Int>]) {
  require count >= 0, is_permutation(chosen, range_list(0, count)), from.size == to.size
  require every column in from { column.size == count }
  require every j in 0..count {
    every i in 0..j { not is_tied(from, i, j) }
  }

  require every j in 0..chosen.size {
    every i in 0..j { not is_before(from, chosen[j], chosen[i], 0) }
  }

  require every n, column in from {
    every i, row in chosen { to[n].get(i) == column.get(row) }
  }

  claim ascends(to, count)

  permutation_distinct(chosen, range_list(0, count), row => row)
  prove chosen.size == count and every row in chosen { 0 <= row < count }
  prove every j in 0..count {
    every i in 0..j { is_before(to, i, j, 0) }
  } by {
    prove not is_tied(from, chosen[i], chosen[j]) by { cases chosen[i] < chosen[j] }
    before_is_total(from, chosen[i], chosen[j], 0)
    before_is_kept(from, chosen[i], chosen[j], to, i, j, 0)
  }
}

// Rows compare as their coordinates do.
proof fn before_is_less(
  columns: [List<Int>],
  a: Int,
  b: Int,
  first: [Int],
  second: [Int],
  axis: Int,
) {
  require 0 <= axis <= columns.size, first.size == columns.size, second.size == columns.size
  require every n, column in columns { column.get(a) == first[n] and column.get(b) == second[n] }
  decreases columns.size - axis
  claim is_before(columns, a, b, axis) == (first[axis..] < second[axis..])

  if axis < columns.size { before_is_less(columns, a, b, first, second, axis + 1) }
}

pub proof fn coordinates_ascend<T: Plain>(given: Rows<T>) {
  require given.is_even(), ascends(given.columns, given.values.size)
  claim given.is_in_order()

  prove every j in 0..given.values.size {
    every i in 0..j { given.at(i) < given.at(j) }
  } by {
    before_is_less(given.columns, i, j, given.at(i), given.at(j), 0)
  }
}

// Putting the columns in another order puts each coordinate's indexes in that order.
pub proof fn turned_rows_hold_the_same<T: Plain>(given: Rows<T>, order: [Int], turned: Rows<T>) {
  require is_order(order, given.columns.size)
  require turned.columns == given.columns_for(order), identical(turned.values, given.values)
  claim every at: List<Int>, there: List<Int>, value: T {
    if there.size == order.size and at == order.map(axis => there[axis]) {
      turned.holds(at, value) == given.holds(there, value)
    }
  }
}
