// Merges the rows that have the same coordinate.

part of rows

// Returns one row for each coordinate, in order of coordinates. The values at one coordinate are
// merged from the first to the last, as in merge(merge(first, second), third).
pub fn Rows.merged<T: Plain, E>(self, merge: fn(T, T) -> T fails E) -> Rows<T> fails E {
  require @columns.all(column => column.size == @values.size)
  claim if succeeds { result.columns.size == @columns.size }
  claim if succeeds {
    every at: List<Int>, value: T {
      result.holds(at, value) == identical(folded(@values_at(at, @values.size), merge), some(value))
    }
  }

  claim succeeds == every at: List<Int> { can_fold(@values_at(at, @values.size), merge) }

  // This doesn't call `merge`, so it also covers one that has effects.
  claim if succeeds {
    every at: List<Int>, value: T {
      if result.holds(at, value) { @values_at(at, @values.size).size > 0 }
    }
  }

  distinct = distinct_coordinates(@columns, @values.size)
  var so_far = List<T?>.filled(distinct.firsts.size, none)
  for row, value in @values {
    invariant every at: List<Int> {
      every place, first in distinct.firsts {
        if @is_at(first, at) { identical(folded(@values_at(at, row), merge), so_far[place]) }
      }
    }

    invariant every at: List<Int> {
      every place, first in distinct.firsts {
        if @is_at(first, at) { (so_far[place] is none) == (@values_at(at, row).size == 0) }
      }
    }

    invariant every at: List<Int> {
      @values_at(at, row).size == 0 or any first in distinct.firsts { @is_at(first, at) }
    }

    place = distinct.place_of[row]
    spec here = @at(row)
    prove @is_at(row, here) and @is_at(distinct.firsts[place], here)
    proof failure_at_is_final(self, here, row + 1, @values.size, merge)
    so_far[place] = if so_far[place] is some(earlier) { merge(earlier, value) } else { value }
  }

  var combined = @select(distinct.firsts)
  combined.values = so_far.map(value => value else panic("each coordinate has a row"))
  combined
}

// The values that the first `count` rows have at a coordinate, in order.
pub spec fn Rows.values_at(self, at: [Int], count: Int) -> [T] {
  require count <= @values.size
  decreases count
  claim result.size == 0 or any row in 0..count { @is_at(row, at) }

  if count <= 0 { return [] }
  earlier = @values_at(at, count - 1)
  if @is_at(count - 1, at) { earlier + [@values[count - 1]] } else { earlier }
}

// Merges values from the first to the last. It's none if there are none, or if a merge fails.
pub spec fn folded<T: Plain, E>(values: [T], merge: fn(T, T) -> T fails E) -> T? {
  last = try values.last()
  if values.size == 1 { return last }
  merge_of(try folded(values[..values.size - 1], merge), last, merge)
}

// For claims: a merge's answer, or none if it fails. This is an ordinary function, and not a spec
// function, so that a user needn't prove that their merge always returns.
pub fn merge_of<T: Plain, E>(earlier: T, later: T, merge: fn(T, T) -> T fails E) -> T? {
  merge(earlier, later) catch _ { return none }
}

// Whether no merge fails on the way through these values.
pub spec fn can_fold<T: Plain, E>(values: [T], merge: fn(T, T) -> T fails E) -> Bool {
  values.size == 0 or folded(values, merge) is not none
}

// Once a merge has failed, no later value gives an answer.
proof fn failure_at_is_final<T: Plain, E>(
  given: Rows<T>,
  at: [Int],
  done: Int,
  count: Int,
  merge: fn(T, T) -> T fails E,
) {
  require 0 <= done <= count <= given.values.size
  decreases count
  claim if can_fold(given.values_at(at, count), merge) {
    can_fold(given.values_at(at, done), merge)
  }

  if done < count { failure_at_is_final(given, at, done, count - 1, merge) }
}

// The different coordinates that some rows have. `firsts` has the first row with each of them, in
// order of coordinates, and `place_of` has the place of each row's coordinate in that list.
type Distinct { firsts: List<Int>, place_of: List<Int> }

fn distinct_coordinates(columns: [List<Int>], count: Size) -> Distinct {
  proved require every column in columns { column.size == count }
  claim result.place_of.size == count
  claim every first in result.firsts { 0 <= first < count }
  claim every row, place in result.place_of {
    0 <= place < result.firsts.size and is_tied(columns, row, result.firsts[place])
  }

  claim every j in 0..result.firsts.size {
    every i in 0..j { not is_tied(columns, result.firsts[i], result.firsts[j]) }
  }

  order = sorted_row_numbers(columns, every_axis(columns.size), count)
  var firsts = List<Int>(), place_of = List.filled(count, 0)
  for done, row in order {
    invariant every i in 0..done {
      0 <= place_of[order[i]] < firsts.size
        and is_tied(columns, order[i], firsts[place_of[order[i]]])
    }

    invariant every j in 0..firsts.size {
      every i in 0..j { is_before(columns, firsts[i], firsts[j], 0) }
    }

    if firsts.is_empty() or is_new_coordinate(columns, firsts[firsts.size - 1], row) {
      firsts.push(row)
    }

    place_of[row] = firsts.size - 1
  }

  Distinct { firsts, place_of }
}

// Says whether a row's coordinate differs from that of the row that was sorted before it.
fn is_new_coordinate(columns: [List<Int>], previous: Int, row: Int) -> Bool {
  claim if result { is_before(columns, previous, row, 0) } else { is_tied(columns, previous, row) }

  for column in columns {
    if column[previous] < column[row] { return true }
    if column[previous] > column[row] { panic("the rows were sorted") }
  }

  false
}
