// An array's axes, and the checks on the names and indexes that callers give.

import ./problem { Problem }
import ./rows

// The indexes on an axis are `0..size`.
pub data Axis { name: Text, size: Int }

Axis is Shown {
  fn text(self) -> Text { "{@name} in 0..{@size}" }
}

pub fn check_axes(axes: [Axis]) fails Problem {
  var names = Set<Text>()
  for axis in axes {
    if axis.size < 0 { fail :negative_size(axis.name) }
    if not names.add(axis.name) { fail :repeated_axis(axis.name) }
  }
}

pub spec fn is_inside(axes: [Axis], at: [Int]) -> Bool {
  at.size == axes.size and every number, axis in axes { 0 <= at[number] < axis.size }
}

pub fn check_coordinate(axes: [Axis], at: [Int]) fails Problem {
  claim succeeds == is_inside(axes, at)

  if at.size != axes.size { fail :wrong_index_count(at.size) }
  for number, axis in axes { axis.check_index(at[number]) }
}

pub fn Axis.check_index(self, index: Int) fails Problem {
  if not (0 <= index < @size) { fail :out_of_range(@name, index) }
}

pub fn sizes_of(axes: [Axis]) -> List<Int> { axes.map(axis => axis.size) }

// Returns an axis's number, which is its place in a coordinate.
pub fn number_of(axes: [Axis], name: Str) -> Int fails Problem {
  axes.find_where(axis => axis.name == name) else fail :unknown_axis(name)
}

pub spec fn are_different_axes(axes: [Axis], names: [Text]) -> Bool {
  names.all_distinct(name => name) and every name in names {
    any axis in axes { axis.name == name }
  }
}

// Returns the numbers of some different axes.
pub fn numbers_of(axes: [Axis], names: [Text]) -> List<Int> fails Problem {
  claim succeeds == are_different_axes(axes, names)
  claim if succeeds { result.all_distinct(number => number) }
  claim if succeeds {
    result.size == names.size
      and every i, number in result { 0 <= number < axes.size and axes[number].name == names[i] }
  }

  var numbers = List<Int>()
  for done, name in names {
    invariant numbers.size == done
      and every i in 0..done { axes.find_where(axis => axis.name == names[i]) == numbers[i] }
    invariant names[..done].all_distinct(each => each)

    number = number_of(axes, name)
    if numbers.has(number) { fail :repeated_axis(name) }
    numbers.push(number)
  }

  numbers
}

// The same, for names that have to include every axis.
pub fn order_of(axes: [Axis], names: [Text]) -> List<Int> fails Problem {
  claim if succeeds { rows.is_order(result, axes.size) }
  claim if succeeds {
    result.size == names.size and every i, number in result { axes[number].name == names[i] }
  }

  order = numbers_of(axes, names)
  for number, axis in axes {
    if not order.has(number) { fail :missing_axis(axis.name) }
  }

  proof pigeonhole_in_range(order, number => number, 0, axes.size)
  proof pigeonhole(range_list(0, axes.size), number => number, order)
  order
}

// Whether two coordinates have the same index on each axis of the same name.
pub spec fn is_same_cell(ours: [Axis], here: [Int], theirs: [Axis], there: [Int]) -> Bool {
  here.size == ours.size and there.size == theirs.size and every i, axis in ours {
    every j, other in theirs {
      if axis.name == other.name { here[i] == there[j] }
    }
  }
}

// Returns where each of `ours` is among `theirs`, which have to be the same axes in some order.
pub fn match_up(ours: [Axis], theirs: [Axis]) -> List<Int> fails Problem {
  claim if succeeds {
    ours.size == theirs.size
      and rows.is_order(result, theirs.size)
      and every i, axis in ours { theirs[result[i]] == axis }
  }

  order = order_of(theirs, ours.map(axis => axis.name))
  for number, axis in ours {
    if theirs[order[number]].size != axis.size { fail :different_size(axis.name) }
  }

  order
}
