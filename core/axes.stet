// The checks on an array's axes, and on the names and indexes that callers give.

import ../types/axes { Axis }
import ../types/problem { Problem }
import ./rows { Rows }

pub spec fn are_valid(axes: [Axis]) -> Bool {
  axes.all_distinct(axis => axis.name) and every axis in axes { axis.size >= 0 }
}

pub fn check_axes(axes: [Axis]) fails Problem {
  claim succeeds == are_valid(axes)

  var names = Set<Text>()
  for done, axis in axes {
    invariant every name: Text {
      names.has(name) == any i in 0..done { axes[i].name == name }
    }

    if axis.size < 0 { fail :negative_size(axis.name) }
    if not names.add(axis.name) { fail :repeated_axis(axis.name) }
  }
}

pub spec fn is_inside(axes: [Axis], at: [Int]) -> Bool {
  at.size == axes.size and every number, axis in axes { 0 <= at[number] < axis.size }
}

pub spec fn are_inside<T: Plain>(axes: [Axis], given: Rows<T>) -> Bool {
  every at: List<Int>, value: T {
    if given.holds(at, value) { is_inside(axes, at) }
  }
}

// Rows that are inside an array are still inside it when just some of its axes are kept.
pub proof fn some_axes_are_inside<T: Plain>(
  axes: [Axis],
  given: Rows<T>,
  kept: [Int],
  part: Rows<T>,
) {
  require are_inside(axes, given), given.is_even(), given.columns.size == axes.size
  require every number in kept { 0 <= number < axes.size }
  require part.columns == given.columns_for(kept), part.values.size == given.values.size
  claim every at: List<Int> {
    every row in 0..part.values.size {
      if part.is_at(row, at) { is_inside(kept.map(number => axes[number]), at) }
    }
  }

  prove every row in 0..given.values.size { is_inside(axes, given.at(row)) } by {
    prove given.holds(given.at(row), given.values[row])
  }
}

pub fn check_coordinate(axes: [Axis], at: [Int]) fails Problem {
  claim succeeds == is_inside(axes, at)

  if at.size != axes.size { fail :wrong_index_count(at.size) }
  for number, axis in axes { axis.check_index(at[number]) }
}

pub fn sizes_of(axes: [Axis]) -> List<Int> { axes.map(axis => axis.size) }

// Returns an axis's number, which is its place in a coordinate.
pub fn number_of(axes: [Axis], name: Str) -> Int fails Problem {
  axes.find_where(axis => axis.name == name) else fail :unknown_axis(name)
}

pub spec fn are_different_axes(axes: [Axis], names: [Text]) -> Bool {
  names.all_distinct(name => name) and every name in names {
    any axis in axes { axis.name == name }
  }
}

// Returns the numbers of some different axes.
pub fn numbers_of(axes: [Axis], names: [Text]) -> List<Int> fails Problem {
  claim succeeds == are_different_axes(axes, names)
  claim if succeeds { result.all_distinct(number => number) }
  claim if succeeds {
    result.size == names.size
      and every i, number in result { 0 <= number < axes.size and axes[number].name == names[i] }
  }

  var numbers = List<Int>()
  for done, name in names {
    invariant numbers.size == done
      and every i in 0..done { axes.find_where(axis => axis.name == names[i]) == numbers[i] }
    invariant names[..done].all_distinct(each => each)

    number = number_of(axes, name)
    if numbers.has(number) { fail :repeated_axis(name) }
    numbers.push(number)
  }

  numbers
}

pub spec fn has_each_name_once(axes: [Axis], names: [Text]) -> Bool {
  are_different_axes(axes, names) and every axis in axes { names.has(axis.name) }
}

// Returns the numbers of all the axes, in the order of these names.
pub fn order_of_names(axes: [Axis], names: [Text]) -> List<Int> fails Problem {
  claim if are_valid(axes) { succeeds == has_each_name_once(axes, names) }
  claim never fails :too_large
  claim if succeeds { rows.is_order(result, axes.size) }
  claim if succeeds {
    result.size == names.size and every i, number in result { axes[number].name == names[i] }
  }

  order = numbers_of(axes, names)
  prove if are_valid(axes) {
    every number, axis in axes { order.has(number) == names.has(axis.name) }
  }

  for number, axis in axes {
    if not order.has(number) { fail :missing_axis(axis.name) }
  }

  proof pigeonhole_in_range(order, number => number, 0, axes.size)
  proof pigeonhole(range_list(0, axes.size), number => number, order)
  order
}

// Whether two coordinates have the same index on each axis of the same name.
pub spec fn is_same_cell(ours: [Axis], here: [Int], theirs: [Axis], there: [Int]) -> Bool {
  here.size == ours.size and there.size == theirs.size and every i, axis in ours {
    every j, other in theirs {
      if axis.name == other.name { here[i] == there[j] }
    }
  }
}

// The coordinate that a cell has if its axes are declared in another order.
pub spec fn same_cell(ours: [Axis], here: [Int], theirs: [Axis]) -> [Int] {
  claim if are_valid(ours) and here.size == ours.size { is_same_cell(ours, here, theirs, result) }

  theirs.map(other => here.get(ours.find_where(axis => axis.name == other.name) else -1) else 0)
}

// Whether these are the same axes, with the same sizes, in some order.
pub spec fn are_same(ours: [Axis], theirs: [Axis]) -> Bool {
  (every axis in ours { theirs.has(axis) }) and every axis in theirs { ours.has(axis) }
}

// Returns where each of `ours` is among `theirs`.
pub fn match_up(ours: [Axis], theirs: [Axis]) -> List<Int> fails Problem {
  claim if are_valid(ours) and are_valid(theirs) { succeeds == are_same(ours, theirs) }
  claim if succeeds {
    ours.size == theirs.size
      and rows.is_order(result, theirs.size)
      and every i, axis in ours { theirs[result[i]] == axis }
  }

  order = order_of_names(theirs, ours.map(axis => axis.name))
  for number, axis in ours {
    if theirs[order[number]].size != axis.size { fail :different_size(axis.name) }
  }

  order
}

// Whether an array has each of a table's axes, in the same size.
pub spec fn are_among(table: [Axis], axes: [Axis]) -> Bool {
  every axis in table { axes.has(axis) }
}

// Returns where each of a table's axes is among an array's, which may have others too.
pub fn find_among(table: [Axis], axes: [Axis]) -> List<Int> fails Problem {
  claim if are_valid(axes) { succeeds == are_among(table, axes) }
  claim if succeeds { are_places(result, table, axes) }

  var numbers = List<Int>()
  for axis in table {
    number = number_of(axes, axis.name)
    if axes[number].size != axis.size { fail :different_size(axis.name) }
    numbers.push(number)
  }

  numbers
}

pub spec fn are_places(numbers: [Int], table: [Axis], axes: [Axis]) -> Bool {
  numbers.size == table.size
    and every i, number in numbers { 0 <= number < axes.size and axes[number] == table[i] }
}

// Whether a table with these axes can group the axis with this name into a new one.
pub spec fn suit_grouping(axes: [Axis], name: Str, table: [Axis], into: Axis) -> Bool {
  are_among(table, axes)
    and (any axis in table { axis.name == name })
    and can_replace(axes, name, into)
}

pub spec fn can_replace(axes: [Axis], name: Str, into: Axis) -> Bool {
  into.size >= 0 and every axis in axes { axis.name == name or axis.name != into.name }
}

// The same axes, with another in place of the one that has this name.
pub spec fn replaced(axes: [Axis], name: Str, into: Axis) -> [Axis] {
  axes.map(axis => if axis.name == name { into } else { axis })
}

// Returns the same axes, with another in place of one. It may have that one's name.
pub fn replace_at(axes: [Axis], number: Int, into: Axis) -> List<Axis> fails Problem {
  require 0 <= number < axes.size
  spec name = axes[number].name
  claim if succeeds {
    are_valid(result) and result == axes.with_item_at(number, into)
  }

  claim if are_valid(axes) {
    succeeds == can_replace(axes, name, into)
      and if succeeds { result == replaced(axes, name, into) }
  }

  var changed = copy axes
  changed[number] = into
  check_axes(changed)
  changed
}
