// Sparse arrays of any dimension, stored one axis at a time. Each level is dense, with a slot for
// every index, or compressed, with a list of those in use. The order of the axes and the type of
// each level are chosen from the data, and never change what an array holds.
//
//     axes = [Axis { name: "store", size: 40 }, Axis { name: "day", size: 365 }]
//     var builder = Builder<Int>.new(axes)
//     builder.add([7, 100], 3)
//     sales = builder.build()
//     expect sales.get([7, 100]) == 3

// This file has the public types, and the calls that build and read an array. The other calls are
// in calls/, and the spec functions that their claims use are in specs/.
//
// No `pub` function anywhere in the package may have a `proved require`. Every program that imports
// the package would have to prove it again, and all that it rests on. Write `claim if …` instead.

pub module

part calls/combining, calls/layouts, calls/lengthening, calls/lookups, calls/slicing, calls/summing
part packing, specs/arrays, specs/lookups
part proofs/combining, proofs/layouts, proofs/levels, proofs/lookups

import ./core/axes as axis_list
import ./core/explanation
import ./core/layout as layouts
import ./core/prefixes { Counter }
import ./core/rows { Rows }
import ./core/search
import ./core/sizes
import ./core/store { Store }
import ./core/value as values
import ./types/axes as axis_type
import ./types/layout as layout_type
import ./types/problem

// An alias is enough for Stet, but Python, Go and Rust need a type's own module to be `pub`. So
// these are declared in types/, which users still can't import. If a library has a type of the same
// name, its callers tell ours apart by the file's name, so renaming a file there would break them.

pub type Axis = axis_type.Axis
pub type LevelType = layout_type.LevelType
pub type Problem = problem.Problem

pub trait Value = values.Value

// The limit if `convert` is given none, and the most that `lengthen` counts any limit as. Every
// slot takes a byte or more, so a layout within it never needs a longer list than Stet allows.
const default_max_bytes = 1 << 48

// A coordinate has an index for each axis, in the order that the axes were declared.
pub data Entry<T: Value> { at: List<Int>, value: T }

// Another package can't print a type that holds a list or a text, unless it has a line like this.
Entry<T: Value + Shown> is Shown {
  fn text(self) -> Text { "{@value} at {@at}" }
}

// An axis order with its best level types, and the size that they give.
pub data Candidate { layout: List<LevelType>, bytes: Int }

Candidate is Shown {
  fn text(self) -> Text { "{@layout} in {@bytes.with_commas()} bytes" }
}

// Collects entries in any order, and then builds an array from them.
pub type Builder<T: Value> { axes: List<Axis>, rows: Rows<T> }
  claim axis_list.are_valid(@axes)
  claim every at: List<Int> {
    @rows.values_at(at, @rows.values.size).size == 0 or axis_list.is_inside(@axes, at)
  }

pub fn Builder.new(take axes: List<Axis>) -> Builder<T> fails Problem {
  claim succeeds == axis_list.are_valid(axes)
  claim if succeeds {
    result.axes == axes and every at: List<Int> { result.added_at(at).size == 0 }
  }

  axis_list.check_axes(axes)
  Builder { rows: Rows.new(axes.size), axes }
}

// Adds an entry. If the coordinate is refused, nothing is added.
pub fn Builder.add(edit self, at: [Int], value: T) fails Problem {
  claim succeeds == axis_list.is_inside(@axes, at)
  claim @axes == old @axes
  claim every other: List<Int> {
    earlier = (old self).added_at(other)
    identical(@added_at(other), if succeeds and other == at { earlier + [value] } else { earlier })
  }

  axis_list.check_coordinate(@axes, at)
  @rows.push(at, value)
}

// Builds an array in the smallest layout found. Values at the same coordinate are added up, in the
// order that they came.
pub fn Builder.build(self) -> SparseArray<T> fails Problem {
  claim if succeeds { result.is_summed_from(self) and result.has_best_layout() }

  claim succeeds == every at: List<Int> { values.can_sum(@added_at(at)) }

  @build_by(values.add)
}

// The same, but values at the same coordinate become merge(merge(first, second), third) and so on.
pub fn Builder.build_by<T: Value, E>(self, merge: fn(T, T) -> T fails E) -> SparseArray<T> fails E {
  claim if succeeds {
    result.is_built_from(self, merge) and result.has_best_layout()
  }

  claim succeeds == every at: List<Int> { rows.can_fold(@added_at(at), merge) }

  // This is for `build`, whose proof can't match an `add` in its claims to the one that it passes.
  claim if values.adds(merge) {
    succeeds == every at: List<Int> { values.can_sum(@added_at(at)) }
      and if succeeds { result.is_summed_from(self) }
  }

  proof if values.adds(merge) { folds_are_sums(self, merge) }
  arrange(@axes, @rows.merged(merge))
}

pub type SparseArray<T: Value> {
  pub readonly axes: List<Axis>,
  store: Store<T>,
  // The `max_bytes` that `convert` set the level types with, or none if the package chose them.
  internal readonly limit: Int? = none,
}
  claim axis_list.are_valid(@axes) and @store.levels.size == @axes.size

  // No operation leaves an entry outside the array.
  claim every at: List<Int>, value: T {
    if @store.holds(at, value) { axis_list.is_inside(@axes, at) }
  }
  claim store.fit(@store.levels, @axes.map(axis => axis.size))

// Returns the value at a coordinate, or none if there's no entry there.
pub fn SparseArray.get(self, at: [Int]) -> T? fails Problem {
  claim succeeds == axis_list.is_inside(@axes, at)
  claim if succeeds {
    every value: T { identical(result, some(value)) == @holds(at, value) }
  }

  claim if succeeds { identical(result, @value_at(at)) }

  axis_list.check_coordinate(@axes, at)
  @store.get(at)
}

pub fn SparseArray.entry_count(self) -> Size { @store.entry_count() }

// Returns the entries in order of their coordinates, whatever the layout is.
pub fn SparseArray.entries(self) -> List<Entry<T>> {
  claim every entry in result { @holds(entry.at, entry.value) }
  claim every at: List<Int>, value: T {
    if @holds(at, value) {
      any entry in result { entry.at == at and identical(entry.value, value) }
    }
  }

  claim every j in 0..result.size {
    every i in 0..j { result[i].at < result[j].at }
  }

  sorted = @sorted_rows()
  proof rows.coordinates_ascend(sorted)
  list_of(sorted)
}

fn list_of<T: Value>(given: Rows<T>) -> List<Entry<T>> {
  claim is_list_of(result, given)
  claim every row, entry in result { entry.at == given.at(row) }

  List.filled_by(given.values.size, row => {
    Entry { at: given.coordinate(row), value: given.values[row] }
  })
}
