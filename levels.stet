// Sparse arrays of any dimension, stored one axis at a time. Each level is dense, with a slot for
// every index, or compressed, with a list of those in use. The order of the axes and the type of
// each level are chosen from the data, and never change what an array holds.
//
//     var builder = Builder<Int>.new([Axis { name: "store", size: 40 }, Axis { name: "day", size: 365 }])
//     builder.add([7, 100], 3)
//     sales = builder.build()
//     expect sales.get([7, 100]) == 3

pub module

import ./core/axes as axis_list
import ./core/prefixes { Counter }
import ./core/problem
import ./core/rows { Rows }
import ./core/search
import ./core/store { Store }
import ./core/value as values

pub type Axis = axis_list.Axis
pub type Problem = problem.Problem
pub trait Value = values.Value

// A coordinate has an index for each axis, in the order that the axes were declared.
pub data Entry<T: Value> { at: List<Int>, value: T }

// Collects entries in any order, and then builds an array from them.
pub type Builder<T: Value> { axes: List<Axis>, rows: Rows<T> }

pub fn Builder.new(take axes: List<Axis>) -> Builder<T> fails Problem {
  axis_list.check_axes(axes)
  Builder { rows: Rows.new(axes.size), axes }
}

// Adds an entry. If the coordinate is refused, nothing is added.
pub fn Builder.add(edit self, at: [Int], value: T) fails Problem {
  axis_list.check_coordinate(@axes, at)
  @rows.push(at, value)
}

// Builds an array in the smallest layout found. Values at the same coordinate are added up, in the
// order that they came.
pub fn Builder.build(self) -> SparseArray<T> fails Problem { @build_by(values.add) }

// The same, but values at the same coordinate become merge(merge(first, second), third) and so on.
pub fn Builder.build_by<T: Value, E>(self, merge: fn(T, T) -> T fails E) -> SparseArray<T> fails E {
  arrange(@axes, @rows.merged(merge))
}

pub type SparseArray<T: Value> { pub readonly axes: List<Axis>, store: Store<T> }

// Stores rows that all have different coordinates, in the smallest of the candidate layouts.
fn arrange<T: Value>(take axes: List<Axis>, given: Rows<T>) -> SparseArray<T> {
  axis_sizes = axis_list.sizes_of(axes)
  var counter = Counter.new(given.columns, given.values.size)
  best = search.candidates(edit counter, axis_sizes, T.stored_bytes)[0]
  SparseArray { axes, store: Store.pack(given, axis_sizes, best.order, best.kinds, T.zero) }
}

// Returns the value at a coordinate, or none if there's no entry there.
pub fn SparseArray.get(self, at: [Int]) -> T? fails Problem {
  axis_list.check_coordinate(@axes, at)
  @store.get(at)
}

// Returns the entries in order of their coordinates, whatever the layout is.
pub fn SparseArray.entries(self) -> List<Entry<T>> {
  sorted = @sorted_rows()
  List.filled_by(sorted.values.size, row => {
    Entry { at: sorted.coordinate(row), value: sorted.values[row] }
  })
}

fn SparseArray.sorted_rows(self) -> Rows<T> { @store.unpack().sorted(rows.every_axis(@axes.size)) }
