// Sparse arrays of any dimension, stored one axis at a time. Each level is dense, with a slot for
// every index, or compressed, with a list of those in use. The order of the axes and the type of
// each level are chosen from the data, and never change what an array holds.
//
//     axes = [Axis { name: "store", size: 40 }, Axis { name: "day", size: 365 }]
//     var builder = Builder<Int>.new(axes)
//     builder.add([7, 100], 3)
//     sales = builder.build()
//     expect sales.get([7, 100]) == 3

// No `pub` function, here or in core/, may have a `proved require`. Every program that imports the
// package would have to prove it again, and all that it rests on. Write `claim if …` instead.

pub module

part calls/layouts, calls/lengthening, calls/lookups
part packing, specs/arrays, specs/lookups, proofs/levels, proofs/lookups

import ./core/axes as axis_list
import ./core/explanation
import ./core/layout as layouts
import ./core/prefixes { Counter }
import ./core/rows { Rows }
import ./core/search
import ./core/sizes
import ./core/store { Store }
import ./core/value as values
import ./types/axes as axis_type
import ./types/layout as layout_type
import ./types/problem

// An alias is enough for Stet, but Python, Go and Rust need a type's own module to be `pub`. So
// these are declared in types/, which users still can't import. If a library has a type of the same
// name, its callers tell ours apart by the file's name, so renaming a file there would break them.

pub type Axis = axis_type.Axis
pub type LevelType = layout_type.LevelType
pub type Problem = problem.Problem

pub trait Value = values.Value

// No list can have more items than this, so it's the default for `max_bytes`.
const largest_list = 1 << 48

// A coordinate has an index for each axis, in the order that the axes were declared.
pub data Entry<T: Value> { at: List<Int>, value: T }

// Another package can't print a type that holds a list or a text, unless it has a line like this.
Entry<T: Value + Shown> is Shown {
  fn text(self) -> Text { "{@value} at {@at}" }
}

// An axis order with its best level types, and the size that they give.
pub data Candidate { layout: List<LevelType>, bytes: Int }

Candidate is Shown {
  fn text(self) -> Text { "{@layout} in {@bytes.with_commas()} bytes" }
}

// Collects entries in any order, and then builds an array from them.
pub type Builder<T: Value> { axes: List<Axis>, rows: Rows<T> }
  claim axis_list.are_valid(@axes)
  claim every at: List<Int> {
    @rows.values_at(at, @rows.values.size).size == 0 or axis_list.is_inside(@axes, at)
  }

pub fn Builder.new(take axes: List<Axis>) -> Builder<T> fails Problem {
  claim succeeds == axis_list.are_valid(axes)
  claim if succeeds {
    result.axes == axes and every at: List<Int> { result.added_at(at).size == 0 }
  }

  axis_list.check_axes(axes)
  Builder { rows: Rows.new(axes.size), axes }
}

// Adds an entry. If the coordinate is refused, nothing is added.
pub fn Builder.add(edit self, at: [Int], value: T) fails Problem {
  claim succeeds == axis_list.is_inside(@axes, at)
  claim @axes == old @axes
  claim every other: List<Int> {
    earlier = (old self).added_at(other)
    identical(@added_at(other), if succeeds and other == at { earlier + [value] } else { earlier })
  }

  axis_list.check_coordinate(@axes, at)
  @rows.push(at, value)
}

// Builds an array in the smallest layout found. Values at the same coordinate are added up, in the
// order that they came.
pub fn Builder.build(self) -> SparseArray<T> fails Problem {
  claim if succeeds { result.is_summed_from(self) and result.has_best_layout() }

  claim succeeds == every at: List<Int> { values.can_sum(@added_at(at)) }

  @build_by(values.add)
}

// The same, but values at the same coordinate become merge(merge(first, second), third) and so on.
pub fn Builder.build_by<T: Value, E>(self, merge: fn(T, T) -> T fails E) -> SparseArray<T> fails E {
  claim if succeeds {
    result.is_built_from(self, merge) and result.has_best_layout()
  }

  claim succeeds == every at: List<Int> { rows.can_fold(@added_at(at), merge) }

  // This is for `build`, whose proof can't match an `add` in its claims to the one that it passes.
  claim if values.adds(merge) {
    succeeds == every at: List<Int> { values.can_sum(@added_at(at)) }
      and if succeeds { result.is_summed_from(self) }
  }

  proof if values.adds(merge) { folds_are_sums(self, merge) }
  arrange(@axes, @rows.merged(merge))
}

pub type SparseArray<T: Value> {
  pub readonly axes: List<Axis>,
  store: Store<T>,
  // The `max_bytes` that `convert` set the level types with, or none if the package chose them.
  internal readonly limit: Int? = none,
}
  claim axis_list.are_valid(@axes) and @store.levels.size == @axes.size

  // No operation leaves an entry outside the array.
  claim every at: List<Int>, value: T {
    if @store.holds(at, value) { axis_list.is_inside(@axes, at) }
  }
  claim store.fit(@store.levels, @axes.map(axis => axis.size))

// Returns the value at a coordinate, or none if there's no entry there.
pub fn SparseArray.get(self, at: [Int]) -> T? fails Problem {
  claim succeeds == axis_list.is_inside(@axes, at)
  claim if succeeds {
    every value: T { identical(result, some(value)) == @holds(at, value) }
  }

  claim if succeeds { identical(result, @value_at(at)) }

  axis_list.check_coordinate(@axes, at)
  prove if @value_at(at) is some(value) { @holds(at, value) }
  found = @store.get(at)
  prove if found is some(value) { @holds(at, value) }
  found
}

pub fn SparseArray.entry_count(self) -> Size { @store.entry_count() }

// Returns the entries in order of their coordinates, whatever the layout is.
pub fn SparseArray.entries(self) -> List<Entry<T>> {
  claim every entry in result { @holds(entry.at, entry.value) }
  claim every at: List<Int>, value: T {
    if @holds(at, value) {
      any entry in result { entry.at == at and identical(entry.value, value) }
    }
  }

  claim every j in 0..result.size {
    every i in 0..j { result[i].at < result[j].at }
  }

  sorted = @sorted_rows()
  listed = list_of(sorted)
  prove every j in 0..listed.size {
    every i in 0..j { listed[i].at < listed[j].at }
  } by {
    rows.before_is_less(sorted.columns, i, j, listed[i].at, listed[j].at, 0)
  }

  listed
}

fn list_of<T: Value>(given: Rows<T>) -> List<Entry<T>> {
  claim is_list_of(result, given)

  List.filled_by(given.values.size, row => {
    Entry { at: given.coordinate(row), value: given.values[row] }
  })
}

// Returns the part with the indexes `from..to` on one axis. They're renumbered to start at 0.
pub fn SparseArray.slice(self, name: Str, from: Int, to: Int) -> SparseArray<T> fails Problem {
  spec found = @axes.find_where(axis => axis.name == name)
  claim succeeds == (found is some(n) and 0 <= from <= to <= @axes[n].size)
  claim if succeeds { result.has_best_layout() }
  claim if succeeds and found is some(n) {
    result.axes == @axes.with_item_at(n, Axis { name: @axes[n].name, size: to - from })
      and every at: List<Int>, value: T {
        result.holds(at, value)
          == (at.get(n) is some(index)
            and 0 <= index < to - from
            and @holds(at.with_item_at(n, index + from), value))
      }
  }

  number = axis_list.number_of(@axes, name)
  if not (0 <= from <= to <= @axes[number].size) { fail :bad_slice(name, from, to) }
  var kept = @store.unpack_between(number, from, to), axes = copy @axes
  kept.renumber(number, from)
  axes[number].size = to - from
  arrange(axes, kept)
}

// Returns the part with one index on an axis. The result doesn't have that axis.
pub fn SparseArray.slice_at(self, name: Str, index: Int) -> SparseArray<T> fails Problem {
  spec found = @axes.find_where(axis => axis.name == name)
  claim succeeds == (found is some(n) and 0 <= index < @axes[n].size)
  claim if succeeds { result.has_best_layout() }
  claim if succeeds and found is some(n) {
    result.axes == @axes.without(n) and every at: List<Int>, value: T {
      result.holds(at, value)
        == (at.size == @axes.size - 1 and @holds(at[..n] + [index] + at[n..], value))
    }
  }

  number = axis_list.number_of(@axes, name)
  @axes[number].check_index(index)
  var kept = @store.unpack_between(number, index, index + 1), axes = copy @axes
  kept.drop_axis(number, proof_only(index))
  _ = axes.remove(number)
  arrange(axes, kept)
}

// Adds up the values along some axes, which the result doesn't have. Values are added in order of
// their coordinates, so that rounding and overflow don't depend on the layout.
pub fn SparseArray.sum_over(self, names: [Text]) -> SparseArray<T> fails Problem {
  spec left = range_list(0, @axes.size).filter(number => not names.has(@axes[number].name))
  claim if succeeds {
    result.axes == left.map(number => @axes[number]) and result.has_best_layout()
  }

  claim if succeeds and @entries() returns listed {
    every at: List<Int>, value: T {
      result.holds(at, value)
        == identical(values.summed(values_under(listed, left, at)), some(value))
    }
  }

  claim if @entries() returns listed {
    succeeds
      == (axis_list.are_different_axes(@axes, names)
        and every at: List<Int> { values.can_sum(values_under(listed, left, at)) })
  }

  _ = axis_list.numbers_of(@axes, names)
  kept = rows.every_axis(@axes.size).filter(number => not names.has(@axes[number].name))
  prove rows.every_axis(@axes.size) == range_list(0, @axes.size)
  Builder { axes: kept.map(number => @axes[number]), rows: @rows_on(kept) }.build()
}

// Returns the entries in order of their coordinates, with just their indexes on these axes.
fn SparseArray.rows_on(self, kept: [Int]) -> Rows<T> {
  proved require every number in kept { 0 <= number < @axes.size }
  claim result.columns.size == kept.size
  claim every at: List<Int> {
    result.values_at(at, result.values.size).size == 0
      or axis_list.is_inside(kept.map(number => @axes[number]), at)
  }

  claim if @entries() returns listed {
    every at: List<Int> {
      identical(result.values_at(at, result.values.size), values_under(listed, kept, at))
    }
  }

  projected = @sorted_rows().with_axes(kept)
  proof axis_list.some_axes_are_inside(@axes, @sorted_rows(), kept, projected)
  proof if @entries() returns listed {
    prove is_list_of(listed, @sorted_rows())
    prove every at: List<Int> {
      identical(projected.values_at(at, projected.values.size), values_under(listed, kept, at))
    } by {
      rows_have_values_under(projected, listed, kept, at, listed.size)
    }
  }

  projected
}

// Adds up all the values, in order of their coordinates.
pub fn SparseArray.total(self) -> T fails Problem {
  claim if @entries() returns listed {
    added = listed.map(entry => entry.value)
    sum = if added.size == 0 { some(T.zero) } else { values.summed(added) }
    if succeeds { identical(sum, some(result)) } else { sum is none }
  }

  in_order = @sorted_rows().values
  prove if @entries() returns listed { identical(in_order, listed.map(entry => entry.value)) }
  var total = in_order.first() else return T.zero
  for done in 1..in_order.size {
    invariant identical(values.summed(in_order[..done]), some(total))

    proof values.overflow_is_final(in_order, done + 1)
    total = values.add(total, in_order[done])
  }

  total
}

// Combines two arrays that have the same axes, which are matched by name. `decide` is given both
// arrays' values at each coordinate where either has an entry, in order of coordinates. It returns
// the result's value there, or none for no entry.
pub fn SparseArray.combine<T: Value, Other: Value, Out: Value, E>(
  self,
  other: SparseArray<Other>,
  decide: fn(T?, Other?) -> Out? fails E,
) -> SparseArray<Out> fails Problem | E {
  claim succeeds == @can_combine(other, decide)
  claim if succeeds {
    result.is_combined_from(self, other, decide) and result.has_best_layout()
  }

  order = axis_list.match_up(@axes, other.axes)
  ours = @sorted_rows()
  theirs = other.rows_by(order)
  prove every at: List<Int> { identical(ours.value_at(at), @value_at(at)) } by {
    same_value(ours, at, self, at)
  }

  prove every at: List<Int>, there: List<Int> {
    if axis_list.is_same_cell(@axes, at, other.axes, there) {
      identical(theirs.value_at(at), other.value_at(there))
    }
  } by {
    prove at == order.map(axis => there[axis])
    same_value(theirs, at, other, there)
  }

  prove every at: List<Int> {
    axis_list.is_inside(@axes, at) or (ours.value_at(at) is none and theirs.value_at(at) is none)
  } by {
    prove if ours.value_at(at) is some(value) { ours.holds(at, value) }
    prove if theirs.value_at(at) is some(value) { theirs.holds(at, value) }
  }

  prove every at: List<Int> {
    if @can_combine(other, decide) {
      rows.can_decide(ours.value_at(at), theirs.value_at(at), decide)
    }
  } by {
    spec there = axis_list.same_cell(@axes, at, other.axes)
    prove if at.size == @axes.size { axis_list.is_same_cell(@axes, at, other.axes, there) }
  }

  arrange(@axes, rows.combine(ours, theirs, decide))
}

// Returns the entries as they'd be if the axes had been declared in this order, sorted.
fn SparseArray.rows_by(self, order: [Int]) -> Rows<T> {
  proved require rows.is_order(order, @axes.size)
  claim result.columns.size == @axes.size and result.is_even()
  claim axis_list.are_inside(order.map(number => @axes[number]), result)
  claim rows.ascends(result.columns, result.values.size)
  claim every at: List<Int>, there: List<Int>, value: T {
    if there.size == @axes.size and at == order.map(axis => there[axis]) {
      result.holds(at, value) == @holds(there, value)
    }
  }

  sorted = @store.unpack().sorted(order)
  spec before = sorted
  turned = sorted.with_axes(order)
  proof axis_list.some_axes_are_inside(@axes, before, order, turned)
  proof rows.turned_rows_hold_the_same(before, order, turned)
  turned
}

// Adds two arrays that have the same axes. The result has an entry wherever either of them does.
pub fn SparseArray.plus(self, other: SparseArray<T>) -> SparseArray<T> fails Problem {
  claim succeeds == @can_combine(other, values.add_present)
  claim if succeeds {
    result.is_combined_from(self, other, values.add_present) and result.has_best_layout()
  }

  @combine(other, values.add_present)
}
