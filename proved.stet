// Laws about several calls. This file has no "pub module" line, so the package's users can't import
// it.

import ./levels { Axis, Builder, Entry, LevelType, SparseArray, Value }

// Every layout gives the same value at every coordinate, and none where there's no entry.
fn layout_is_unseen<T: Value>(
  array: SparseArray<T>,
  layout: [LevelType],
  at: [Int],
) -> ProofOnly<Bool> {
  claim if succeeds { result }

  before = array.get(at)
  converted = array.convert(layout)
  after = converted.get(at)
  prove if before is some(value) { array.holds(at, value) and converted.holds(at, value) }
  prove if after is some(value) { converted.holds(at, value) and array.holds(at, value) }
  proof_only(identical(before, after))
}

// A generic function is proved for the types that it's called with.
pub fn layout_is_unseen_for_both_types(
  counts: SparseArray<Int>,
  amounts: SparseArray<F64>,
  layout: [LevelType],
  at: [Int],
) {
  _ = layout_is_unseen(counts, layout, at)
  _ = layout_is_unseen(amounts, layout, at)
}

// A function that takes a closure is proved for the closures that it's given, and this one could be
// any function.
pub data Merge { of: fn(Int, Int) -> Int }

pub fn build_by_any_merge(builder: Builder<Int>, merge: Merge) -> SparseArray<Int> {
  builder.build_by((earlier, later) => merge.of(earlier, later))
}

pub data Decide { of: fn(Int?, F64?) -> Int? }

pub fn combine_by_any_rule(
  counts: SparseArray<Int>,
  amounts: SparseArray<F64>,
  decide: Decide,
) -> SparseArray<Int> {
  counts.combine(amounts, (count, amount) => decide.of(count, amount))
}

// A value whose price isn't 8 bytes, as both Int's and F64's are.
pub data Flag { is_set: Bool }

Flag is Value {
  stored_bytes = 1
  zero = Flag { is_set: false }
  fn plus(self, other: Flag) -> Flag? { Flag { is_set: @is_set or other.is_set } }
}

// This has the rest of the claims proved for each of these types too.
pub fn use_each_type(
  axes: [Axis],
  count: Entry<Int>,
  amount: Entry<F64>,
  flag: Entry<Flag>,
  names: [Text],
) {
  use_every_call(axes, count, names)
  use_every_call(axes, amount, names)
  use_every_call(axes, flag, names)
}

fn use_every_call<T: Value>(axes: [Axis], entry: Entry<T>, names: [Text]) {
  var builder = Builder<T>.new(axes)
  builder.add(entry.at, entry.value)
  array = builder.build()
  _ = array.reorder(names).entries()
  _ = array.slice(names[0], entry.at[0], entry.at[1])
  _ = array.slice_at(names[0], entry.at[0])
  _ = array.sum_over(names).total()
  _ = array.plus(array)
  _ = array.convert(array.layout()).bytes()
  _ = array.bytes_in(array.layout())
}
