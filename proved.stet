// Laws about several calls. This file has no "pub module" line, so the package's users can't import
// it.

import ./core/layout as layouts
import ./core/value as values
import ./levels { Axis, Builder, Entry, LevelType, SparseArray, Value }

// Every layout gives the same value at every coordinate, and none where there's no entry.
fn layout_is_unseen<T: Value>(
  array: SparseArray<T>,
  layout: [LevelType],
  at: [Int],
) -> ProofOnly<Bool> {
  claim if succeeds { result }

  before = array.get(at)
  converted = array.convert(layout)
  after = converted.get(at)
  prove if before is some(value) { array.holds(at, value) and converted.holds(at, value) }
  prove if after is some(value) { converted.holds(at, value) and array.holds(at, value) }
  proof_only(identical(before, after))
}

// After `reorder`, no layout in the same order would take fewer bytes.
fn nothing_beats_reorder<T: Value>(array: SparseArray<T>, rival: [LevelType]) -> ProofOnly<Bool> {
  claim if succeeds { result }

  names = layouts.names_of(rival)
  chosen = array.reorder(names)
  own = chosen.layout()
  bytes = chosen.bytes()
  rival_bytes = chosen.bytes_in(rival) else Int.max_value()

  prove layouts.model_order(chosen.axes, rival) == layouts.model_order(chosen.axes, own)
  proof_only(bytes <= rival_bytes)
}

// With up to six axes, no layout at all would take fewer bytes than the one that's built.
fn nothing_beats_build<T: Value>(builder: Builder<T>, rival: [LevelType]) -> ProofOnly<Bool> {
  claim if succeeds { result }

  built = builder.build()
  bytes = built.bytes()
  rival_bytes = built.bytes_in(rival) else Int.max_value()
  proof_only(built.axes.size > 6 or bytes <= rival_bytes)
}

// Nor does any in its own order, after an array that was built is lengthened.
fn lengthening_stays_smallest<T: Value>(
  builder: Builder<T>,
  name: Str,
  size: Int,
) -> SparseArray<T> {
  claim if succeeds { result.has_best_types() }

  builder.build().lengthen(name, size)
}

// However often a converted array is lengthened, it's only ever over the limit that it was given if
// no level types in its order would be smaller.
fn lengthening_heeds_the_limit<T: Value>(
  array: SparseArray<T>,
  layout: [LevelType],
  max_bytes: Int,
  steps: [Axis],
) -> SparseArray<T> {
  claim if succeeds {
    result.measured_bytes() <= max_bytes or result.has_best_types()
  }

  var longer = array.convert(layout, max_bytes)
  for axis in steps {
    invariant if longer.limit is none {
      longer.has_best_types()
    } else {
      longer.limit == max_bytes and longer.measured_bytes() <= max_bytes
    }

    longer = longer.lengthen(axis.name, axis.size)
  }

  longer
}

// A total of Ints is never a wrong number: if there's one at all, it's the exact sum of the
// entries.
pub fn total_is_exact(array: SparseArray<Int>) -> ProofOnly<Bool> {
  claim if succeeds { result }

  listed = array.entries()
  total = array.total()
  proof added_ints_are_exact(listed.map(entry => entry.value))
  proof_only(total == listed.sum(entry => entry.value))
}

// The same goes for any Ints that are added up, as duplicates and `sum_over`'s values are.
proof fn added_ints_are_exact(numbers: [Int]) {
  require every number in numbers { Int.min_value() <= number <= Int.max_value() }
  claim if values.summed(numbers) is some(sum) { sum == numbers.sum() }

  if numbers.size > 0 { added_ints_are_exact(numbers[..numbers.size - 1]) }
}

// No sale is lost or counted twice: grouped Ints add up to just what they did before.
pub fn grouping_keeps_the_sum(
  array: SparseArray<Int>,
  name: Str,
  table: SparseArray<Int>,
  into: Axis,
) -> ProofOnly<Bool> {
  claim if succeeds { result }

  listed = array.entries()
  grouped = array.group(name, table, into)
  cells = grouped.entries()
  prove every cell in cells {
    cell.value == levels.values_landing(listed, array.axes, name, table, cell.at).sum()
  } by {
    added_ints_are_exact(levels.values_landing(listed, array.axes, name, table, cell.at))
  }

  prove every entry in listed {
    any cell in cells { levels.lands_at(entry.at, array.axes, name, table, cell.at) }
  } by {
    spec to = landing(entry.at, array.axes, name, table)
    spec landed = levels.values_landing(listed, array.axes, name, table, to)
    prove array.holds(entry.at, entry.value)
    prove table.value_for(array.axes, entry.at) is not none
    prove levels.lands_at(entry.at, array.axes, name, table, to)
    prove values.summed(landed) is some(sum) and grouped.holds(to, sum)
  }

  proof landed_sums_add_up(listed, cells, array.axes, name, table)
  proof_only(cells.sum(cell => cell.value) == listed.sum(entry => entry.value))
}

spec fn landing(from: [Int], axes: [Axis], name: Str, table: SparseArray<Int>) -> [Int] {
  range_list(0, axes.size).map(number => {
    (if axes[number].name == name { table.value_for(axes, from) } else { from.get(number) }) else 0
  })
}

// If each entry lands in just one cell, adding up cell by cell counts each entry once.
proof fn landed_sums_add_up(
  entries: [Entry<Int>],
  cells: [Entry<Int>],
  axes: [Axis],
  name: Str,
  table: SparseArray<Int>,
) {
  require every j in 0..cells.size {
    every i in 0..j { cells[i].at < cells[j].at }
  }

  require every entry in entries {
    any cell in cells { levels.lands_at(entry.at, axes, name, table, cell.at) }
  }

  require every cell in cells {
    cell.value == levels.values_landing(entries, axes, name, table, cell.at).sum()
  }

  claim cells.sum(cell => cell.value) == entries.sum(entry => entry.value)

  prove every entry in entries {
    entry.value == cells.sum(cell => share(entry, cell, axes, name, table))
  } by {
    spec own =
      cells.find_where(cell => levels.lands_at(entry.at, axes, name, table, cell.at)) else 0
    prove every i, cell in cells {
      if levels.lands_at(entry.at, axes, name, table, cell.at) { cell.at == cells[own].at }
    }

    sum_differs_at(cells, own, cell => share(entry, cell, axes, name, table), _ => 0)
  }

  // The same shares, added up the other way, make each cell's value.
  prove every cell in cells {
    cell.value == entries.sum(entry => share(entry, cell, axes, name, table))
  }

  sum_by_rows_or_columns(
    entries,
    cells,
    (entry, cell) => share(entry, cell, axes, name, table),
    entry => entry.value,
    cell => cell.value,
  )
}

// What an entry adds to a cell.
spec fn share(
  entry: Entry<Int>,
  cell: Entry<Int>,
  axes: [Axis],
  name: Str,
  table: SparseArray<Int>,
) -> Int {
  if levels.lands_at(entry.at, axes, name, table, cell.at) { entry.value } else { 0 }
}

// A function that takes a closure is proved for the closures that it's given, and this one could be
// any function.
pub data Merge { of: fn(Int, Int) -> Int }

pub fn build_by_any_merge(builder: Builder<Int>, merge: Merge) -> SparseArray<Int> {
  builder.build_by((earlier, later) => merge.of(earlier, later))
}

pub fn group_by_any_merge(
  counts: SparseArray<Int>,
  name: Str,
  table: SparseArray<Int>,
  into: Axis,
  merge: Merge,
) -> SparseArray<Int> {
  counts.group_by(name, table, into, (earlier, later) => merge.of(earlier, later))
}

pub data Decide { of: fn(Int?, F64?) -> Int? }

pub fn combine_by_any_rule(
  counts: SparseArray<Int>,
  amounts: SparseArray<F64>,
  decide: Decide,
) -> SparseArray<Int> {
  counts.combine(amounts, (count, amount) => decide.of(count, amount))
}

pub data Rule { of: fn(Int, F64?) -> F64? }

pub fn apply_any_rule(
  counts: SparseArray<Int>,
  prices: SparseArray<F64>,
  rule: Rule,
) -> SparseArray<F64> {
  counts.apply(prices, (count, price) => rule.of(count, price))
}

// A claim can't call a closure that has effects, but the types' claims still have to hold.
pub fn use_closures_with_effects(builder: Builder<Int>, edit seen: List<Int>) -> SparseArray<Int> {
  built = builder.build_by((earlier, later) => {
    seen.push(earlier)
    later
  })

  _ = built.group_by("day", built, built.axes[0], (earlier, later) => {
    seen.push(earlier)
    later
  })

  _ = built.apply(built, (value, found) => {
    seen.push(value)
    found
  })

  built.combine(built, (ours, theirs) => {
    seen.push(ours else 0)
    theirs
  })
}

// A value whose price isn't 8 bytes, as both Int's and F64's are.
pub data Flag { is_set: Bool }

Flag is Value {
  stored_bytes = 1
  zero = Flag { is_set: false }
  fn plus(self, other: Flag) -> Flag? { Flag { is_set: @is_set or other.is_set } }
}

// A user's sums may panic, as `+` does if it overflows, and the claims have to allow for that.
pub data Count { number: Int }

Count is Value {
  stored_bytes = 8
  zero = Count { number: 0 }
  fn plus(self, other: Count) -> Count? { Count { number: @number + other.number } }
}

pub fn use_closures_that_may_panic(builder: Builder<Int>) -> SparseArray<Int> {
  built = builder.build_by((earlier, later) => earlier + later)
  _ = built.group_by("day", built, built.axes[0], (earlier, later) => earlier + later)
  _ = built.apply(built, (value, found) => some(value * (try found)))
  built.combine(built, (ours, theirs) => some((try ours) * (try theirs)))
}

// Nor need they be known to end.
pub data Divisor { number: Int }

Divisor is Value {
  stored_bytes = 8
  zero = Divisor { number: 0 }
  fn plus(self, other: Divisor) -> Divisor? {
    var a = @number, b = other.number
    while b != 0 { (a, b) = (b, a % b) }
    Divisor { number: a }
  }
}

// A generic function is proved for the types that it's called with, which are these five.
pub fn use_each_type(
  axes: [Axis],
  count: Entry<Int>,
  amount: Entry<F64>,
  flag: Entry<Flag>,
  unchecked: Entry<Count>,
  looping: Entry<Divisor>,
  names: [Text],
  layout: [LevelType],
) {
  use_every_call(axes, count, names, layout)
  use_every_call(axes, amount, names, layout)
  use_every_call(axes, flag, names, layout)
  use_every_call(axes, unchecked, names, layout)
  use_every_call(axes, looping, names, layout)
}

fn use_every_call<T: Value>(axes: [Axis], entry: Entry<T>, names: [Text], layout: [LevelType]) {
  var builder = Builder<T>.new(axes)
  builder.add(entry.at, entry.value)
  array = builder.build()
  _ = array.reorder(names).entries()
  _ = array.lengthen(names[0], entry.at[0])
  _ = array.slice(names[0], entry.at[0], entry.at[1])
  _ = array.slice_at(names[0], entry.at[0])
  _ = array.sum_over(names).total()
  _ = array.plus(array)
  _ = array.apply(array, (value, found) => values.add_present(value, found))
  groups = Builder<Int>.new(axes).build()
  _ = array.group(names[0], groups, axes[0])
  _ = array.group_by(names[0], groups, axes[0], values.add)
  _ = array.candidates()
  _ = layout_is_unseen(array, layout, entry.at)
  _ = nothing_beats_reorder(array, layout)
  _ = nothing_beats_build(builder, layout)
  _ = lengthening_stays_smallest(builder, names[0], entry.at[0])
  _ = lengthening_heeds_the_limit(array, layout, entry.at[0], axes)
}
