// Laws about several calls. This file has no "pub module" line, so the package's users can't import
// it.

part proofs/proved, proofs/samples

import ./core/layout as layouts
import ./core/value as values
import ./levels { Axis, Builder, Entry, LevelType, SparseArray, Value }

// Every layout gives the same value at every coordinate, and none where there's no entry.
fn layout_is_unseen<T: Value>(
  array: SparseArray<T>,
  layout: [LevelType],
  at: [Int],
) -> ProofOnly<Bool> {
  claim if succeeds { result }

  before = array.get(at)
  converted = array.convert(layout)
  after = converted.get(at)
  prove if before is some(value) { array.holds(at, value) and converted.holds(at, value) }
  prove if after is some(value) { converted.holds(at, value) and array.holds(at, value) }
  proof_only(identical(before, after))
}

// After `reorder`, no layout in the same order would take fewer bytes.
fn nothing_beats_reorder<T: Value>(array: SparseArray<T>, rival: [LevelType]) -> ProofOnly<Bool> {
  claim if succeeds { result }

  names = layouts.names_of(rival)
  chosen = array.reorder(names)
  own = chosen.layout()
  bytes = chosen.bytes()
  rival_bytes = chosen.bytes_in(rival) else Int.max_value()

  prove layouts.model_order(chosen.axes, rival) == layouts.model_order(chosen.axes, own)
  proof_only(bytes <= rival_bytes)
}

// With up to six axes, no layout at all would take fewer bytes than the one that's built.
fn nothing_beats_build<T: Value>(builder: Builder<T>, rival: [LevelType]) -> ProofOnly<Bool> {
  claim if succeeds { result }

  built = builder.build()
  bytes = built.bytes()
  rival_bytes = built.bytes_in(rival) else Int.max_value()
  proof_only(built.axes.size > 6 or bytes <= rival_bytes)
}

// Nor does any in its own order, after an array that was built is lengthened.
fn lengthening_stays_smallest<T: Value>(
  builder: Builder<T>,
  name: Str,
  size: Int,
) -> SparseArray<T> {
  claim if succeeds { result.has_best_types() }

  builder.build().lengthen(name, size)
}

// However often a converted array is lengthened, it's only ever over the limit that it was given if
// no level types in its order would be smaller.
fn lengthening_heeds_the_limit<T: Value>(
  array: SparseArray<T>,
  layout: [LevelType],
  max_bytes: Int,
  steps: [Axis],
) -> SparseArray<T> {
  claim if succeeds {
    result.measured_bytes() <= max_bytes or result.has_best_types()
  }

  var longer = array.convert(layout, max_bytes)
  for axis in steps {
    invariant if longer.limit is none {
      longer.has_best_types()
    } else {
      longer.limit == max_bytes and longer.measured_bytes() <= max_bytes
    }

    longer = longer.lengthen(axis.name, axis.size)
  }

  longer
}

// A total of Ints is never a wrong number: if there's one at all, it's the exact sum of the
// entries.
pub fn total_is_exact(array: SparseArray<Int>) -> ProofOnly<Bool> {
  claim if succeeds { result }

  listed = array.entries()
  total = array.total()
  proof added_ints_are_exact(listed.map(entry => entry.value))
  proof_only(total == listed.sum(entry => entry.value))
}

// No sale is lost or counted twice: grouped Ints add up to just what they did before.
pub fn grouping_keeps_the_sum(
  array: SparseArray<Int>,
  name: Str,
  table: SparseArray<Int>,
  into: Axis,
) -> ProofOnly<Bool> {
  claim if succeeds { result }

  listed = array.entries()
  grouped = array.group(name, table, into)
  cells = grouped.entries()
  prove every cell in cells {
    cell.value == levels.values_landing(listed, array.axes, name, table, cell.at).sum()
  } by {
    added_ints_are_exact(levels.values_landing(listed, array.axes, name, table, cell.at))
  }

  prove every entry in listed {
    any cell in cells { levels.lands_at(entry.at, array.axes, name, table, cell.at) }
  } by {
    spec to = landing(entry.at, array.axes, name, table)
    spec landed = levels.values_landing(listed, array.axes, name, table, to)
    prove array.holds(entry.at, entry.value)
    prove table.value_for(array.axes, entry.at) is not none
    prove levels.lands_at(entry.at, array.axes, name, table, to)
    prove values.summed(landed) is some(sum) and grouped.holds(to, sum)
  }

  proof landed_sums_add_up(listed, cells, array.axes, name, table)
  proof_only(cells.sum(cell => cell.value) == listed.sum(entry => entry.value))
}
