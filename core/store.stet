// Entries stored as nested levels.

import bitset { BitSet }
import ./level { Level }
import ./rows { Rows }
import ./sizes { Kind, ValueBytes }

// The levels run from the outermost to the innermost, with one for each axis. `values` has an item
// for each slot of the last one, and `filled` says which of those are entries.
pub type Store<T: Plain> { pub readonly levels: List<Level>, values: List<T>, filled: BitSet }

// Stores rows that all have different coordinates. The level at each depth is for the axis
// `order[depth]`, and has the type `kinds[depth]`. `blank` goes in the empty slots, and is never
// read.
pub fn Store.pack(
  rows: Rows<T>,
  axis_sizes: [Int],
  order: [Int],
  kinds: [Kind],
  blank: T,
) -> Store<T> {
  sorted = rows.sorted(order)
  var levels = List<Level>(), slot_count = 1, slots = List.filled(sorted.values.size, 0)
  for depth, axis in order {
    width = sizes.width_of(axis_sizes[axis])
    built = level.build(axis, kinds[depth], width, slot_count, slots, sorted.columns[axis])
    slot_count = built.level.slot_count
    slots = take built.slots
    levels.push(take built.level)
  }

  var values = List.filled(slot_count, blank), filled = BitSet.new()
  for row, slot in slots {
    if not filled.add(slot) { panic("duplicates are merged before rows are stored") }
    values[slot] = sorted.values[row]
  }

  Store { levels, values, filled }
}

pub fn Store.entry_count(self) -> Size { @filled.count() }

// Measures the lists that are stored, at the size model's prices.
pub fn Store.bytes(self, value_bytes: ValueBytes) -> Int {
  leaves = sizes.leaf_bytes(@values.size, value_bytes) else panic("the values are in memory")
  @levels.sum(each => each.bytes()) + leaves
}

// Returns the entry at a coordinate, which has an index for each axis.
pub fn Store.get(self, at: [Int]) -> T? {
  var slot = 0
  for each in @levels { slot = try each.child(slot, at[each.axis]) }
  if @filled.has(slot) { @values[slot] } else { none }
}

// Returns all the entries, in the order that they're stored.
pub fn Store.unpack(self) -> Rows<T> { @rows_in(@filled.list()) }

// Returns the entries whose index on an axis is in `from..to`, which has to be within the axis. It
// looks at each slot above that axis's level, but at nothing below it that's outside the range.
pub fn Store.unpack_between(self, axis: Int, from: Int, to: Int) -> Rows<T> {
  depth = @levels.find_where(each => each.axis == axis) else panic("each axis has a level")
  parent_count = if depth == 0 { 1 } else { @levels[depth - 1].slot_count }
  var leaves = List<Int>()
  for parent in 0..parent_count {
    var span = @levels[depth].children_between(parent, from, to)
    for lower in @levels[depth + 1..] { span = lower.children_of(span) }
    @filled.each_in(span.start, span.end, slot => leaves.push(slot))
  }

  @rows_in(leaves)
}

// Returns the entries in these slots of the last level, by climbing from them to the root.
fn Store.rows_in(self, leaves: [Int]) -> Rows<T> {
  var columns = List.filled(@levels.size, List<Int>()), slots = copy leaves
  for each in reverse @levels {
    columns[each.axis] = each.indexes_of(slots)
    slots = each.parents_of(slots)
  }

  Rows { columns, values: leaves.map(slot => @values[slot]) }
}
