// Entries stored as nested levels.

part proofs/store

import bitset { BitSet }
import ./level { Level, Span }
import ./prefixes { prefixes_in_use }
import ./rows { Rows, is_order }
import ./sizes { Counts, Kind, ValueBytes }

// The levels run from the outermost to the innermost, with one for each axis. `values` has an item
// for each slot of the last one, and `filled` says which of those are entries.
pub type Store<T: Plain> {
  pub readonly levels: List<Level>,
  values: List<T>,
  filled: BitSet,
  // The rows that it was packed from.
  pub readonly source: ProofOnly<Rows<T>>,
}
  claim @source.is_even() and @source.values.size <= 1 << 48
  claim every at: List<Int>, value: T {
    @source.holds(at, value) == has_entry(@levels, @values, @filled, at, value)
  }
  claim compressed_slots_are_prefixes(@levels, @source.coordinates())
  claim is_nested(@levels) and has_each_axis_once(@levels)
  claim @values.size == leaf_count(@levels)
  claim every slot: Int {
    if @filled.has(slot) { 0 <= slot < @values.size }
  }

// Whether there's an entry with this coordinate and value. Claims use this, which doesn't depend on
// the layout, to say what a store contains.
pub spec fn Store.holds(self, at: [Int], value: T) -> Bool {
  has_entry(@levels, @values, @filled, at, value)
}

spec fn has_entry<T: Exact>(
  levels: [Level],
  values: [T],
  filled: BitSet,
  at: [Int],
  value: T,
) -> Bool {
  any slot in 0..values.size {
    filled.has(slot) and is_at(levels, slot, at) and identical(values[slot], value)
  }
}

pub spec fn level_order(levels: [Level]) -> [Int] { levels.map(each => Int(each.axis)) }
pub spec fn level_kinds(levels: [Level]) -> [Kind] { levels.map(each => each.kind()) }

spec fn compressed_slots_are_prefixes(levels: [Level], coordinates: [[Int]]) -> Bool {
  every depth, each in levels {
    if each.kind() == :compressed {
      each.slot_count == prefixes_in_use(coordinates, level_order(levels)[..depth + 1])
    }
  }
}

// The same as a lookup, which gives none where there's no entry.
pub spec fn Store.value_at(self, at: [Int]) -> T? {
  @values[
    try range_list(0, @values.size)
      .find_where(slot => @filled.has(slot) and is_at(@levels, slot, at))
  ]
}

pub spec fn fit(levels: [Level], axis_sizes: [Int]) -> Bool {
  every each in levels { each.fits(max(axis_sizes.get(each.axis) else 0, 1)) }
}

spec fn leaf_count(levels: [Level]) -> Int {
  if levels.size == 0 { 1 } else { levels[levels.size - 1].slot_count }
}

spec fn is_nested(levels: [Level]) -> Bool {
  every depth, each in levels {
    each.parent_count == if depth == 0 { 1 } else { levels[depth - 1].slot_count }
  }
}

spec fn has_each_axis_once(levels: [Level]) -> Bool {
  (every each in levels { each.axis < levels.size })
    and (every j in 0..levels.size {
      every i in 0..j { levels[i].axis != levels[j].axis }
    })
    and every axis in 0..levels.size { has_axis(levels, levels.size, axis) }
}

// Whether one of the first `depth` levels is for this axis.
spec fn has_axis(levels: [Level], depth: Int, axis: Int) -> Bool {
  any i in 0..min(depth, levels.size) { levels[i].axis == axis }
}

// The index on an axis of a slot in the last of these levels.
spec fn index_on(levels: [Level], axis: Int, slot: Int) -> Int {
  last = levels.last() else return -1
  if last.axis == axis { return last.index_of(slot) }
  index_on(levels[..levels.size - 1], axis, last.parent_of(slot))
}

spec fn is_at(levels: [Level], slot: Int, at: [Int]) -> Bool {
  at.size == levels.size and every axis in 0..at.size { index_on(levels, axis, slot) == at[axis] }
}

pub spec fn Store.measured_bytes(self, value_bytes: Int) -> Int {
  @levels.sum(each => each.model_bytes()) + sizes.model_leaf_bytes(@values.size, value_bytes)
}

// Stores rows that all have different coordinates. The level at each depth is for the axis
// `order[depth]`, and has the type `kinds[depth]`. `blank` goes in the empty slots, and is never
// read.
pub fn Store.pack(
  given: Rows<T>,
  axis_sizes: [Int],
  order: [Int],
  kinds: [Kind],
  blank: T,
) -> Store<T> {
  require is_order(order, given.columns.size),
    given.columns.all(column => column.size == given.values.size)
  claim result.levels.size == order.size and fit(result.levels, axis_sizes)
  claim identical(result.source, given)
  claim every depth, each in result.levels {
    each.axis == order[depth] and each.kind() == kinds[depth]
  }

  claim every at: List<Int>, value: T { result.holds(at, value) == given.holds(at, value) }

  sorted = given.sorted(order)
  Nest { levels, slots } = nest(sorted, axis_sizes, order, kinds)
  slot_count = levels.last()?.slot_count else 1
  var values = List.filled(slot_count, blank), filled = BitSet.new()
  for row, slot in slots {
    invariant values.size == slot_count
    invariant every s: Int {
      filled.has(s) == any r in 0..row { slots[r] == s }
    }

    invariant every r in 0..row { identical(values[slots[r]], sorted.values[r]) }

    if not filled.add(slot) { panic("duplicates are merged before rows are stored") }
    values[slot] = sorted.values[row]
  }

  prove every at: List<Int>, value: T {
    has_entry(levels, values, filled, at, value) == sorted.holds(at, value)
  }

  proof rows.same_entries_same_coordinates(sorted, given)
  proof prefixes.same_coordinates_same_prefixes(sorted.coordinates(), given.coordinates(), order)
  Store { levels, values, filled, source: proof_only(given) }
}

// Levels, and the slot in the last of them of each row that they were built from.
type Nest { levels: List<Level>, slots: List<Int> }

// Builds the levels for rows that are sorted by the axes in `order`.
fn nest<T: Plain>(sorted: Rows<T>, axis_sizes: [Int], order: [Int], kinds: [Kind]) -> Nest {
  proved require is_order(order, sorted.columns.size) and sorted.is_even()
  claim is_nested(result.levels)
    and has_each_axis_once(result.levels)
    and fit(result.levels, axis_sizes)
  claim level_order(result.levels) == order
    and every depth, each in result.levels { each.kind() == kinds[depth] }
  claim compressed_slots_are_prefixes(result.levels, sorted.coordinates())
  claim result.slots.size == sorted.values.size
    and every slot in result.slots { 0 <= slot < leaf_count(result.levels) }
  claim every at: List<Int> {
    every row, slot in result.slots { is_at(result.levels, slot, at) == sorted.is_at(row, at) }
  }

  spec coordinates = sorted.coordinates()
  var levels = List<Level>(), slot_count = 1, slots = List.filled(sorted.values.size, 0)
  for depth, axis in order {
    invariant levels.size == depth
      and every i in 0..depth { levels[i].axis == order[i] and levels[i].kind() == kinds[i] }
    invariant is_nested(levels) and slot_count == leaf_count(levels) and fit(levels, axis_sizes)
    invariant slots.size == sorted.values.size and every slot in slots { 0 <= slot < slot_count }
    invariant every row, slot in slots {
      every i in 0..depth {
        index_on(levels, order[i], slot) == sorted.columns[order[i]][row]
      }
    }

    invariant prefixes.numbers_prefixes(slots, coordinates, order[..depth])
    invariant every i, each in levels {
      if each.kind() == :compressed {
        each.slot_count == prefixes_in_use(coordinates, order[..i + 1])
      }
    }

    width = sizes.width_of(axis_sizes[axis])
    built = level.build(axis, kinds[depth], width, slot_count, slots, sorted.columns[axis])
    proof level_counts_prefixes(coordinates, order, depth, slots, sorted.columns[axis], built)
    slot_count = built.level.slot_count
    slots = take built.slots
    levels.push(take built.level)
  }

  prove level_order(levels) == order
  proof order_has_each_axis(levels, order)
  prove every row, slot in slots {
    every axis in 0..order.size { index_on(levels, axis, slot) == sorted.columns[axis][row] }
  }

  Nest { levels, slots }
}

pub fn Store.entry_count(self) -> Size { @filled.count() }

// Measures the lists that are stored, at the size model's prices.
pub fn Store.bytes(self, value_bytes: ValueBytes) -> Int {
  claim result == @measured_bytes(value_bytes)

  leaves = sizes.leaf_bytes(@values.size, value_bytes) else panic("the values are in memory")
  @levels.sum(each => each.bytes()) + leaves
}

// Returns the entry at a coordinate, which has an index for each axis.
pub fn Store.get(self, at: [Int]) -> T? {
  require at.size == @levels.size
  claim every value: T { identical(result, some(value)) == @holds(at, value) }
  claim identical(result, @value_at(at))

  prove every slot in 0..@values.size {
    is_at(@levels, slot, at) == is_on_the_way(@levels, slot, at)
  } by {
    way_matches_indexes(@levels, slot, at)
  }

  slot = try find_leaf(@levels, at)
  if @filled.has(slot) { @values[slot] } else { none }
}

fn find_leaf(levels: [Level], at: [Int]) -> Int? {
  proved require is_nested(levels)
  claim every slot: Int { is_on_the_way(levels, slot, at) == (result == slot) }

  var slot = 0
  for depth, each in levels {
    invariant every other: Int { is_on_the_way(levels[..depth], other, at) == (other == slot) }

    prove every leaf: Int {
      if is_on_the_way(levels, leaf, at) {
        any above in 0..each.slot_count { is_on_the_way(levels[..depth + 1], above, at) }
      }
    } by {
      way_passes_through(levels, depth + 1, leaf, at)
    }

    slot = try each.child(slot, at[each.axis])
  }

  slot
}

// Returns all the entries, in the order that they're stored.
pub fn Store.unpack(self) -> Rows<T> {
  claim result.columns.size == @levels.size
  claim every at: List<Int>, value: T { result.holds(at, value) == @holds(at, value) }
  claim result.has_no_repeats() and result.is_even()

  leaves = @filled.list()
  prove every j in 0..leaves.size {
    every i in 0..j { leaves[i] < leaves[j] }
  }

  found = @rows_in(leaves)
  prove every j in 0..leaves.size {
    every i in 0..j { not rows.is_tied(found.columns, i, j) }
  } by {
    leaves_differ(@levels, leaves[i], leaves[j])
  }

  found
}

// Returns the entries whose index on an axis is in `from..to`, which has to be within the axis. It
// looks at each slot above that axis's level, but at nothing below it that's outside the range.
pub fn Store.unpack_between(self, axis: Int, from: Int, to: Int) -> Rows<T> {
  claim result.columns.size == @levels.size and 0 <= axis < @levels.size
  claim if has_range(@levels, axis, from, to) {
    every row in 0..result.values.size {
      result.columns[axis].get(row) is some(index) and from <= index < to
    }
  }

  claim if has_range(@levels, axis, from, to) {
    every at: List<Int>, value: T {
      result.holds(at, value)
        == (@holds(at, value) and at.get(axis) is some(index) and from <= index < to)
    }
  }

  @rows_in(leaves_between(@levels, @filled, axis, from, to))
}

// Whether an axis's level has room for the indexes `from..to`.
pub spec fn has_range(levels: [Level], axis: Int, from: Int, to: Int) -> Bool {
  0 <= from <= to and every each in levels {
    if each.axis == axis { each.has_room_for(to) }
  }
}

fn leaves_between(levels: [Level], filled: BitSet, axis: Int, from: Int, to: Int) -> List<Int> {
  proved require is_nested(levels) and has_each_axis_once(levels)
  claim 0 <= axis < levels.size
  claim if has_range(levels, axis, from, to) {
    every leaf: Int {
      result.has(leaf)
        == (0 <= leaf < leaf_count(levels)
          and filled.has(leaf)
          and from <= index_on(levels, axis, leaf) < to)
    }
  }

  depth = levels.find_where(each => each.axis == axis) else panic("each axis has a level")
  sliced = levels[depth]
  prove every leaf in 0..leaf_count(levels) {
    0 <= ancestor(levels, depth, leaf) < sliced.slot_count
      and index_on(levels, axis, leaf) == sliced.index_of(ancestor(levels, depth, leaf))
  } by {
    ancestor_has_index(levels, depth, leaf)
  }

  var leaves = List<Int>()
  for parent in 0..sliced.parent_count {
    invariant if has_range(levels, axis, from, to) {
      every leaf: Int {
        leaves.has(leaf)
          == (0 <= leaf < leaf_count(levels)
            and filled.has(leaf)
            and from <= index_on(levels, axis, leaf) < to
            and sliced.parent_of(ancestor(levels, depth, leaf)) < parent)
      }
    }

    span = leaves_under(levels, depth, sliced.children_between(parent, from, to))
    add_filled(edit leaves, filled, span)
  }

  leaves
}

// Returns the slots of the last level that are under some slots of `levels[depth]`.
fn leaves_under(levels: [Level], depth: Size, top: Span) -> Span {
  proved require is_nested(levels) and depth < levels.size
  claim if top.is_within(levels[depth].slot_count) {
    result.is_within(leaf_count(levels)) and every leaf in 0..leaf_count(levels) {
      result.has(leaf) == top.has(ancestor(levels, depth, leaf))
    }
  }

  var span = top
  for lower in depth + 1..levels.size {
    // Slots are numbered by parent, so those under a span are a span too, at every level.
    invariant if top.is_within(levels[depth].slot_count) {
      span.is_within(levels[lower - 1].slot_count)
        and every slot in 0..levels[lower - 1].slot_count {
          span.has(slot) == top.has(ancestor(levels[..lower], depth, slot))
        }
    }

    span = levels[lower].children_of(span)
  }

  span
}

// Adds the filled slots of a span to a list.
fn add_filled(edit leaves: List<Int>, filled: BitSet, span: Span) {
  claim every leaf: Int {
    leaves.has(leaf) == ((old leaves).has(leaf) or (span.has(leaf) and filled.has(leaf)))
  }

  var slot = span.start
  while slot < span.end {
    decreases span.end - slot
    invariant span.start <= slot
    invariant every leaf: Int {
      leaves.has(leaf)
        == ((old leaves).has(leaf) or (span.has(leaf) and leaf < slot and filled.has(leaf)))
    }

    if filled.has(slot) {
      leaves.push(slot)
      slot += 1
    } else {
      slot = skip_empty(filled, slot, span.end)
    }
  }
}

// Skips from an empty slot to the next filled one, or to `end` or beyond if there's none before it.
// It reads the bits itself because `first_from` can't be told where to stop.
fn skip_empty(filled: BitSet, slot: Size, end: Int) -> Int {
  proved require slot < end and not filled.has(slot)
  claim result > slot and every skipped in slot..result { not filled.has(skipped) }

  words = filled.key()
  rest = (words.get(slot / 64) else return end) >> (slot % 64)
  if rest != 0 { return slot + rest.trailing_zeros() }
  for word_number in slot / 64 + 1..min((end - 1) / 64 + 1, words.size) {
    if words[word_number] != 0 {
      return word_number * 64 + words[word_number].trailing_zeros()
    }
  }

  end
}

// Returns the entries in these slots of the last level, by climbing from them to the root.
fn Store.rows_in(self, leaves: [Int]) -> Rows<T> {
  claim result.columns.size == @levels.size and result.values.size == leaves.size
  claim every row, slot in leaves { identical(result.values[row], @values[slot]) }
  claim every at: List<Int> {
    every row, slot in leaves { result.is_at(row, at) == is_at(@levels, slot, at) }
  }

  claim every axis, column in result.columns {
    column.size == leaves.size
      and every row, slot in leaves { column[row] == index_on(@levels, axis, slot) }
  }

  var columns = List.filled(@levels.size, List<Int>()), slots = copy leaves
  for depth, each in reverse @levels {
    invariant every i in depth..@levels.size {
      column = columns[@levels[i].axis]
      column.size == leaves.size
        and every row, leaf in leaves { column[row] == index_on(@levels, @levels[i].axis, leaf) }
    }

    invariant every i in 0..depth {
      every row, leaf in leaves {
        index_on(@levels, @levels[i].axis, leaf)
          == index_on(@levels[..depth], @levels[i].axis, slots[row])
      }
    }

    columns[each.axis] = each.indexes_of(slots)
    slots = each.parents_of(slots)
  }

  Rows { columns, values: leaves.map(slot => @values[slot]) }
}
