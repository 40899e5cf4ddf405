part of store

pub proof fn value_is_held<T: Plain>(store: Store<T>, at: [Int]) {
  claim every value: T {
    store.holds(at, value) == identical(store.value_at(at), some(value))
  }

  prove every a in 0..store.values.size {
    every b in 0..store.values.size {
      if a != b {
        not (is_at(store.levels, a, at) and is_at(store.levels, b, at))
      }
    }
  } by {
    leaves_differ(store.levels, a, b)
  }
}

// Whether a slot of the last of these levels has the indexes of `at` on their axes, so that a
// lookup of `at` passes through it.
spec fn is_on_the_way(levels: [Level], slot: Int, at: [Int]) -> Bool {
  last = levels.last() else return slot == 0
  0 <= slot < last.slot_count
    and last.axis < at.size
    and last.index_of(slot) == at[last.axis]
    and is_on_the_way(levels[..levels.size - 1], last.parent_of(slot), at)
}

proof fn way_matches_indexes(levels: [Level], slot: Int, at: [Int]) {
  require is_nested(levels), 0 <= slot < leaf_count(levels)
  require every each in levels { each.axis < at.size }
  require every j in 0..levels.size {
    every i in 0..j { levels[i].axis != levels[j].axis }
  }

  claim is_on_the_way(levels, slot, at)
    == every each in levels { index_on(levels, each.axis, slot) == at[each.axis] }

  if levels.last() is some(last) {
    way_matches_indexes(levels[..levels.size - 1], last.parent_of(slot), at)
  }
}

// A slot that a lookup doesn't reach at one depth has no descendant that it reaches.
proof fn way_passes_through(levels: [Level], depth: Int, slot: Int, at: [Int]) {
  require 0 <= depth <= levels.size, is_on_the_way(levels, slot, at)
  claim any above in 0..leaf_count(levels[..depth]) { is_on_the_way(levels[..depth], above, at) }

  if depth < levels.size {
    way_passes_through(
      levels[..levels.size - 1],
      depth,
      levels[levels.size - 1].parent_of(slot),
      at,
    )
  }
}

// No two slots have the same coordinate.
proof fn leaves_differ(levels: [Level], a: Int, b: Int) {
  require is_nested(levels), 0 <= a < leaf_count(levels), 0 <= b < leaf_count(levels), a != b
  require every j in 0..levels.size {
    every i in 0..j { levels[i].axis != levels[j].axis }
  }

  claim any each in levels {
    index_on(levels, each.axis, a) != index_on(levels, each.axis, b)
  }

  if levels.last() is some(last) {
    if last.parent_of(a) != last.parent_of(b) {
      leaves_differ(levels[..levels.size - 1], last.parent_of(a), last.parent_of(b))
    }
  }
}

// The slot of `levels[depth]` that a slot in the last level is under.
spec fn ancestor(levels: [Level], depth: Size, slot: Int) -> Int {
  if levels.size <= depth + 1 { return slot }
  ancestor(levels[..levels.size - 1], depth, levels[levels.size - 1].parent_of(slot))
}

proof fn ancestor_has_index(levels: [Level], depth: Size, slot: Int) {
  require is_nested(levels), depth < levels.size, 0 <= slot < leaf_count(levels)
  require every later in depth + 1..levels.size { levels[later].axis != levels[depth].axis }
  claim 0 <= ancestor(levels, depth, slot) < levels[depth].slot_count
  claim index_on(levels, levels[depth].axis, slot)
    == levels[depth].index_of(ancestor(levels, depth, slot))

  if depth + 1 < levels.size {
    ancestor_has_index(levels[..levels.size - 1], depth, levels[levels.size - 1].parent_of(slot))
  }
}

proof fn order_has_each_axis(levels: [Level], order: [Int]) {
  require levels.size <= 1 << 48, level_order(levels) == order, is_order(order, levels.size)
  claim has_each_axis_once(levels)
}

// Rows share a slot of a new level just when they share a prefix, so a compressed level has one
// slot for each prefix.
proof fn level_counts_prefixes(
  coordinates: [[Int]],
  order: [Int],
  depth: Int,
  parents: [Int],
  column: [Int],
  built: level.Built,
) {
  require 0 <= depth < order.size, built.has_rows(parents, column)
  require prefixes.numbers_prefixes(parents, coordinates, order[..depth])
  require every row, at in coordinates { at.get(order[depth]) == column[row] }
  claim prefixes.numbers_prefixes(built.slots, coordinates, order[..depth + 1])
  claim if built.uses_every_slot() {
    built.level.slot_count == prefixes_in_use(coordinates, order[..depth + 1])
  }

  prefixes.numbers_count_prefixes(coordinates, order[..depth + 1], built.slots)
  if built.uses_every_slot() {
    prefixes.every_number_is_used(built.slots, built.level.slot_count)
  }
}

// The first `depth` levels have the slots and the bytes that the size model says.
proof fn levels_match_model(levels: [Level], counts: [Counts], depth: Int) {
  require is_nested(levels), counts.size == levels.size, 0 <= depth <= levels.size
  require every i, each in levels {
    each.fits(counts[i].width) and (each.kind() == :dense or each.slot_count == counts[i].in_use)
  }

  decreases depth
  claim leaf_count(levels[..depth]) == sizes.model_slots(counts, level_kinds(levels)[..depth])
  claim levels[..depth].sum(each => each.model_bytes())
    == sizes.model_level_bytes(counts, level_kinds(levels)[..depth])

  if depth > 0 { levels_match_model(levels, counts, depth - 1) }
}

pub proof fn size_matches_model<T: Plain>(
  store: Store<T>,
  axis_sizes: [Int],
  counts: [Counts],
  value_bytes: Int,
) {
  require fit(store.levels, axis_sizes)
  require prefixes.are_counts(
    counts,
    store.source.coordinates(),
    axis_sizes,
    level_order(store.levels),
  )
  claim store.measured_bytes(value_bytes)
    == sizes.model_bytes(counts, level_kinds(store.levels), value_bytes)

  levels_match_model(store.levels, counts, store.levels.size)
}
