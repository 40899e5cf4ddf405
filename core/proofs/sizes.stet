part of sizes

// The least size of the levels from `depth` on, found by trying both types for each of them.
spec fn least_from(levels: [Counts], depth: Int, slots: Int, value_bytes: Int) -> Int {
  require 0 <= depth <= levels.size
  decreases levels.size - depth
  claim if slots >= 0 and value_bytes >= 1 { result >= slots }

  if depth == levels.size { return model_leaf_bytes(slots, value_bytes) }
  level = levels[depth]
  min(
    least_from(levels, depth + 1, slots * level.width, value_bytes),
    model_list_bytes(slots, level.in_use)
      + least_from(levels, depth + 1, level.in_use, value_bytes),
  )
}

// The least size of a layout that starts with these level types.
spec fn best_ending(levels: [Counts], kinds: [Kind], value_bytes: Int) -> Int {
  require kinds.size <= levels.size

  model_level_bytes(levels, kinds)
    + least_from(levels, kinds.size, model_slots(levels, kinds), value_bytes)
}

proof fn best_ending_bounds(levels: [Counts], kinds: [Kind], depth: Int, value_bytes: Int) {
  require kinds.size == levels.size, 0 <= depth <= kinds.size
  decreases kinds.size - depth
  claim best_ending(levels, kinds[..depth], value_bytes) <= model_bytes(levels, kinds, value_bytes)

  if depth < kinds.size { best_ending_bounds(levels, kinds, depth + 1, value_bytes) }
}

// Whether `below` has the least size under a compressed level, for each depth from `start` on.
spec fn is_filled_from(levels: [Counts], below: [Int], start: Int, value_bytes: Int) -> Bool {
  below.size == levels.size and every depth in max(start, 0)..levels.size {
    below[depth] == least_from(levels, depth + 1, levels[depth].in_use, value_bytes)
  }
}

spec fn capped(bytes: Int?) -> Int {
  if bytes is some(n) { n } else { Int.max_value() + 1 }
}
