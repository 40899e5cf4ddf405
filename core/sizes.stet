// The size model, and the choice of level types that's smallest under it.
//
// The root has one slot. Each level turns the slots above it into its own:
// - A dense level has a slot for every index under every slot above it, and stores nothing.
// - A compressed level has a slot for each prefix in use. It stores an index for each of those,
//   and an offset for each slot above it, plus one.
// Each slot of the last level holds a value, and a bit that says whether it's an entry.

part proofs/sizes

pub const offset_bytes = 8
pub const index_bytes = 8

pub type Kind = dense | compressed

// All that the model needs to know about a level.
pub data Counts {
  // How many slots the level has under each slot above it, if it's dense.
  width: Width,
  // How many different prefixes the entries have, down to and including this level.
  in_use: Size,
}

pub type Width = Int where it >= 1
pub type ValueBytes = Int where it >= 1

// The model in exact arithmetic, for claims. `kinds` may be for just the first few levels.
pub spec fn model_bytes(levels: [Counts], kinds: [Kind], value_bytes: Int) -> Int {
  require kinds.size <= levels.size

  model_level_bytes(levels, kinds) + model_leaf_bytes(model_slots(levels, kinds), value_bytes)
}

pub spec fn model_slots(levels: [Counts], kinds: [Kind]) -> Int {
  require kinds.size <= levels.size
  claim result >= 0

  kind = kinds.last() else return 1
  depth = kinds.size - 1
  if kind == :compressed {
    levels[depth].in_use
  } else {
    model_slots(levels, kinds[..depth]) * levels[depth].width
  }
}

pub spec fn model_level_bytes(levels: [Counts], kinds: [Kind]) -> Int {
  require kinds.size <= levels.size
  claim result >= 0

  kind = kinds.last() else return 0
  depth = kinds.size - 1
  own = if kind == :dense {
    0
  } else {
    model_list_bytes(model_slots(levels, kinds[..depth]), levels[depth].in_use)
  }

  model_level_bytes(levels, kinds[..depth]) + own
}

pub spec fn model_list_bytes(slots_above: Int, in_use: Int) -> Int {
  8 * (slots_above + 1) + 8 * in_use
}

pub spec fn model_leaf_bytes(slots: Int, value_bytes: Int) -> Int {
  slots * value_bytes + 8 * ((slots + 63) / 64)
}

// Whether an answer is this size, or is none because the size doesn't fit in an Int.
pub spec fn reports(answer: Int?, exact: Int) -> Bool {
  if answer is some(bytes) { bytes == exact } else { exact > Int.max_value() }
}

// No other level types are smaller, of all those whose size fits in an Int.
pub spec fn is_smallest(levels: [Counts], kinds: [Kind], value_bytes: Int) -> Bool {
  kinds.size == levels.size and every other: List<Kind> {
    if other.size == levels.size and model_bytes(levels, other, value_bytes) <= Int.max_value() {
      model_bytes(levels, kinds, value_bytes) <= model_bytes(levels, other, value_bytes)
    }
  }
}

// An axis with no indexes still gets one slot. So a dense level never has fewer slots than the
// level above it, and no count of slots is larger than the layout's size.
pub fn width_of(axis_size: Int) -> Width { max(axis_size, 1) }

// Returns the size of a layout, or none if it doesn't fit in an Int.
pub fn layout_bytes(levels: [Counts], kinds: [Kind], value_bytes: ValueBytes) -> Int? {
  require kinds.size == levels.size
  claim reports(result, model_bytes(levels, kinds, value_bytes))

  var total = 0, slots = 1
  for depth, level in levels {
    invariant total == model_level_bytes(levels, kinds[..depth])
    invariant slots == model_slots(levels, kinds[..depth])

    proof best_ending_bounds(levels, kinds, depth + 1, value_bytes)
    match kinds[depth] {
      :dense => slots = try slots.checked_mul(level.width)
      :compressed => {
        total = try total.checked_add(try compressed_bytes(slots, level.in_use))
        slots = level.in_use
      }
    }
  }

  total.checked_add(try leaf_bytes(slots, value_bytes))
}

// Returns the level types that take the least space. In a tie, the outermost level that could be
// either is dense, since that's quicker to look up.
//
// Levels can't be chosen one at a time, because a dense level's empty slots are paid for below it.
// But a compressed level has the same slots whatever is above it, so the best size below each one
// is worked out once, from the bottom up.
pub fn best_kinds(levels: [Counts], value_bytes: ValueBytes) -> List<Kind> {
  claim is_smallest(levels, result, value_bytes)

  var below = List.filled(levels.size, 0)
  for depth in reverse 0..levels.size {
    // Each answer only needs those for the levels under it.
    invariant is_filled_from(levels, below, depth, value_bytes)

    below[depth] = least_bytes(levels, below, depth + 1, levels[depth].in_use, value_bytes)
      else panic("the entries are in memory, so compressed levels for them fit in an Int")
  }

  var kinds = List<Kind>(), slots = 1
  spec best = least_from(levels, 0, 1, value_bytes)
  for depth, level in levels {
    invariant kinds.size == depth and slots == model_slots(levels, kinds)
    invariant best > Int.max_value() or best_ending(levels, kinds, value_bytes) == best

    if_compressed = bytes_if_compressed(slots, level.in_use, below[depth])
    if slots.checked_mul(level.width) is some(spread)
        and least_bytes(levels, below, depth + 1, spread, value_bytes) is some(if_dense)
        and lesser(if_dense, if_compressed) == if_dense {
      kinds.push(:dense)
      slots = spread
    } else {
      kinds.push(:compressed)
      slots = level.in_use
    }
  }

  prove every other: List<Kind> {
    if other.size == levels.size { best <= model_bytes(levels, other, value_bytes) }
  } by {
    best_ending_bounds(levels, other, 0, value_bytes)
  }

  kinds
}

// Returns the least size of the levels from `start` on, under this many slots, by trying each of
// them as the first that's compressed. `below[depth]` is the least size under a compressed level.
fn least_bytes(
  levels: [Counts],
  below: [Int],
  start: Size,
  slots_above: Int,
  value_bytes: ValueBytes,
) -> Int? {
  proved require start <= levels.size and slots_above >= 0
  proved require is_filled_from(levels, below, start, value_bytes)
  claim reports(result, least_from(levels, start, slots_above, value_bytes))

  var least: Int? = none, slots = slots_above
  for depth in start..levels.size {
    invariant slots >= 0
    invariant min(capped(least), least_from(levels, depth, slots, value_bytes))
      == min(capped(none), least_from(levels, start, slots_above, value_bytes))

    least = lesser(least, bytes_if_compressed(slots, levels[depth].in_use, below[depth]))
    slots = slots.checked_mul(levels[depth].width) else return least
  }

  lesser(least, leaf_bytes(slots, value_bytes))
}

fn bytes_if_compressed(slots_above: Int, in_use: Size, below: Int) -> Int? {
  below.checked_add(try compressed_bytes(slots_above, in_use))
}

fn compressed_bytes(slots_above: Int, in_use: Size) -> Int? {
  Int.of((i128(slots_above) + 1) * offset_bytes + i128(in_use) * index_bytes)
}

// The bits are stored in 8-byte words.
pub fn leaf_bytes(slots: Int, value_bytes: ValueBytes) -> Int? {
  claim if slots >= 0 { reports(result, model_leaf_bytes(slots, value_bytes)) }

  (try slots.checked_mul(value_bytes)).checked_add(slots.ceil_div(64) * 8)
}

// Here none stands for a size that's larger than any Int.
fn lesser(a: Int?, b: Int?) -> Int? { min(a else return b, b else return a) }
