part of value

pub proof fn fold_is_sum<T: Value, E>(values: [T], merge: fn(T, T) -> T fails E) {
  require adds(merge)
  claim identical(rows.folded(values, merge), summed(values))

  if values.size > 0 { fold_is_sum(values[..values.size - 1], merge) }
}

// Once a running total hasn't fit, no later value gives an answer.
pub proof fn overflow_is_final<T: Value>(values: [T], count: Int) {
  require 0 < count <= values.size
  claim if summed(values[..count]) is none { summed(values) is none }

  if count < values.size { overflow_is_final(values[..values.size - 1], count) }
}
