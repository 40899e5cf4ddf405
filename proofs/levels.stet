part of levels

proof fn folds_are_sums<T: Value, E>(builder: Builder<T>, merge: fn(T, T) -> T fails E) {
  require values.adds(merge)
  claim every at: List<Int> {
    identical(rows.folded(builder.added_at(at), merge), values.summed(builder.added_at(at)))
  } by {
    values.fold_is_sum(builder.added_at(at), merge)
  }
}

// If the rows at a coordinate are just the entries that pass a test, they have those entries'
// values.
proof fn rows_have_values_where<T: Value>(
  given: Rows<T>,
  entries: [Entry<T>],
  at: [Int],
  count: Int,
  is_there: fn(Entry<T>) -> Bool,
) {
  require 0 <= count <= entries.size, given.values.size == entries.size
  require every row, entry in entries {
    identical(given.values[row], entry.value) and given.is_at(row, at) == is_there(entry)
  }

  decreases count
  claim identical(
    given.values_at(at, count),
    entries[..count].filter(is_there).map(entry => entry.value),
  )

  if count > 0 {
    rows_have_values_where(given, entries, at, count - 1, is_there)
  }
}

spec fn is_list_of<T: Value>(entries: [Entry<T>], given: Rows<T>) -> Bool {
  entries.size == given.values.size and every row, entry in entries {
    given.is_at(row, entry.at) and identical(entry.value, given.values[row])
  }
}
