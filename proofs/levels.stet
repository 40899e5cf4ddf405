part of levels

proof fn folds_are_sums<T: Value, E>(builder: Builder<T>, merge: fn(T, T) -> T fails E) {
  require values.adds(merge)
  claim every at: List<Int> {
    identical(rows.folded(builder.added_at(at), merge), values.summed(builder.added_at(at)))
  } by {
    values.fold_is_sum(builder.added_at(at), merge)
  }
}

proof fn size_is_the_models<T: Value>(array: SparseArray<T>, layout: [LevelType]) {
  require layouts.is_layout(
    layout,
    array.axes,
    store.level_order(array.store.levels),
    store.level_kinds(array.store.levels),
  )
  claim array.measured_bytes() == array.model_bytes(layout)

  spec order = store.level_order(array.store.levels)
  spec counts = layouts.model_counts(array.axes, array.store.source.coordinates(), order)
  store.size_matches_model(array.store, array.axes.map(axis => axis.size), counts, T.stored_bytes)
}

proof fn packed_types_are_best<T: Value>(array: SparseArray<T>, best: search.Plan) {
  require best.is_best_for(
    array.store.source.coordinates(),
    array.axes.map(axis => axis.size),
    T.stored_bytes,
  )
  require store.level_order(array.store.levels) == best.order,
    store.level_kinds(array.store.levels) == best.kinds
  claim array.has_best_types() and array.measured_bytes() == best.bytes

  store.size_matches_model(
    array.store,
    array.axes.map(axis => axis.size),
    best.counts,
    T.stored_bytes,
  )
  layouts.plan_is_least(best, array.axes, array.store.source.coordinates(), T.stored_bytes)
}

proof fn first_is_least(
  found: [search.Plan],
  axes: [Axis],
  coordinates: [[Int]],
  value_bytes: Int,
) {
  require coordinates.size <= 1 << 48, axes.size <= 6, found.size > 0
  require every each in found {
    found[0].bytes <= each.bytes
      and each.is_best_for(coordinates, axes.map(axis => axis.size), value_bytes)
  }

  require search.has_every_order(found, axes.size)
  claim every layout: List<LevelType> {
    if layouts.is_complete(axes, layout) {
      found[0].bytes <= layouts.model_bytes(axes, coordinates, layout, value_bytes)
    }
  } by {
    spec order = layouts.model_order(axes, layout)
    prove any each in found { each.order == order }
  }
}

// If the rows at a coordinate are just the entries that pass a test, they have those entries'
// values.
proof fn rows_have_values_where<T: Value>(
  given: Rows<T>,
  entries: [Entry<T>],
  at: [Int],
  count: Int,
  is_there: fn(Entry<T>) -> Bool,
) {
  require 0 <= count <= entries.size, given.values.size == entries.size
  require every row, entry in entries {
    identical(given.values[row], entry.value) and given.is_at(row, at) == is_there(entry)
  }

  decreases count
  claim identical(
    given.values_at(at, count),
    entries[..count].filter(is_there).map(entry => entry.value),
  )

  if count > 0 {
    rows_have_values_where(given, entries, at, count - 1, is_there)
  }
}

spec fn is_list_of<T: Value>(entries: [Entry<T>], given: Rows<T>) -> Bool {
  entries.size == given.values.size and every row, entry in entries {
    given.is_at(row, entry.at) and identical(entry.value, given.values[row])
  }
}
