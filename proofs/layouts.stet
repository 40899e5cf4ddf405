part of levels

proof fn size_is_the_models<T: Value>(array: SparseArray<T>, layout: [LevelType]) {
  require layouts.is_layout(
    layout,
    array.axes,
    store.level_order(array.store.levels),
    store.level_kinds(array.store.levels),
  )
  claim array.measured_bytes() == array.model_bytes(layout)

  spec order = store.level_order(array.store.levels)
  spec counts = layouts.model_counts(array.axes, array.store.source.coordinates(), order)
  store.size_matches_model(array.store, array.axes.map(axis => axis.size), counts, T.stored_bytes)
}

proof fn packed_types_are_best<T: Value>(array: SparseArray<T>, best: search.Plan) {
  require best.is_best_for(
    array.store.source.coordinates(),
    array.axes.map(axis => axis.size),
    T.stored_bytes,
  )
  require store.level_order(array.store.levels) == best.order,
    store.level_kinds(array.store.levels) == best.kinds
  claim array.has_best_types() and array.measured_bytes() == best.bytes

  store.size_matches_model(
    array.store,
    array.axes.map(axis => axis.size),
    best.counts,
    T.stored_bytes,
  )
  layouts.plan_is_least(best, array.axes, array.store.source.coordinates(), T.stored_bytes)
}

proof fn first_is_least(
  found: [search.Plan],
  axes: [Axis],
  coordinates: [[Int]],
  value_bytes: Int,
) {
  require coordinates.size <= 1 << 48, axes.size <= 6, found.size > 0
  require every each in found {
    found[0].bytes <= each.bytes
      and each.is_best_for(coordinates, axes.map(axis => axis.size), value_bytes)
  }

  require search.has_every_order(found, axes.size)
  claim every layout: List<LevelType> {
    if layouts.is_complete(axes, layout) {
      found[0].bytes <= layouts.model_bytes(axes, coordinates, layout, value_bytes)
    }
  } by {
    spec order = layouts.model_order(axes, layout)
    prove any each in found { each.order == order }
  }
}

// Plans that were made for an array's unpacked entries have the model's sizes for the array itself.
proof fn plans_measure_the_array<T: Value>(
  found: [search.Plan],
  given: Rows<T>,
  array: SparseArray<T>,
) {
  require given.is_even(), given.has_same_entries(array.store.source), found.size > 0
  require every each in found {
    found[0].bytes <= each.bytes
      and each.is_best_for(given.coordinates(), array.axes.map(axis => axis.size), T.stored_bytes)
  }

  require if array.axes.size <= 6 { search.has_every_order(found, array.axes.size) }

  spec coordinates = array.store.source.coordinates()
  claim every each in found {
    every layout: List<LevelType> {
      if layouts.is_layout(layout, array.axes, each.order, each.kinds) {
        each.bytes == array.model_bytes(layout)
      }
    }
  } by {
    // A plan that's best for these coordinates has the size of its own layout.
    layouts.plan_is_least(each, array.axes, coordinates, T.stored_bytes)
  }

  claim every layout: List<LevelType> {
    if array.axes.size <= 6 and layouts.is_complete(array.axes, layout) {
      found[0].bytes <= array.model_bytes(layout)
    }
  }

  rows.same_entries_same_coordinates(given, array.store.source)
  prove every each in found {
    each.is_best_for(coordinates, array.axes.map(axis => axis.size), T.stored_bytes)
  } by {
    prefixes.same_coordinates_same_prefixes(given.coordinates(), coordinates, each.order)
  }

  if array.axes.size <= 6 {
    first_is_least(found, array.axes, coordinates, T.stored_bytes)
  }
}
