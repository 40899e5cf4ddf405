// Most calls unpack an array into rows, work on those, and pack them into a new array. These are
// the steps that they share, with the measuring that decides the new layout.

part of levels

// Stores rows that all have different coordinates, in the smallest of the candidate layouts.
fn arrange<T: Value>(axes: [Axis], given: Rows<T>) -> SparseArray<T> {
  require given.columns.size == axes.size
  proved require axis_list.are_valid(axes) and axis_list.are_inside(axes, given)
  claim result.axes == axes
  claim every at: List<Int>, value: T { result.holds(at, value) == given.holds(at, value) }
  claim result.has_best_layout()

  found = plans_for(axes, given)
  array = pack(axes, given, found[0].order, found[0].kinds)
  proof packed_types_are_best(array, found[0])
  proof if axes.size <= 6 {
    first_is_least(found, axes, given.coordinates(), T.stored_bytes)
  }

  array
}

// Measures the layouts that are considered for some rows, and returns them smallest first.
fn plans_for<T: Value>(axes: [Axis], given: Rows<T>) -> List<search.Plan> {
  claim result.size > 0
  claim every each in result {
    each.is_best_for(given.coordinates(), axes.map(axis => axis.size), T.stored_bytes)
  }

  claim every j in 0..result.size {
    every i in 0..j { result[i].bytes <= result[j].bytes }
  }

  claim if axes.size <= 6 { search.has_every_order(result, axes.size) }

  var counter = Counter.new(given.columns, given.values.size)
  search.ranked_plans(edit counter, axis_list.sizes_of(axes), T.stored_bytes)
}

// Stores rows that all have different coordinates, in this axis order and with these level types.
fn pack<T: Value>(
  axes: [Axis],
  given: Rows<T>,
  order: [Int],
  kinds: [sizes.Kind],
) -> SparseArray<T> {
  require given.columns.size == axes.size, kinds.size == order.size
  proved require axis_list.are_valid(axes) and axis_list.are_inside(axes, given)
  claim result.axes == axes
  claim every at: List<Int>, value: T { result.holds(at, value) == given.holds(at, value) }
  claim identical(result.store.source, given)
  claim result.store.levels.size == order.size
  claim every depth, level in result.store.levels {
    level.axis == order[depth] and level.kind() == kinds[depth]
  }

  SparseArray {
    axes: copy axes,
    store: Store.pack(given, axis_list.sizes_of(axes), order, kinds, T.zero),
  }
}

// Returns what the size model needs to know about some rows in an order.
fn counts_in<T: Value>(axes: [Axis], given: Rows<T>, order: [Int]) -> List<sizes.Counts> {
  claim prefixes.are_counts(result, given.coordinates(), axes.map(axis => axis.size), order)

  var counter = Counter.new(given.columns, given.values.size)
  search.counts_for(edit counter, axis_list.sizes_of(axes), order)
}

// Returns the size of the array's entries, which are `given`, in another layout.
fn SparseArray.measure(self, given: Rows<T>, order: [Int], kinds: [sizes.Kind]) -> Int? {
  proved require given.is_even() and given.has_same_entries(@store.source)
  spec coordinates = @store.source.coordinates()
  claim kinds.size == order.size
    and sizes.reports(
      result,
      sizes.model_bytes(layouts.model_counts(@axes, coordinates, order), kinds, T.stored_bytes),
    )
  claim layouts.model_counts(@axes, given.coordinates(), order)
    == layouts.model_counts(@axes, coordinates, order)

  counts = counts_in(@axes, given, order)
  proof layouts.counts_are_the_models(counts, @axes, given.coordinates(), order)
  proof rows.same_entries_same_coordinates(given, @store.source)
  proof prefixes.same_coordinates_same_prefixes(given.coordinates(), coordinates, order)
  proof layouts.counts_are_the_models(counts, @axes, coordinates, order)
  sizes.layout_bytes(counts, kinds, T.stored_bytes)
}

// Returns the entries in order of their coordinates.
fn SparseArray.sorted_rows(self) -> Rows<T> {
  claim result.columns.size == @axes.size
  claim every column in result.columns { column.size == result.values.size }
  claim every at: List<Int>, value: T { result.holds(at, value) == @holds(at, value) }
  claim rows.ascends(result.columns, result.values.size)

  @store.unpack().sorted(rows.every_axis(@axes.size))
}
