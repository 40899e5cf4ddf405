part of levels

// Returns the same entries, with more indexes at the end of one axis. The levels keep their order,
// and their types too unless others would now take less space. Types that were set with `convert`
// are kept even then, as long as they fit its `max_bytes`, which counts for at most 2^48.
pub fn SparseArray.lengthen(self, name: Str, size: Int) -> SparseArray<T> fails Problem {
  spec found = @axes.find_where(axis => axis.name == name)
  claim succeeds == (found is some(n) and size >= @axes[n].size)
  claim if succeeds and found is some(n) {
    result.axes == @axes.with_item_at(n, Axis { name: @axes[n].name, size })
      and (size > @axes[n].size or identical(result, self))
  }

  claim if succeeds {
    every at: List<Int>, value: T { result.holds(at, value) == @holds(at, value) }
  }

  claim if succeeds {
    layouts.names_of(result.layout()) == layouts.names_of(@layout())
  }

  // The layout only ever changes to a smaller one, which is then the smallest in its order.
  claim if succeeds and result.layout() != @layout() {
    result.measured_bytes() < result.model_bytes(@layout()) and result.has_best_types()
  }

  claim if succeeds and @limit is none and @has_best_types() {
    result.limit is none and result.has_best_types()
  }

  claim if succeeds and @limit is some(most) {
    if result.model_bytes(@layout()) <= min(most, 1 << 48) {
      result.limit == most and result.layout() == @layout()
    } else {
      identical(result, self) or (result.limit is none and result.has_best_types())
    }
  }

  // This isn't a claim on the type, where it would slow every proof that a user makes about an
  // array.
  claim if succeeds and result.limit is some(most) {
    identical(result, self) or result.measured_bytes() <= most
  }

  number = axis_list.number_of(@axes, name)
  if size < @axes[number].size { fail :smaller_size(name) }
  if size == @axes[number].size { return self }

  axes = axis_list.replace_at(@axes, number, Axis { name, size })
  order = @store.levels.map(level => Int(level.axis))
  present = @store.levels.map(level => level.kind())
  given = @store.unpack()
  best = search.best_for(order, counts_in(axes, given, order), T.stored_bytes)
  present_bytes = sizes.layout_bytes(best.counts, present, T.stored_bytes)
  limit = limit_after(@limit, present_bytes)

  // If the present types tie with the best, they win, so that a layout only changes to save space.
  kinds = if limit is not none or present_bytes == best.bytes { present } else { best.kinds }
  array = pack(axes, given, order, kinds)
  proof layouts.counts_are_the_models(best.counts, axes, given.coordinates(), order)
  proof layouts.sizes_are_ignored(@layout(), @axes, axes)
  proof if limit is none {
    packed_types_are_best(array, search.Plan { ..best, kinds })
  } else {
    size_is_the_models(array, @layout())
    prove array.measured_bytes() == present_bytes
  }

  SparseArray { ..array, limit }
}

// Returns the limit that an array still has if its level types would take this much space. Once
// they're over it, they count as the package's, and there's no limit.
fn limit_after(limit: Int?, bytes: Int?) -> Int? {
  if (try bytes) <= min(try limit, default_max_bytes) { limit } else { none }
}
