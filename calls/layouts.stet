// The calls that say how an array is stored, and those that store it another way.

part of levels

// Returns the levels, outermost first.
pub fn SparseArray.layout(self) -> List<LevelType> {
  claim layouts.is_layout(
    result,
    @axes,
    store.level_order(@store.levels),
    store.level_kinds(@store.levels),
  )

  @store.levels.map(level => layouts.level_type(@axes[level.axis], level.kind()))
}

// Returns the array's size under the size model, which README.md states.
pub fn SparseArray.bytes(self) -> Int {
  claim result == @measured_bytes() and result == @model_bytes(@layout())

  proof size_is_the_models(self, @layout())
  @store.bytes(T.stored_bytes)
}

// Returns what the array's size would be in another layout, or none if that doesn't fit in an Int.
pub fn SparseArray.bytes_in(self, layout: [LevelType]) -> Int? fails Problem {
  claim succeeds == layouts.is_complete(@axes, layout)
  claim if succeeds { sizes.reports(result, @model_bytes(layout)) }

  order = layouts.order_of_layout(@axes, layout)
  prove layouts.kinds_of_layout(layout) == layouts.model_kinds(layout)
  @measure(@store.unpack(), order, layouts.kinds_of_layout(layout))
}

// Measures the layouts that are considered for these entries, and returns them smallest first. The
// first is the one that an array gets when it's built.
pub fn SparseArray.candidates(self) -> List<Candidate> {
  claim result.size > 0 and every each in result { each.bytes == @model_bytes(each.layout) }
  claim every other: List<LevelType> {
    if @axes.size <= 6 and layouts.is_complete(@axes, other) {
      result[0].bytes <= @model_bytes(other)
    }
  }

  claim every j in 0..result.size {
    every i in 0..j { result[i].bytes <= result[j].bytes }
  }

  given = @store.unpack()
  found = plans_for(@axes, given)
  proof plans_measure_the_array(found, given, self)
  found.map(each => {
    Candidate { layout: layouts.layout_of(@axes, each.order, each.kinds), bytes: each.bytes }
  })
}

// Says which of the candidates is the pick, and why, in lines for a person to read.
pub fn SparseArray.explain(self) -> Text {
  found = plans_for(@axes, @store.unpack())
  text = explanation.explain(@axes, found, T.stored_bytes)
  if @layout() == layouts.layout_of(@axes, found[0].order, found[0].kinds) { return text }
  "This array is stored as {layouts.text_of(@layout())}, and takes {@bytes().with_commas()} bytes.\n"
    + text
}

// Returns the same entries in exactly this layout. Dense levels can make a small array enormous, so
// the size is checked before any of them is built. `lengthen` keeps to the same limit.
pub fn SparseArray.convert(
  self,
  layout: [LevelType],
  max_bytes: Int = default_max_bytes,
) -> SparseArray<T> fails Problem {
  claim succeeds == (layouts.is_complete(@axes, layout) and @model_bytes(layout) <= max_bytes)
  claim if succeeds { result.has_same_entries(self) and result.layout() == layout }
  claim if succeeds {
    result.limit == max_bytes and result.measured_bytes() <= max_bytes
  }

  claim if fails :too_large { @model_bytes(layout) > max_bytes }

  order = layouts.order_of_layout(@axes, layout)
  kinds = layouts.kinds_of_layout(layout)
  prove kinds == layouts.model_kinds(layout)
  given = @store.unpack()
  bytes = @measure(given, order, kinds) else fail :too_large
  if bytes > max_bytes { fail :too_large }
  array = pack(@axes, given, order, kinds)
  proof size_is_the_models(array, layout)
  prove array.measured_bytes() == bytes
  SparseArray { ..array, limit: max_bytes }
}

// Returns the same entries with the levels in this order, outermost first, and of the types that
// take the least space. Coordinates are still written in the order that the axes were declared.
pub fn SparseArray.reorder(self, names: [Text]) -> SparseArray<T> fails Problem {
  claim succeeds == axis_list.has_each_name_once(@axes, names)
  claim if succeeds {
    result.has_same_entries(self) and layouts.names_of(result.layout()) == names
  }

  claim if succeeds { result.has_best_types() }

  order = axis_list.order_of_names(@axes, names)
  given = @store.unpack()
  best = search.best_for(order, counts_in(@axes, given, order), T.stored_bytes)
  array = pack(@axes, given, order, best.kinds)
  proof packed_types_are_best(array, best)
  array
}
