// The terms in which claims say what an array holds, and how large it is. A user's claims can use
// them too.

part of levels

// The values that were added at a coordinate, in the order that they came.
pub spec fn Builder.added_at(self, at: [Int]) -> [T] { @rows.values_at(at, @rows.values.size) }

// Whether there's an entry with this coordinate and value.
pub spec fn SparseArray.holds(self, at: [Int], value: T) -> Bool { @store.holds(at, value) }

// The value of the entry with this coordinate, if there is one.
pub spec fn SparseArray.value_at(self, at: [Int]) -> T? { @store.value_at(at) }

// Two arrays have the same axes and entries, whatever their layouts are.
pub spec fn SparseArray.has_same_entries(self, other: SparseArray<T>) -> Bool {
  @axes == other.axes
    and every at: List<Int>, value: T { @holds(at, value) == other.holds(at, value) }
}

// There's an entry just where values were added, and it's those values merged in order.
pub spec fn SparseArray.is_built_from<T: Value, E>(
  self,
  builder: Builder<T>,
  merge: fn(T, T) -> T fails E,
) -> Bool {
  @axes == builder.axes and every at: List<Int>, value: T {
    @holds(at, value) == identical(rows.folded(builder.added_at(at), merge), some(value))
  }
}

// The same, where it's those values added up in order.
pub spec fn SparseArray.is_summed_from(self, builder: Builder<T>) -> Bool {
  @axes == builder.axes and every at: List<Int>, value: T {
    @holds(at, value) == identical(values.summed(builder.added_at(at)), some(value))
  }
}

// The values, in order, of the entries that have the indexes `at` on these axes.
pub spec fn values_under<T: Value>(entries: [Entry<T>], axes: [Int], at: [Int]) -> [T] {
  entries.filter(entry => entry.is_under(axes, at)).map(entry => entry.value)
}

pub spec fn Entry.is_under(self, axes: [Int], at: [Int]) -> Bool {
  at.size == axes.size and every i, axis in axes { @at.get(axis) == at[i] }
}

// The two arrays have the same axes, and `decide` doesn't fail in any cell.
pub spec fn SparseArray.can_combine<T: Value, Other: Value, Out: Value, E>(
  self,
  other: SparseArray<Other>,
  decide: fn(T?, Other?) -> Out? fails E,
) -> Bool {
  axis_list.are_same(@axes, other.axes) and every at: List<Int>, there: List<Int> {
    if axis_list.is_same_cell(@axes, at, other.axes, there) {
      rows.can_decide(@value_at(at), other.value_at(there), decide)
    }
  }
}

// Each cell has what `decide` makes of the two arrays' values in that cell.
pub spec fn SparseArray.is_combined_from<T: Value, A: Value, B: Value, E>(
  self,
  ours: SparseArray<A>,
  theirs: SparseArray<B>,
  decide: fn(A?, B?) -> T? fails E,
) -> Bool {
  @axes == ours.axes and every at: List<Int>, there: List<Int>, value: T {
    if axis_list.is_same_cell(ours.axes, at, theirs.axes, there) {
      rows.can_decide(ours.value_at(at), theirs.value_at(there), decide)
        and @holds(at, value)
          == identical(rows.decided(ours.value_at(at), theirs.value_at(there), decide), some(value))
    }
  }
}

// What the entries would take in a layout, under the size model in README.md.
pub spec fn SparseArray.model_bytes(self, layout: [LevelType]) -> Int {
  layouts.model_bytes(@axes, @store.source.coordinates(), layout, T.stored_bytes)
}

// What `bytes` returns.
pub spec fn SparseArray.measured_bytes(self) -> Int { @store.measured_bytes(T.stored_bytes) }

// No other level types would take less space, in the axis order that the array has.
pub spec fn SparseArray.has_best_types(self) -> Bool {
  every other: List<LevelType> {
    if layouts.model_order(@axes, other) == store.level_order(@store.levels) {
      @measured_bytes() <= @model_bytes(other)
    }
  }
}

// The same, and with up to six axes, no layout in any other order would either.
pub spec fn SparseArray.has_best_layout(self) -> Bool {
  @has_best_types() and every other: List<LevelType> {
    if @axes.size <= 6 and layouts.is_complete(@axes, other) {
      @measured_bytes() <= @model_bytes(other)
    }
  }
}
