part of levels

// Adds up all the values, in order of their coordinates.
pub fn SparseArray.total(self) -> T fails Problem {
  claim if @entries() returns listed {
    added = listed.map(entry => entry.value)
    sum = if added.size == 0 { some(T.zero) } else { values.summed(added) }
    if succeeds { identical(sum, some(result)) } else { sum is none }
  }

  in_order = @sorted_rows().values
  prove if @entries() returns listed { identical(in_order, listed.map(entry => entry.value)) }
  var total = in_order.first() else return T.zero
  for done in 1..in_order.size {
    invariant identical(values.summed(in_order[..done]), some(total))

    proof values.overflow_is_final(in_order, done + 1)
    total = values.add(total, in_order[done])
  }

  total
}

// Adds up the values along some axes, which the result doesn't have. Values are added in order of
// their coordinates, so that rounding and overflow don't depend on the layout.
pub fn SparseArray.sum_over(self, names: [Text]) -> SparseArray<T> fails Problem {
  spec left = range_list(0, @axes.size).filter(number => not names.has(@axes[number].name))
  claim if succeeds {
    result.axes == left.map(number => @axes[number]) and result.has_best_layout()
  }

  claim if succeeds and @entries() returns listed {
    every at: List<Int>, value: T {
      result.holds(at, value)
        == identical(values.summed(values_under(listed, left, at)), some(value))
    }
  }

  claim if @entries() returns listed {
    succeeds
      == (axis_list.are_different_axes(@axes, names)
        and every at: List<Int> { values.can_sum(values_under(listed, left, at)) })
  }

  _ = axis_list.numbers_of(@axes, names)
  kept = rows.every_axis(@axes.size).filter(number => not names.has(@axes[number].name))
  prove rows.every_axis(@axes.size) == range_list(0, @axes.size)
  Builder { axes: kept.map(number => @axes[number]), rows: @rows_on(kept) }.build()
}

// Returns the entries in order of their coordinates, with just their indexes on these axes.
fn SparseArray.rows_on(self, kept: [Int]) -> Rows<T> {
  proved require every number in kept { 0 <= number < @axes.size }
  claim result.columns.size == kept.size
  claim every at: List<Int> {
    result.values_at(at, result.values.size).size == 0
      or axis_list.is_inside(kept.map(number => @axes[number]), at)
  }

  claim if @entries() returns listed {
    every at: List<Int> {
      identical(result.values_at(at, result.values.size), values_under(listed, kept, at))
    }
  }

  projected = @sorted_rows().with_axes(kept)
  proof axis_list.some_axes_are_inside(@axes, @sorted_rows(), kept, projected)
  proof if @entries() returns listed {
    prove is_list_of(listed, @sorted_rows())
    prove every at: List<Int> {
      identical(projected.values_at(at, projected.values.size), values_under(listed, kept, at))
    } by {
      rows_have_values_where(projected, listed, at, listed.size, entry => entry.is_under(kept, at))
    }
  }

  projected
}
