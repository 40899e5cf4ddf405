part of levels

// Adds two arrays that have the same axes. The result has an entry wherever either of them does.
pub fn SparseArray.plus(self, other: SparseArray<T>) -> SparseArray<T> fails Problem {
  claim succeeds == @can_combine(other, values.add_present)
  claim if succeeds {
    result.is_combined_from(self, other, values.add_present) and result.has_best_layout()
  }

  @combine(other, values.add_present)
}

// Combines two arrays that have the same axes, which are matched by name. `decide` is given both
// arrays' values at each coordinate where either has an entry, in order of coordinates. It returns
// the result's value there, or none for no entry.
pub fn SparseArray.combine<T: Value, Other: Value, Out: Value, E>(
  self,
  other: SparseArray<Other>,
  decide: fn(T?, Other?) -> Out? fails E,
) -> SparseArray<Out> fails Problem | E {
  claim succeeds == @can_combine(other, decide)
  claim if succeeds {
    result.is_combined_from(self, other, decide) and result.has_best_layout()
  }

  order = axis_list.match_up(@axes, other.axes)
  ours = @sorted_rows()
  theirs = other.rows_by(order)
  proof rows_line_up(self, ours, other, theirs, order)
  arrange(@axes, rows.combine(ours, theirs, decide))
}

// Returns the entries as they'd be if the axes had been declared in this order, sorted.
fn SparseArray.rows_by(self, order: [Int]) -> Rows<T> {
  proved require rows.is_order(order, @axes.size)
  claim result.columns.size == @axes.size and result.is_even()
  claim axis_list.are_inside(order.map(number => @axes[number]), result)
  claim rows.ascends(result.columns, result.values.size)
  claim every at: List<Int>, there: List<Int>, value: T {
    if there.size == @axes.size and at == order.map(axis => there[axis]) {
      result.holds(at, value) == @holds(there, value)
    }
  }

  sorted = @store.unpack().sorted(order)
  spec before = sorted
  turned = sorted.with_axes(order)
  proof axis_list.some_axes_are_inside(@axes, before, order, turned)
  proof rows.turned_rows_hold_the_same(before, order, turned)
  turned
}
