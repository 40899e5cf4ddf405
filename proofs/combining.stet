part of levels

// `ours` and `theirs` are two arrays' entries, with the second's axes put in the first's order. So
// what they have at one coordinate is what the arrays have in one cell, and each cell has one.
proof fn rows_line_up<A: Value, B: Value>(
  first: SparseArray<A>,
  ours: Rows<A>,
  second: SparseArray<B>,
  theirs: Rows<B>,
  order: [Int],
) {
  require first.axes.size == second.axes.size, rows.is_order(order, second.axes.size)
  require every i, axis in first.axes { second.axes[order[i]] == axis }
  require every at: List<Int>, value: A { ours.holds(at, value) == first.holds(at, value) }
  require axis_list.are_inside(order.map(number => second.axes[number]), theirs)
  require every at: List<Int>, there: List<Int>, value: B {
    if there.size == second.axes.size and at == order.map(axis => there[axis]) {
      theirs.holds(at, value) == second.holds(there, value)
    }
  }

  claim every at: List<Int> { identical(ours.value_at(at), first.value_at(at)) } by {
    same_value(ours, at, first, at)
  }

  claim every at: List<Int>, there: List<Int> {
    if axis_list.is_same_cell(first.axes, at, second.axes, there) {
      identical(theirs.value_at(at), second.value_at(there))
    }
  } by {
    prove at == order.map(axis => there[axis])
    same_value(theirs, at, second, there)
  }

  claim every at: List<Int> {
    if ours.value_at(at) is not none or theirs.value_at(at) is not none {
      there = axis_list.same_cell(first.axes, at, second.axes)
      axis_list.is_inside(first.axes, at)
        and axis_list.is_same_cell(first.axes, at, second.axes, there)
    }
  } by {
    prove if ours.value_at(at) is some(value) { ours.holds(at, value) }
    prove if theirs.value_at(at) is some(value) { theirs.holds(at, value) }
  }
}

proof fn same_value<T: Value>(given: Rows<T>, at: [Int], array: SparseArray<T>, there: [Int]) {
  require every value: T { given.holds(at, value) == array.holds(there, value) }
  claim identical(given.value_at(at), array.value_at(there))

  store.value_is_held(array.store, there)
  prove if array.value_at(there) is some(value) {
    array.holds(there, value) and given.holds(at, value)
  }

  prove if given.value_at(at) is some(value) {
    given.holds(at, value) and array.holds(there, value)
  }
}
