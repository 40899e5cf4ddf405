part of levels

proof fn rows_are_entries<T: Value>(array: SparseArray<T>, given: Rows<T>) {
  require given.is_even()
  require every at: List<Int>, value: T { given.holds(at, value) == array.holds(at, value) }
  claim every row in 0..given.values.size {
    identical(array.value_at(given.at(row)), given.values.get(row))
      and axis_list.is_inside(array.axes, given.at(row))
  } by {
    prove given.holds(given.at(row), given.values[row])
    store.value_is_held(array.store, given.at(row))
  }

  claim every at: List<Int> {
    if array.value_at(at) is not none {
      any row in 0..given.values.size { at == given.at(row) }
    }
  } by {
    prove if array.value_at(at) is some(value) { array.holds(at, value) and given.holds(at, value) }
  }
}

proof fn moved_rows_are_inside<T: Value>(
  axes: [Axis],
  before: Rows<T>,
  number: Int,
  into: Axis,
  moved: Rows<T>,
) {
  require before.is_even(), before.columns.size == axes.size, 0 <= number < axes.size
  require every row in 0..before.values.size { axis_list.is_inside(axes, before.at(row)) }
  require moved.values.size == before.values.size, moved.columns.size == axes.size
  require moved.columns == before.columns.with_item_at(number, moved.columns[number])
  require every group in moved.columns[number] { 0 <= group < into.size }
  claim every at: List<Int> {
    every row in 0..moved.values.size {
      if moved.is_at(row, at) { axis_list.is_inside(axes.with_item_at(number, into), at) }
    }
  }
}

// `moved` is `before` with each row's group in place of its index on one axis.
proof fn rows_have_landed<T: Value>(
  entries: [Entry<T>],
  axes: [Axis],
  name: Str,
  table: SparseArray<Int>,
  before: Rows<T>,
  number: Int,
  moved: Rows<T>,
) {
  require is_list_of(entries, before), before.is_even(), before.columns.size == axes.size
  require axis_list.are_valid(axes), 0 <= number < axes.size, axes[number].name == name
  require identical(moved.values, before.values), moved.columns.size == axes.size, moved.is_even()
  require moved.columns == before.columns.with_item_at(number, moved.columns[number])
  require every row, group in moved.columns[number] {
    table.value_for(axes, before.at(row)) == group
  }

  claim every at: List<Int> {
    identical(
      moved.values_at(at, moved.values.size),
      values_landing(entries, axes, name, table, at),
    )
  } by {
    rows_have_values_where(
      moved,
      entries,
      at,
      entries.size,
      entry => lands_at(entry.at, axes, name, table, at),
    )
  }
}
