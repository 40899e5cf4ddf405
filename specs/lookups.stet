// The terms in which claims say what a lookup table gives. A user's claims can use them too.

part of levels

// What an entry looks up in this table, if it's at `at` in an array with these axes.
pub spec fn SparseArray.value_for(self, axes: [Axis], at: [Int]) -> T? {
  opaque
  @value_at(axis_list.same_cell(axes, at, @axes))
}

// `rule` doesn't fail for the entry at a coordinate, if there is one.
pub spec fn SparseArray.can_apply_at<T: Value, Found: Value, Out: Value, E>(
  self,
  at: [Int],
  table: SparseArray<Found>,
  rule: fn(T, Found?) -> Out? fails E,
) -> Bool {
  opaque
  value = @value_at(at) else return true
  rule(value, table.value_for(@axes, at)) succeeds
}

// What `rule` makes of the entry at a coordinate and what it looks up. It's none if
// there's no entry there, or if `rule` fails.
pub spec fn SparseArray.answer_at<T: Value, Found: Value, Out: Value, E>(
  self,
  at: [Int],
  table: SparseArray<Found>,
  rule: fn(T, Found?) -> Out? fails E,
) -> Out? {
  opaque
  rule(try @value_at(at), table.value_for(@axes, at)) catch _ { return none }
}

// The axes fit, and every entry finds a group on the new axis.
pub spec fn SparseArray.can_group(self, name: Str, table: SparseArray<Int>, into: Axis) -> Bool {
  axis_list.suit_grouping(@axes, name, table.axes, into)
    and every at: List<Int> { not @is_stray(at, table, into) }
}

// There's an entry at this coordinate, and it finds no group on the new axis.
pub spec fn SparseArray.is_stray(self, at: [Int], table: SparseArray<Int>, into: Axis) -> Bool {
  @value_at(at) is not none and not is_group(table.value_for(@axes, at), into)
}

// Whether what an entry looked up is an index of the new axis.
pub spec fn is_group(found: Int?, into: Axis) -> Bool {
  found is some(group) and 0 <= group < into.size
}

// A problem has the first stray entry's coordinate, and says what that looked up.
pub spec fn SparseArray.names_first_stray(
  self,
  problem: Problem,
  table: SparseArray<Int>,
  into: Axis,
) -> Bool {
  match problem {
    :no_group(at) => @is_first_stray(at, table, into) and table.value_for(@axes, at) is none
    :group_out_of_range(at, group) =>
      @is_first_stray(at, table, into) and table.value_for(@axes, at) == group
    else => false
  }
}

pub spec fn SparseArray.is_first_stray(
  self,
  at: [Int],
  table: SparseArray<Int>,
  into: Axis,
) -> Bool {
  @is_stray(at, table, into) and every earlier: List<Int> {
    if earlier < at { not @is_stray(earlier, table, into) }
  }
}

// The values, in order, of the entries that land at `at` when an axis is grouped.
pub spec fn values_landing<T: Value>(
  entries: [Entry<T>],
  axes: [Axis],
  name: Str,
  table: SparseArray<Int>,
  at: [Int],
) -> [T] {
  entries.filter(entry => lands_at(entry.at, axes, name, table, at)).map(entry => entry.value)
}

// `to` is `from` with the group that it looks up in place of its index on this axis.
pub spec fn lands_at(
  from: [Int],
  axes: [Axis],
  name: Str,
  table: SparseArray<Int>,
  to: [Int],
) -> Bool {
  to.size == axes.size and every number, axis in axes {
    to[number] == if axis.name == name { table.value_for(axes, from) } else { from.get(number) }
  }
}
