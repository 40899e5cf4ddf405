// Lookup tables. A table is an array whose axes are among another array's, matched by name. Each of
// that array's entries looks up the table's value at its own indexes on those axes.

part of levels

// Calls `rule` with each entry's value and what it looks up in the table, in order of coordinates.
// It returns the result's value there, or none for no entry.
pub fn SparseArray.apply<T: Value, Found: Value, Out: Value, E>(
  self,
  table: SparseArray<Found>,
  rule: fn(T, Found?) -> Out? fails E,
) -> SparseArray<Out> fails Problem | E {
  claim succeeds
    == (axis_list.are_among(table.axes, @axes)
      and every at: List<Int> { @can_apply_at(at, table, rule) })
  claim if succeeds {
    every at: List<Int>, answer: Out {
      result.holds(at, answer) == identical(@answer_at(at, table, rule), some(answer))
    }
  }

  // These don't call `rule`, so they also cover one that has effects.
  claim if succeeds { result.axes == @axes and result.has_best_layout() }
  claim if succeeds {
    every at: List<Int>, answer: Out {
      if result.holds(at, answer) { @value_at(at) is not none }
    }
  }

  numbers = axis_list.find_among(table.axes, @axes)
  given = @sorted_rows()
  proof rows_are_entries(self, given)
  answered = given.with_values(@answers_for(given, table, numbers, rule))
  prove every at: List<Int>, answer: Out {
    if answered.holds(at, answer) { @value_at(at) is not none and axis_list.is_inside(@axes, at) }
  }

  arrange(@axes, answered)
}

// Returns what `rule` answers for each row. The rows are entries of this array.
fn SparseArray.answers_for<T: Value, Found: Value, Out: Value, E>(
  self,
  given: Rows<T>,
  table: SparseArray<Found>,
  numbers: [Int],
  rule: fn(T, Found?) -> Out? fails E,
) -> List<Out?> fails E {
  proved require axis_list.are_places(numbers, table.axes, @axes)
  proved require given.is_even() and given.columns.size == @axes.size
  proved require every row, value in given.values {
    identical(@value_at(given.at(row)), some(value))
  }

  claim succeeds == every row in 0..given.values.size { @can_apply_at(given.at(row), table, rule) }
  claim if succeeds { result.size == given.values.size }
  claim if succeeds {
    every row, answer in result { identical(answer, @answer_at(given.at(row), table, rule)) }
  }

  found = table.look_up(given, numbers, proof_only(@axes))
  var answers = List<Out?>()
  for row, value in given.values {
    invariant answers.size == row
    invariant every done in 0..row { @can_apply_at(given.at(done), table, rule) }
    invariant every done, answer in answers {
      identical(answer, @answer_at(given.at(done), table, rule))
    }

    prove identical(@value_at(given.at(row)), some(value))
    prove identical(table.value_for(@axes, given.at(row)), found[row])
    answers.push(rule(value, found[row]))
  }

  answers
}

// For claims: what an entry looks up in this table, if it's at `at` in an array with these axes.
pub spec fn SparseArray.value_for(self, axes: [Axis], at: [Int]) -> T? {
  opaque
  @value_at(axis_list.same_cell(axes, at, @axes))
}

// For claims: `rule` doesn't fail for the entry at a coordinate, if there is one.
pub spec fn SparseArray.can_apply_at<T: Value, Found: Value, Out: Value, E>(
  self,
  at: [Int],
  table: SparseArray<Found>,
  rule: fn(T, Found?) -> Out? fails E,
) -> Bool {
  opaque
  value = @value_at(at) else return true
  rule(value, table.value_for(@axes, at)) succeeds
}

// For claims: what `rule` makes of the entry at a coordinate and what it looks up. It's none if
// there's no entry there, or if `rule` fails.
pub spec fn SparseArray.answer_at<T: Value, Found: Value, Out: Value, E>(
  self,
  at: [Int],
  table: SparseArray<Found>,
  rule: fn(T, Found?) -> Out? fails E,
) -> Out? {
  opaque
  rule(try @value_at(at), table.value_for(@axes, at)) catch _ { return none }
}

// Replaces an axis with `into`, on which each entry's index is the group that it looks up in the
// table. Values that land in one cell are added up, in order of their old coordinates.
pub fn SparseArray.group(self, name: Str, table: SparseArray<Int>, into: Axis) -> SparseArray<T>
    fails Problem {
  @regrouped(name, table, into).build()
}

// The same, but values that land in one cell become merge(merge(first, second), third) and so on.
pub fn SparseArray.group_by<T: Value, E>(
  self,
  name: Str,
  table: SparseArray<Int>,
  into: Axis,
  merge: fn(T, T) -> T fails E,
) -> SparseArray<T> fails Problem | E {
  @regrouped(name, table, into).build_by(merge)
}

// Returns the entries at their new coordinates, in order of their old ones. None is merged yet, so
// an entry without a proper group is refused before any sum is.
fn SparseArray.regrouped(self, name: Str, table: SparseArray<Int>, into: Axis) -> Builder<T>
    fails Problem {
  number = axis_list.number_of(@axes, name)
  numbers = axis_list.find_among(table.axes, @axes)
  if not numbers.has(number) { fail :missing_axis(name) }
  var axes = copy @axes
  axes[number] = into
  axis_list.check_axes(axes)

  var given = @sorted_rows()
  spec before = given
  given.columns[number] = groups_of(given, table.look_up(given, numbers, proof_only(@axes)), into)
  proof rows_are_entries(self, before)
  proof moved_rows_are_inside(@axes, before, number, into, given)
  Builder { axes, rows: given }
}

// Returns the group that each row found, or refuses the first that isn't an index of `into`.
fn groups_of<T: Value>(given: Rows<T>, found: [Int?], into: Axis) -> List<Int> fails Problem {
  claim succeeds == every each in found { is_group(each, into) }
  claim if succeeds {
    result.size == found.size and every row, group in result { found[row] == group }
  }

  var groups = List<Int>()
  for row, each in found {
    invariant groups.size == row
    invariant every done, group in groups { found[done] == group and 0 <= group < into.size }

    group = each else fail :no_group(given.coordinate(row))
    if not (0 <= group < into.size) { fail :group_out_of_range(given.coordinate(row), group) }
    groups.push(group)
  }

  groups
}

// For claims: whether what an entry looked up is an index of the new axis.
pub spec fn is_group(found: Int?, into: Axis) -> Bool {
  found is some(group) and 0 <= group < into.size
}

// Returns what each row finds in this table, whose axes are the rows' columns with these numbers.
fn SparseArray.look_up<T: Value, Other: Value>(
  self,
  given: Rows<Other>,
  numbers: [Int],
  axes: ProofOnly<List<Axis>>,
) -> List<T?> {
  proved require axis_list.are_valid(axes) and axis_list.are_places(numbers, @axes, axes)
  proved require given.is_even() and given.columns.size == axes.size
  claim result.size == given.values.size
  claim every row, found in result { identical(found, @value_for(axes, given.at(row))) }

  var found = List<T?>()
  for row in 0..given.values.size {
    invariant found.size == row
    invariant every done, each in found { identical(each, @value_for(axes, given.at(done))) }

    there = numbers.map(number => given.columns[number][row])
    prove there == axis_list.same_cell(axes, given.at(row), @axes)
    proof store.value_is_held(@store, there)
    prove if @value_at(there) is some(value) { @holds(there, value) }
    each = @store.get(there)
    prove if each is some(value) { @holds(there, value) }
    found.push(each)
  }

  found
}
