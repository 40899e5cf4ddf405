// Lookup tables. A table is an array whose axes are among another array's, matched by name. Each of
// that array's entries looks up the table's value at its own indexes on those axes.

part of levels

// Calls `rule` with each entry's value and what it looks up in the table, in order of coordinates.
// It returns the result's value there, or none for no entry.
pub fn SparseArray.apply<T: Value, Found: Value, Out: Value, E>(
  self,
  table: SparseArray<Found>,
  rule: fn(T, Found?) -> Out? fails E,
) -> SparseArray<Out> fails Problem | E {
  claim succeeds
    == (axis_list.are_among(table.axes, @axes)
      and every at: List<Int> { @can_apply_at(at, table, rule) })
  claim if succeeds {
    every at: List<Int>, answer: Out {
      result.holds(at, answer) == identical(@answer_at(at, table, rule), some(answer))
    }
  }

  // These don't call `rule`, so they also cover one that has effects.
  claim if succeeds { result.axes == @axes and result.has_best_layout() }
  claim if succeeds {
    every at: List<Int>, answer: Out {
      if result.holds(at, answer) { @value_at(at) is not none }
    }
  }

  numbers = axis_list.find_among(table.axes, @axes)
  given = @sorted_rows()
  proof rows_are_entries(self, given)
  answered = given.with_values(@answers_for(given, table, numbers, rule))
  prove every at: List<Int>, answer: Out {
    if answered.holds(at, answer) { @value_at(at) is not none and axis_list.is_inside(@axes, at) }
  }

  arrange(@axes, answered)
}

// Returns what `rule` answers for each row. The rows are entries of this array.
fn SparseArray.answers_for<T: Value, Found: Value, Out: Value, E>(
  self,
  given: Rows<T>,
  table: SparseArray<Found>,
  numbers: [Int],
  rule: fn(T, Found?) -> Out? fails E,
) -> List<Out?> fails E {
  proved require axis_list.are_places(numbers, table.axes, @axes)
  proved require given.is_even() and given.columns.size == @axes.size
  proved require every row, value in given.values {
    identical(@value_at(given.at(row)), some(value))
  }

  claim succeeds == every row in 0..given.values.size { @can_apply_at(given.at(row), table, rule) }
  claim if succeeds { result.size == given.values.size }
  claim if succeeds {
    every row, answer in result { identical(answer, @answer_at(given.at(row), table, rule)) }
  }

  found = table.look_up(given, numbers, proof_only(@axes))
  var answers = List<Out?>()
  for row, value in given.values {
    invariant answers.size == row

    // The rule has succeeded for each entry so far.
    invariant every done in 0..row { @can_apply_at(given.at(done), table, rule) }

    // The answers so far are the rule's, each for its own entry.
    invariant every done, answer in answers {
      identical(answer, @answer_at(given.at(done), table, rule))
    }

    // The call below is the very one that the claims speak of. That lets a user's program prove
    // them for a rule that isn't known to return.
    prove identical(@value_at(given.at(row)), some(value))
      and identical(table.value_for(@axes, given.at(row)), found[row])
    answers.push(rule(value, found[row]))
  }

  answers
}

// Replaces an axis with `into`, on which each entry's index is the group that it looks up in the
// table. Values that land in one cell are added up, in order of their old coordinates.
pub fn SparseArray.group(self, name: Str, table: SparseArray<Int>, into: Axis) -> SparseArray<T>
    fails Problem {
  claim if succeeds {
    result.axes == axis_list.replaced(@axes, name, into) and result.has_best_layout()
  }

  claim if succeeds and @entries() returns listed {
    every at: List<Int>, value: T {
      result.holds(at, value)
        == identical(values.summed(values_landing(listed, @axes, name, table, at)), some(value))
    }
  }

  claim if @entries() returns listed {
    succeeds
      == (@can_group(name, table, into) and every at: List<Int> {
        values.can_sum(values_landing(listed, @axes, name, table, at))
      })
  }

  claim if fails problem
      and axis_list.suit_grouping(@axes, name, table.axes, into)
      and not @can_group(name, table, into) {
    @names_first_stray(problem, table, into)
  }

  @regrouped(name, table, into).build()
}

// The same, but values that land in one cell become merge(merge(first, second), third) and so on.
pub fn SparseArray.group_by<T: Value, E>(
  self,
  name: Str,
  table: SparseArray<Int>,
  into: Axis,
  merge: fn(T, T) -> T fails E,
) -> SparseArray<T> fails Problem | E {
  claim if succeeds and @entries() returns listed {
    every at: List<Int>, value: T {
      result.holds(at, value) == identical(
        rows.folded(values_landing(listed, @axes, name, table, at), merge),
        some(value),
      )
    }
  }

  claim if @entries() returns listed {
    succeeds
      == (@can_group(name, table, into) and every at: List<Int> {
        rows.can_fold(values_landing(listed, @axes, name, table, at), merge)
      })
  }

  // This doesn't call `merge`, so it also covers one that has effects.
  claim if succeeds {
    result.axes == axis_list.replaced(@axes, name, into) and result.has_best_layout()
  }

  @regrouped(name, table, into).build_by(merge)
}

// Returns the entries at their new coordinates, in order of their old ones. None is merged yet, so
// an entry without a proper group is refused before any sum is.
fn SparseArray.regrouped(self, name: Str, table: SparseArray<Int>, into: Axis) -> Builder<T>
    fails Problem {
  claim succeeds == @can_group(name, table, into)
  claim if succeeds { result.axes == axis_list.replaced(@axes, name, into) }
  claim if succeeds and @entries() returns listed {
    every at: List<Int> {
      identical(result.added_at(at), values_landing(listed, @axes, name, table, at))
    }
  }

  claim if fails problem and axis_list.suit_grouping(@axes, name, table.axes, into) {
    @names_first_stray(problem, table, into)
  }

  number = axis_list.number_of(@axes, name)
  numbers = axis_list.find_among(table.axes, @axes)
  if not numbers.has(number) { fail :missing_axis(name) }
  axes = axis_list.replace_at(@axes, number, into)

  var given = @sorted_rows()
  spec before = given
  proof rows_are_entries(self, before)
  proof rows.coordinates_ascend(before)
  given.columns[number] = @groups_for(given, table, numbers, into)
  proof moved_rows_are_inside(@axes, before, number, into, given)
  proof if @entries() returns listed {
    prove is_list_of(listed, before)
    rows_have_landed(listed, @axes, name, table, before, number, given)
  }

  Builder { axes, rows: given }
}

// Returns the group of each row, or refuses the first that has none on the new axis. The rows are
// this array's entries, in order of coordinates.
fn SparseArray.groups_for(
  self,
  given: Rows<T>,
  table: SparseArray<Int>,
  numbers: [Int],
  into: Axis,
) -> List<Int> fails Problem {
  proved require axis_list.are_places(numbers, table.axes, @axes)
  proved require given.is_even() and given.columns.size == @axes.size
  proved require given.is_in_order()
  proved require every row in 0..given.values.size { @value_at(given.at(row)) is not none }
  proved require every at: List<Int> {
    if @value_at(at) is not none {
      any row in 0..given.values.size { at == given.at(row) }
    }
  }

  claim succeeds == every at: List<Int> { not @is_stray(at, table, into) }
  claim if succeeds {
    result.size == given.values.size and every row, group in result {
      table.value_for(@axes, given.at(row)) == group and 0 <= group < into.size
    }
  }

  claim if fails problem { @names_first_stray(problem, table, into) }

  var groups = List<Int>()
  for row, found in table.look_up(given, numbers, proof_only(@axes)) {
    invariant groups.size == row
    invariant every done, group in groups {
      table.value_for(@axes, given.at(done)) == group and 0 <= group < into.size
    }

    prove every earlier: List<Int> {
      if earlier < given.at(row) { not @is_stray(earlier, table, into) }
    }

    group = found else fail :no_group(given.coordinate(row))
    if not (0 <= group < into.size) { fail :group_out_of_range(given.coordinate(row), group) }
    groups.push(group)
  }

  groups
}

// Returns what each row finds in this table, whose axes are the rows' columns with these numbers.
fn SparseArray.look_up<T: Value, Other: Value>(
  self,
  given: Rows<Other>,
  numbers: [Int],
  axes: ProofOnly<List<Axis>>,
) -> List<T?> {
  proved require axis_list.are_valid(axes) and axis_list.are_places(numbers, @axes, axes)
  proved require given.is_even() and given.columns.size == axes.size
  claim result.size == given.values.size
  claim every row, found in result { identical(found, @value_for(axes, given.at(row))) }

  var found = List<T?>()
  for row in 0..given.values.size {
    invariant found.size == row

    // Each row so far has the value at its own indexes.
    invariant every done, each in found { identical(each, @value_for(axes, given.at(done))) }

    there = numbers.map(number => given.columns[number][row])
    prove there == axis_list.same_cell(axes, given.at(row), @axes)
    found.push(@store.get(there))
  }

  found
}
