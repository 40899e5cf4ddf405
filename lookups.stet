// Lookup tables. A table is an array whose axes are among another array's, matched by name. Each of
// that array's entries looks up the table's value at its own indexes on those axes.

part of levels

// Calls `rule` with each entry's value and what it looks up in the table, in order of coordinates.
// It returns the result's value there, or none for no entry.
pub fn SparseArray.apply<T: Value, Found: Value, Out: Value, E>(
  self,
  table: SparseArray<Found>,
  rule: fn(T, Found?) -> Out? fails E,
) -> SparseArray<Out> fails Problem | E {
  numbers = axis_list.find_among(table.axes, @axes)
  given = @sorted_rows()
  arrange(@axes, given.applied(table.look_up(given, numbers), rule))
}

// Replaces an axis with `into`, on which each entry's index is the group that it looks up in the
// table. Values that land in one cell are added up, in order of their old coordinates.
pub fn SparseArray.group(self, name: Str, table: SparseArray<Int>, into: Axis) -> SparseArray<T>
    fails Problem {
  @regrouped(name, table, into).build()
}

// The same, but values that land in one cell become merge(merge(first, second), third) and so on.
pub fn SparseArray.group_by<T: Value, E>(
  self,
  name: Str,
  table: SparseArray<Int>,
  into: Axis,
  merge: fn(T, T) -> T fails E,
) -> SparseArray<T> fails Problem | E {
  @regrouped(name, table, into).build_by(merge)
}

// Returns the entries at their new coordinates, in order of their old ones. None is merged yet, so
// an entry without a proper group is refused before any sum is.
fn SparseArray.regrouped(self, name: Str, table: SparseArray<Int>, into: Axis) -> Builder<T>
    fails Problem {
  number = axis_list.number_of(@axes, name)
  numbers = axis_list.find_among(table.axes, @axes)
  if not numbers.has(number) { fail :missing_axis(name) }
  var axes = copy @axes
  axes[number] = into
  axis_list.check_axes(axes)

  var given = @sorted_rows()
  given.columns[number] = groups_of(given, table.look_up(given, numbers), into)
  Builder { axes, rows: given }
}

// Returns the group that each row found, or refuses the first that isn't an index of `into`.
fn groups_of<T: Value>(given: Rows<T>, found: [Int?], into: Axis) -> List<Int> fails Problem {
  var groups = List<Int>()
  for row, each in found {
    group = each else fail :no_group(given.coordinate(row))
    if not (0 <= group < into.size) { fail :group_out_of_range(given.coordinate(row), group) }
    groups.push(group)
  }

  groups
}

// Returns what each row finds in this table, whose axes are the rows' columns with these numbers.
fn SparseArray.look_up<T: Value, Other: Value>(
  self,
  given: Rows<Other>,
  numbers: [Int],
) -> List<T?> {
  List.filled_by(given.values.size, row => {
    @store.get(numbers.map(number => given.columns[number][row]))
  })
}
