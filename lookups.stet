// Lookup tables. A table is an array whose axes are among another array's, matched by name. Each of
// that array's entries looks up the table's value at its own indexes on those axes.

part of levels

// Calls `rule` with each entry's value and what it looks up in the table, in order of coordinates.
// It returns the result's value there, or none for no entry.
pub fn SparseArray.apply<T: Value, Found: Value, Out: Value, E>(
  self,
  table: SparseArray<Found>,
  rule: fn(T, Found?) -> Out? fails E,
) -> SparseArray<Out> fails Problem | E {
  numbers = axis_list.find_among(table.axes, @axes)
  given = @sorted_rows()
  arrange(@axes, given.applied(table.look_up(given, numbers), rule))
}

// Returns what each row finds in this table, whose axes are the rows' columns with these numbers.
fn SparseArray.look_up<T: Value, Other: Value>(
  self,
  given: Rows<Other>,
  numbers: [Int],
) -> List<T?> {
  List.filled_by(given.values.size, row => {
    @store.get(numbers.map(number => given.columns[number][row]))
  })
}
