// Gives rows new values, from their own and what they looked up in a table.

part of rows

// Calls `rule` with each row's value and its item of `found`, and keeps the answers that aren't
// none.
pub fn Rows.applied<T: Plain, Found: Plain, Out: Plain, E>(
  self,
  found: [Found?],
  rule: fn(T, Found?) -> Out? fails E,
) -> Rows<Out> fails E {
  var answers = Rows<Out>.new(@columns.size)
  for row, value in @values {
    if rule(value, found[row]) is some(answer) { answers.push_row(@columns, row, answer) }
  }

  answers
}
