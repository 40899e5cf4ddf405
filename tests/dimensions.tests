import ./helpers { array_of, axis, expect_holds, layouts_for, model_of }

type Bit = Int where 0 <= it < 2
type Rank = Int where 0 <= it <= 7

test "arrays of up to seven axes agree with the model, and have the best level types" (
  rank: Rank,
  cells: List<([Bit; 7], i8)>,
  choice: u8,
) {
  set_time_limit(120s)
  axes = List.filled_by(rank, number => axis("a{number}", 2))
  entries = cells.map(((at, value)) => (at[..rank].map(bit => Int(bit)), Int(value)))
  array = array_of(axes, entries)
  expect_holds(array, model_of(entries))

  order = array.layout().map(level => match level {
    :dense(name) | :compressed(name) => copy name
  })

  choices = layouts_for(order)
  converted = array.convert(choices[Int(choice) % choices.size])
  expect array.bytes() <= converted.bytes()
  expect_holds(converted, model_of(entries))
}
