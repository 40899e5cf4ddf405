import ./helpers {
  array_of, axis, every_coordinate, expect_holds, layouts_for, model_bytes, model_of, names_in,
}

type Bit = Int where 0 <= it < 2
type Rank = Int where 0 <= it <= 7

test "arrays of up to seven axes agree with the model, and have the best level types" (
  rank: Rank,
  cells: List<([Bit; 7], i8)>,
  choice: u8,
) {
  set_time_limit(120s)
  axes = List.filled_by(rank, number => axis("a{number}", 2))
  entries = cells.map(((at, value)) => (at[..rank].map(bit => Int(bit)), Int(value)))
  array = array_of(axes, entries)
  expect_holds(array, model_of(entries))

  choices = layouts_for(names_in(array.layout()))
  converted = array.convert(choices[Int(choice) % choices.size])
  expect array.bytes() <= converted.bytes()
  expect_holds(converted, model_of(entries))
}

test "every order is compared for up to six axes, and no further" {
  rank = each(0..=7)
  array =
    array_of(List.filled_by(rank, number => axis("a{number}", 2)), [(List.filled(rank, 0), 1)])
  expect array.explain().contains("Every axis order was compared") == (rank <= 6)

  // With seven axes that each use one index, the three orders are all the declared one.
  orders = array.candidates().map(candidate => names_in(candidate.layout))
  expect orders.size == [1, 1, 2, 6, 24, 120, 720, 1][rank] and Set.of(orders).size == orders.size
}

test "with six axes, the best order is found even if no rule of thumb gives it" {
  // Each axis uses two indexes, so sorting by that gives the declared order. But only a0 and a2 use
  // all of theirs, and belong at the bottom.
  sizes = [2, 900, 2, 900, 900, 900]
  axes = List.filled_by(6, number => axis("a{number}", sizes[number]))
  coordinates = every_coordinate([axis("a0", 2), axis("a2", 2), axis("rest", 2)])
    .map(at => [at[0], at[2], at[1], at[2], at[2], at[2]].list())
  array = array_of(axes, coordinates.map(at => (at, 1)))
  expect names_in(array.layout()) == ["a1", "a3", "a4", "a5", "a0", "a2"]
  expect array.bytes() == model_bytes(axes, coordinates, array.layout(), 8)
  expect array.bytes() < array.reorder(axes.map(it => it.name)).bytes()
}

test "with seven axes too, a tie goes to the order that a dictionary would list first" {
  sizes = [4, 2, 3, 1, 1, 1, 1]
  axes = List.filled_by(7, number => axis("a{number}", sizes[number]))
  array = array_of(axes, [([0, 0, 0, 0, 0, 0, 0], 1), ([1, 0, 1, 0, 0, 0, 0], 1)])
  expect array.candidates().map(candidate => candidate.bytes) == [96, 96, 112]
  expect names_in(array.layout()) == ["a0", "a2", "a1", "a3", "a4", "a5", "a6"]
}
