// The words that a refusal prints as.

import ./helpers { array_of, axis, sales }

test "a refusal says what was wrong, and names the axis if there is one" {
  array = sales()
  expect array.reorder(["day"]) fails problem and "{problem}" == "the axis product was left out"
  expect array.reorder(["day", "day"]) fails problem
    and "{problem}" == "the axis day is named twice"
  expect array.slice("day", 3, 2) fails problem
    and "{problem}" == "3..2 isn't a range within the axis day"
  expect array.get([0]) fails problem
    and "{problem}" == "a coordinate needs one index for each axis, but has 1"
  expect array.convert([:dense("product"), :dense("day")], max_bytes: 103) fails problem
    and "{problem}" == "the layout would take more than max_bytes"
  expect array.plus(array.lengthen("day", 5)) fails problem
    and "{problem}" == "the axis day has different sizes in the two arrays"
}

test "an overflow says that the sum is too large" {
  expect array_of([axis("i", 1)], [([0], Int.max_value()), ([0], 1)]) fails problem
    and "{problem}" == "a sum is too large for the type of the values"
}
