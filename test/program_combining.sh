#!/bin/sh
# Small programs that add or combine arrays are proved and released. Each has a project of its own,
# since it mustn't depend on what another one uses.
. test/helpers/project.sh
. test/helpers/value_types.sh

# Like `expect_program`, but it supplies the imports and `array_of`.
expect_main() {
  expect_program "$1" "$2" <<END
import acme/levels { Axis, Builder, SparseArray, Value }

fn array_of<T: Value>(entries: [(Int, Int, T)]) -> SparseArray<T> {
  var builder = Builder<T>.new([Axis { name: "store", size: 3 }, Axis { name: "day", size: 7 }])
  for (store, day, value) in entries { builder.add([store, day], value) }
  builder.build()
}

$(cat)
END
}

expect_main floats "[5 at [1, 2]]" <<'END'
fn main() {
  amounts = array_of([(1, 2, 2.5)])
  Console.print("{amounts.plus(amounts).entries()}")
}
END

expect_main own_type "[([1, 2], 10)]" <<END
$count_type

fn main() {
  counts = array_of([(1, 2, Count { number: 5 })])
  Console.print("{counts.plus(counts).entries().map(entry => (entry.at, entry.value.number))}")
}
END

expect_main two_types "[12.5 at [1, 2]] [12.5 at [1, 2]]" <<'END'
fn main() {
  counts = array_of([(0, 0, 3), (1, 2, 5)])
  prices = array_of([(1, 2, 2.5)])
  one_way = counts.combine(prices, (count, price) => some(F64(try count) * (try price)))
  other_way = prices.combine(counts, (price, count) => some((try price) * F64(try count)))
  Console.print("{one_way.entries()} {other_way.entries()}")
}
END

expect_main chain "[9 at [0, 0], 25 at [1, 2]] [25 at [1]]" <<'END'
fn main() {
  counts = array_of([(0, 0, 3), (1, 2, 5)])
  squares = counts.combine(counts, (a, b) => some((try a) * (try b)))
  dense = squares.reorder(["day", "store"]).convert([:dense("day"), :dense("store")])
  Console.print("{squares.entries()} {dense.slice("day", 1, 5).sum_over(["day"]).entries()}")
}
END
