#!/bin/sh
# A program that appends a day's sales is proved and released, with claims of its own and without.
. test/helpers/project.sh

answers="\
[3 at [0, 0], 1 at [0, 1], 4 at [0, 3], 5 at [1, 1], 7 at [1, 4], 3 at [2, 2], 0 at [2, 3]]
[dense product, compressed day]
the axis day can't be lengthened to less than its present size"

expect_with_and_without_claims lengthening "$answers" <<'END'
import acme/levels { Axis, Builder, SparseArray }

fn sales_of(days: Int, entries: [(Int, Int, Int)]) -> SparseArray<Int> {
  var builder = Builder<Int>.new([Axis { name: "product", size: 3 }, Axis { name: "day", size: days }])
  for (product, day, count) in entries { builder.add([product, day], count) }
  builder.build()
}

fn with_days(sales: SparseArray<Int>, days: Int) -> SparseArray<Int> {
  claim if succeeds and sales.holds([2, 3], 0) { result.holds([2, 3], 0) }
  claim if succeeds and result.holds([0, 4], 1) { sales.holds([0, 4], 1) }

  sales.lengthen("day", days)
}

fn main() {
  sales = sales_of(4, [(0, 0, 2), (0, 1, 1), (0, 3, 4), (1, 1, 5), (2, 2, 3), (2, 3, 0)])
  today = sales_of(5, [(0, 0, 1), (1, 4, 7)])
  Console.print("{with_days(sales, 5).plus(today).entries()}")
  Console.print("{with_days(sales, Int.max_value()).layout()}")
  _ = with_days(sales, 3) catch problem { Console.print("{problem}") }
}
END
