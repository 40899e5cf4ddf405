#!/bin/sh
# A report on a million sales is proved and released, and gets the same figures as a plain loop.
. test/helpers/project.sh

expect_with_and_without_claims revenue "[category in 0..40, month in 0..12] 480 true" <<'END'
import acme/levels { Axis, Builder, SparseArray }
import random

const product = Axis { name: "product", size: 20_000 }
const day = Axis { name: "day", size: 365 }
const month_lengths = [31, 28, 31, 30, 31, 30, 31, 31, 30, 31, 30, 31]

data NoPrice {}

fn table_on(axis: Axis, values: [Int]) -> SparseArray<Int> {
  var builder = Builder<Int>.new([axis])
  for index, value in values { builder.add([index], value) }
  builder.build()
}

fn by_category_and_month(
  sales: SparseArray<Int>,
  cents: SparseArray<Int>,
  categories: SparseArray<Int>,
  months: SparseArray<Int>,
) -> SparseArray<Int> {
  claim if succeeds { result.axes.size == sales.axes.size and result.has_best_layout() }

  sales.apply(cents, (count, price) => some(count * (price else fail NoPrice {})))
    .group("product", categories, Axis { name: "category", size: 40 })
    .group("day", months, Axis { name: "month", size: 12 })
}

fn main() {
  var rng = random.new(8), months = List<Int>()
  cents = List.filled_by(product.size, _ => 1 + rng.below(50_000))
  categories = List.filled_by(product.size, _ => rng.below(40))
  for month, length in month_lengths { months.grow_by(length, month) }

  axes: List<Axis> =
    [Axis { name: "customer", size: 200_000 }, product, Axis { name: "store", size: 50 }, day]
  var sales = Builder<Int>.new(axes), plain = Map<List<Int>, Int>()
  for _ in 0..1_000_000 {
    at = axes.map(axis => rng.below(axis.size))
    count = 1 + rng.below(5)
    sales.add(at, count)
    plain.get_or_insert([categories[at[1]], months[at[3]]].list(), 0) += count * cents[at[1]]
  }

  report = by_category_and_month(
    sales.build(),
    table_on(product, cents),
    table_on(product, categories),
    table_on(day, months),
  ).sum_over(["customer", "store"])

  agrees = report.entry_count() == plain.size and plain.all((at, sum) => report.get(at) == sum)
  Console.print("{report.axes} {report.entry_count()} {agrees}")
}
END
