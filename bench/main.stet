// Times each operation on made-up sales. Its argument is the number of entries.

import levels { Axis, Builder, SparseArray }
import random

data Usage {}

Usage is Shown {
  fn text(self) -> Text { "usage: bench ENTRIES" }
}

fn timed<R, E>(label: Str, work: fn() -> R fails E) -> R fails E {
  start = Clock.monotonic()
  outcome = work()
  Console.print("{label.pad_end(10)}{(Clock.monotonic() - start).ms()} ms")
  outcome
}

fn table_on(axis: Axis, value_at: fn(Int) -> Int) -> SparseArray<Int> {
  var builder = Builder<Int>.new([axis])
  for index in 0..axis.size { builder.add([index], value_at(index)) }
  builder.build()
}

fn main() {
  [argument] = Env.args() else fail Usage {}
  count = argument.to_int() else fail Usage {}
  axes: List<Axis> = [
    Axis { name: "customer", size: 1_000_000 },
    Axis { name: "product", size: 50_000 },
    Axis { name: "store", size: 200 },
    Axis { name: "day", size: 365 },
  ]

  var builder = Builder<Int>.new(axes), rng = random.new(1)
  for _ in 0..count { builder.add(axes.map(axis => rng.below(axis.size)), 1) }
  sales = timed("build", () => builder.build())

  var again = random.new(1)
  found = timed("get each", () => {
    var hits = 0
    for _ in 0..count {
      hits += Int(sales.get(axes.map(axis => again.below(axis.size))) is not none)
    }

    hits
  })

  listed = timed("entries", () => sales.entries()).size
  by_day = timed("reorder", () => sales.reorder(["day", "customer", "store", "product"]))
  _ = timed("lengthen", () => by_day.lengthen("day", 366))
  week = timed("slice", () => by_day.slice("day", 0, 7))
  sums = timed("sum_over", () => sales.sum_over(["customer", "product"]))
  doubled = timed("plus", () => sales.plus(by_day))
  prices = table_on(axes[1], product => 100 + product)
  revenue = timed("apply", () => sales.apply(prices, (sold, price) => some(sold * (try price))))
  categories = table_on(axes[1], product => product % 40)
  category = Axis { name: "category", size: 40 }
  grouped = timed("group", () => revenue.group("product", categories, category))
  Console.print(timed("explain", () => sales.explain()))
  Console.print("{found} found, {listed} listed, {week.total()} in a week")
  Console.print("{sums.total()} in all, {doubled.total()} when doubled")
  Console.print("{revenue.total()} in revenue, {grouped.total()} when grouped")
}
