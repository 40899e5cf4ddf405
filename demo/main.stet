// A year of made-up sales, counted by customer, product, store and day.

import levels { Axis, Builder, SparseArray }
import random

fn make_sales(seed: Int) -> SparseArray<Int> {
  var builder = Builder<Int>.new([
    Axis { name: "customer", size: 50_000 },
    Axis { name: "product", size: 2_000 },
    Axis { name: "store", size: 12 },
    Axis { name: "day", size: 365 },
  ])

  // Each customer keeps to one store, and buys a few things on each visit.
  var rng = random.new(seed)
  for _ in 0..5_000 {
    customer = rng.below(50_000)
    day = rng.below(365)
    for _ in 0..4 {
      builder.add([customer, rng.below(2_000), customer % 12, day], 1 + rng.below(3))
    }
  }

  builder.build()
}

fn main() {
  sales = make_sales(1)
  Console.print(
    "{sales.entry_count().with_commas()} entries, and {sales.total().with_commas()} items sold\n"
  )
  Console.print(sales.explain())

  // A summary has a layout of its own, and this one is full enough to be dense.
  january = sales.slice("day", 0, 31).sum_over(["customer", "product", "day"])
  Console.print("January's sales by store are stored as {january.layout()}.")

  last_january = make_sales(2).slice("day", 0, 31).sum_over(["customer", "product", "day"])
  growth = january.combine(last_january, (now, before) => some((now else 0) - (before else 0)))
  for entry in growth.slice("store", 0, 3).entries() {
    Console.print(
      "Store {entry.at[0]} sold {january.get(entry.at) else 0}, a change of {entry.value}."
    )
  }
}
