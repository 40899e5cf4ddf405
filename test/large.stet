// Checks each operation against a Map, on far more entries than the generated tests reach.

import levels { Axis, Builder, SparseArray }
import random

const added = 200_000

// Returns whether an array has just these entries.
fn agrees(array: SparseArray<Int>, model: Map<List<Int>, Int>) -> Bool {
  entries = array.entries()
  entries.size == model.size
    and entries.is_sorted_by(entry => entry.at[..])
    and entries.all(entry => model.get(entry.at) == entry.value)
    and model.all((at, value) => array.get(at) == value)
}

fn mix(earlier: Int, later: Int) -> Int { (earlier * 31 + later) % 1_000_003 }

fn team_of(customer: Int, day: Int) -> Int { ((customer + day) % 7) << 59 }

fn main() -> u8 {
  // Customers have 62-bit ids, so the coordinates don't fit in one sort key.
  var builder = Builder<Int>.new([
    Axis { name: "customer", size: 1 << 62 },
    Axis { name: "product", size: 50 },
    Axis { name: "store", size: 4 },
    Axis { name: "day", size: 30 },
  ])

  var rng = random.new(7), model = Map<List<Int>, Int>()
  customers = List.filled_by(100, _ => rng.below(1 << 62))
  for value in 0..added {
    at: List<Int> = [customers[rng.below(100)], rng.below(50), rng.below(4), rng.below(30)]
    builder.add(at, value)
    model[at] = if model.get(at) is some(earlier) { mix(earlier, value) } else { value }
  }

  var week = Map<List<Int>, Int>(), sums = Map<List<Int>, Int>(), doubled = Map<List<Int>, Int>()
  for at, value in model {
    if 7 <= at[3] < 14 { week[at[..3] + [at[3] - 7]] = value }
    sums.get_or_insert([at[0], at[2]].list(), 0) += value
    doubled[at] = 2 * value
  }

  // This table has a group for each day and customer, and the other has factors for half of those.
  axes: List<Axis> = [Axis { name: "day", size: 30 }, Axis { name: "customer", size: 1 << 62 }]
  var teams = Builder<Int>.new(axes), factors = Builder<Int>.new(axes)
  for customer in customers {
    for day in 0..30 {
      teams.add([day, customer], team_of(customer, day))
      if day % 2 == 0 { factors.add([day, customer], day + customer % 5) }
    }
  }

  var scaled = Map<List<Int>, Int>(), by_team = Map<List<Int>, Int>()
  for at in model.keys().sorted() {
    if at[3] % 2 == 0 { scaled[at] = model[at] * (at[3] + at[0] % 5) }
    to = [team_of(at[0], at[3])] + at[1..]
    by_team[to] = if by_team.get(to) is some(earlier) { mix(earlier, model[at]) } else { model[at] }
  }

  team = Axis { name: "team", size: 1 << 62 }
  sales = builder.build_by(mix)
  other =
    sales.convert([:dense("day"), :compressed("customer"), :dense("store"), :dense("product")])
  longer = other.lengthen("store", 6)
  checks = [
    ("build", agrees(sales, model)),
    ("convert", agrees(other, model)),
    ("size", sales.bytes() == sales.candidates()[0].bytes and sales.bytes() <= other.bytes()),
    ("lengthen", agrees(longer, model) and longer.layout() == other.layout()),
    ("lengthen to the limit", agrees(sales.lengthen("day", Int.max_value()), model)),
    ("slice", agrees(sales.slice("day", 7, 14), week) and agrees(other.slice("day", 7, 14), week)),
    ("sum_over", agrees(other.sum_over(["day", "product"]), sums)),
    ("plus", agrees(sales.plus(other), doubled)),
    ("apply", agrees(other.apply(factors.build(), (a, b) => some(a * (try b))), scaled)),
    ("group_by", agrees(other.group_by("customer", teams.build(), team, mix), by_team)),
  ]

  for (name, passed) in checks {
    if not passed { Log.line("{name} disagrees with the model") }
  }

  if checks.all(((_, passed)) => passed) { 0 } else { 1 }
}
