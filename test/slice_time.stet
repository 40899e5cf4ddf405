// Slicing each of a million customers takes about as long whether the ids in use come first or
// last.

import levels { Axis, Builder, SparseArray }

const customers = 1_000_000
const batch = 1_000

// Returns an array that's all dense, with 1 at one hour for each of the customers `from..to`.
fn visits(from: Int, to: Int) -> SparseArray<Int> {
  var builder =
    Builder<Int>.new([Axis { name: "customer", size: customers }, Axis { name: "hour", size: 24 }])

  for customer in from..to { builder.add([customer, customer % 24], 1) }
  builder.build().convert([:dense("customer"), :dense("hour")])
}

type Run { total: Int = 0, time: Duration = 0s }

fn Run.slice_batch(edit self, array: SparseArray<Int>, first: Int, is_by_range: Bool) {
  start = Clock.monotonic()
  for i in first..first + batch {
    part = if is_by_range {
      array.slice("customer", i, i + 1)
    } else {
      array.slice_at("customer", i)
    }

    @total += part.total()
  }

  @time += Clock.monotonic() - start
}

fn main() -> u8 {
  var has_passed = true
  for in_use in [1, 500_000] {
    early = visits(0, in_use)
    late = visits(customers - in_use, customers)
    for is_by_range in [false, true] {
      // The two take turns, so that a busy machine slows both alike.
      var first = Run {}, last = Run {}
      for customer in 0..customers by batch {
        first.slice_batch(early, customer, is_by_range)
        last.slice_batch(late, customers - batch - customer, is_by_range)
      }

      call = if is_by_range { "slice" } else { "slice_at" }
      Log.line("{call} with {in_use} in use: {first.time} if they're first, {last.time} if last")
      if first.total != in_use or last.total != in_use or last.time > first.time * 3 {
        Log.line("that's too slow, or the totals {first.total} and {last.total} are wrong")
        has_passed = false
      }
    }
  }

  if has_passed { 0 } else { 1 }
}
