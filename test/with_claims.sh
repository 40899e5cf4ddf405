#!/bin/sh
# A program can prove claims of its own from the package's, even if its way of adding may panic.
. test/project.sh

new_project merge <<'END'
import acme/levels { Axis, Builder, SparseArray }

fn totals(builder: Builder<Int>) -> SparseArray<Int> {
  claim if builder.added_at([1]) == [2, 3] { result.holds([1], 5) }

  builder.build_by((earlier, later) => earlier + later)
}

// README.md says to pass the closure like this, if a claim has to name it.
fn merged<E>(builder: Builder<Int>, merge: fn(Int, Int) -> Int fails E) -> SparseArray<Int> fails E {
  claim if succeeds { result.is_built_from(builder, merge) }

  builder.build_by(merge)
}

fn main() {
  var builder = Builder<Int>.new([Axis { name: "day", size: 7 }])
  for amount in [2, 3] { builder.add([1], amount) }
  Console.print("{totals(builder).entries()} {merged(builder, (a, b) => a * b).entries()}")
}
END
release_and_run
echo "[5 at [1]] [6 at [1]]" | diff - printed

new_project own_type <<'END'
import acme/levels { Axis, Builder, SparseArray, Value }

type Count { number: Int }

Count is Value {
  stored_bytes = 8
  zero = Count { number: 0 }
  fn plus(self, other: Count) -> Count? { Count { number: @number + other.number } }
}

fn totals(builder: Builder<Count>) -> SparseArray<Count> {
  claim if succeeds and builder.added_at([1]) == [Count { number: 2 }, Count { number: 3 }] {
    result.holds([1], Count { number: 5 })
  }

  builder.build()
}

fn main() {
  var builder = Builder<Count>.new([Axis { name: "day", size: 7 }])
  for number in [2, 3] { builder.add([1], Count { number }) }
  Console.print("{totals(builder).entries().map(entry => (entry.at, entry.value.number))}")
}
END
release_and_run
echo "[([1], 5)]" | diff - printed
