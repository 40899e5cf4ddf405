#!/bin/sh
# A program can prove claims of its own from the package's, even if its way of adding may panic.
. test/helpers/project.sh
. test/helpers/value_types.sh

answers="\
[5 at [1]] [3 at [1]]
[6 at [1]] [6 at [1]]"

expect_program merge "$answers" <<'END'
import acme/levels { Axis, Builder, SparseArray }

fn totals(builder: Builder<Int>) -> SparseArray<Int> {
  claim if builder.added_at([1]) == [2, 3] { result.holds([1], 5) }

  builder.build_by((earlier, later) => earlier + later)
}

fn latest(builder: Builder<Int>) -> SparseArray<Int> {
  claim result.is_built_from(builder, (_, later) => later)

  builder.build_by((_, later) => later)
}

fn product(a: Int, b: Int) -> Int { a * b }

// README.md says to take the merge as a parameter, which works for a named function too.
fn merged<E>(builder: Builder<Int>, merge: fn(Int, Int) -> Int fails E) -> SparseArray<Int> fails E {
  claim if succeeds { result.is_built_from(builder, merge) }

  builder.build_by(merge)
}

fn main() {
  var builder = Builder<Int>.new([Axis { name: "day", size: 7 }])
  for amount in [2, 3] { builder.add([1], amount) }
  Console.print("{totals(builder).entries()} {latest(builder).entries()}")
  Console.print("{merged(builder, (a, b) => a * b).entries()} {merged(builder, product).entries()}")
}
END

expect_program own_type "[([1], 5)]" <<END
import acme/levels { Axis, Builder, SparseArray, Value }

$count_type

fn totals(builder: Builder<Count>) -> SparseArray<Count> {
  claim if succeeds and builder.added_at([1]) == [Count { number: 2 }, Count { number: 3 }] {
    result.holds([1], Count { number: 5 })
  }

  builder.build()
}

fn main() {
  var builder = Builder<Count>.new([Axis { name: "day", size: 7 }])
  for number in [2, 3] { builder.add([1], Count { number }) }
  Console.print("{totals(builder).entries().map(entry => (entry.at, entry.value.number))}")
}
END

# Stet can't see that the first of these sums ends, or that the second doesn't overflow.
expect_program sums_with_loops "6 9" <<'END'
import acme/levels { Axis, Builder, SparseArray, Value }

type Divisor { number: Int }

Divisor is Value {
  stored_bytes = 8
  zero = Divisor { number: 0 }
  fn plus(self, other: Divisor) -> Divisor? {
    var a = @number, b = other.number
    while b != 0 { (a, b) = (b, a % b) }
    Divisor { number: a }
  }
}

type Votes { counts: [Int; 3] }

Votes is Value {
  stored_bytes = 24
  zero = Votes { counts: [0; 3] }
  fn plus(self, other: Votes) -> Votes? {
    var counts = @counts
    for i in 0..3 { counts[i] += other.counts[i] }
    Votes { counts }
  }
}

fn both<T: Value>(first: T, second: T) -> SparseArray<T> {
  claim if succeeds { result.has_best_layout() }

  var builder = Builder<T>.new([Axis { name: "day", size: 7 }])
  builder.add([1], first)
  builder.add([1], second)
  builder.build()
}

fn main() {
  divisor = both(Divisor { number: 12 }, Divisor { number: 18 }).total()
  votes = both(Votes { counts: [1, 2, 3] }, Votes { counts: [4, 5, 6] }).total()
  Console.print("{divisor.number} {votes.counts[2]}")
}
END
