#!/bin/sh
# Each of these programs is proved and released from a project of its own, and gives the right answer.
. test/helpers/project.sh

# The README's first example prints what the README says, and then the blank line that ends an explanation.
new_project readme <<END
$(readme_block stet 1)
END
{ printf '5\n20\n'; readme_block text 1; echo; } >expected
release_and_run
diff expected printed

new_project readme_report <<END
$(readme_block stet 2)
END
release_and_run
readme_block text 2 | diff - printed

# The demo needs only its import changed.
new_project demo <<END
$(sed 's|^import levels|import acme/levels|' "$package/demo/main.stet")
END
release_and_run
test "$(head -n 1 printed)" = "19,983 entries, and 39,883 items sold"
grep -qxF "January's sales by store are stored as [dense store]." printed

# Each public type can be named, compared and printed, and a user's own type can be a value.
new_project types <<'END'
import acme/levels { Axis, Builder, Candidate, Entry, LevelType, Problem, SparseArray, Value }

// This can't be printed, which mustn't keep it out of an array.
type Seen { is_seen: Bool }

Seen is Value {
  stored_bytes = 1
  zero = Seen { is_seen: false }
  fn plus(self, other: Seen) -> Seen? { Seen { is_seen: @is_seen or other.is_seen } }
}

fn one_entry<T: Value>(value: T) -> SparseArray<T> {
  var builder = Builder<T>.new([Axis { name: "day", size: 365 }, Axis { name: "shift", size: 2 }])
  builder.add([9, 1], value)
  builder.build()
}

fn main() {
  array = one_entry(2.5)
  layout: List<LevelType> = [:compressed("day"), :dense("shift")]
  Console.print("{array.axes}")
  Console.print("{array.layout()} {array.layout() == layout}")
  Console.print("{array.entries()} {array.entries() == [Entry { at: [9, 1], value: 2.5 }]}")
  Console.print("{array.candidates()[0]} {array.candidates()[0] == Candidate { layout, bytes: 48 }}")
  _ = array.get([365, 0]) catch problem {
    Console.print("{problem} {problem == Problem.out_of_range("day", 365)}")
  }

  seen = one_entry(Seen { is_seen: true })
  Console.print("{seen.bytes()} {seen.plus(seen).entries()[0].value.is_seen}")
}
END
cat >expected <<'END'
[day in 0..365, shift in 0..2]
[compressed day, dense shift] true
[2.5 at [9, 1]] true
[compressed day, dense shift] in 48 bytes true
365 is outside the axis day true
34 true
END
release_and_run
diff expected printed

# Takes a project's name and what it should print. Its `main` is read from standard input.
expect_answer() {
  new_project "$1" <<END
import acme/levels { Axis, Builder, SparseArray, Value }

fn array_of<T: Value>(entries: [(Int, Int, T)]) -> SparseArray<T> {
  var builder = Builder<T>.new([Axis { name: "store", size: 3 }, Axis { name: "day", size: 7 }])
  for (store, day, value) in entries { builder.add([store, day], value) }
  builder.build()
}

$(cat)
END
  release_and_run
  echo "$2" | diff - printed
}

expect_answer floats "[5 at [1, 2]]" <<'END'
fn main() {
  amounts = array_of([(1, 2, 2.5)])
  Console.print("{amounts.plus(amounts).entries()}")
}
END

expect_answer own_type "[([1, 2], 10)]" <<'END'
type Count { number: Int }

Count is Value {
  stored_bytes = 8
  zero = Count { number: 0 }
  fn plus(self, other: Count) -> Count? { Count { number: @number + other.number } }
}

fn main() {
  counts = array_of([(1, 2, Count { number: 5 })])
  Console.print("{counts.plus(counts).entries().map(entry => (entry.at, entry.value.number))}")
}
END

expect_answer two_types "[12.5 at [1, 2]] [12.5 at [1, 2]]" <<'END'
fn main() {
  counts = array_of([(0, 0, 3), (1, 2, 5)])
  prices = array_of([(1, 2, 2.5)])
  one_way = counts.combine(prices, (count, price) => some(F64(try count) * (try price)))
  other_way = prices.combine(counts, (price, count) => some((try price) * F64(try count)))
  Console.print("{one_way.entries()} {other_way.entries()}")
}
END

expect_answer chain "[9 at [0, 0], 25 at [1, 2]] [25 at [1]]" <<'END'
fn main() {
  counts = array_of([(0, 0, 3), (1, 2, 5)])
  squares = counts.combine(counts, (a, b) => some((try a) * (try b)))
  dense = squares.reorder(["day", "store"]).convert([:dense("day"), :dense("store")])
  Console.print("{squares.entries()} {dense.slice("day", 1, 5).sum_over(["day"]).entries()}")
}
END
