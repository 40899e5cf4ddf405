#!/bin/sh
# A program can name, compare and print each public type, and a type of its own can be a value.
. test/helpers/project.sh

answers="\
[day in 0..365, shift in 0..2]
[compressed day, dense shift] true
[2.5 at [9, 1]] true
[compressed day, dense shift] in 48 bytes true
365 is outside the axis day true
34 true"

expect_program types "$answers" <<'END'
import acme/levels { Axis, Builder, Candidate, Entry, LevelType, Problem, SparseArray, Value }

// This can't be printed, which mustn't keep it out of an array.
type Seen { is_seen: Bool }

Seen is Value {
  stored_bytes = 1
  zero = Seen { is_seen: false }
  fn plus(self, other: Seen) -> Seen? { Seen { is_seen: @is_seen or other.is_seen } }
}

fn one_entry<T: Value>(value: T) -> SparseArray<T> {
  var builder = Builder<T>.new([Axis { name: "day", size: 365 }, Axis { name: "shift", size: 2 }])
  builder.add([9, 1], value)
  builder.build()
}

fn main() {
  array = one_entry(2.5)
  layout: List<LevelType> = [:compressed("day"), :dense("shift")]
  Console.print("{array.axes}")
  Console.print("{array.layout()} {array.layout() == layout}")
  Console.print("{array.entries()} {array.entries() == [Entry { at: [9, 1], value: 2.5 }]}")
  Console.print("{array.candidates()[0]} {array.candidates()[0] == Candidate { layout, bytes: 48 }}")
  _ = array.get([365, 0]) catch problem {
    Console.print("{problem} {problem == Problem.out_of_range("day", 365)}")
  }

  seen = one_entry(Seen { is_seen: true })
  Console.print("{seen.bytes()} {seen.plus(seen).entries()[0].value.is_seen}")
}
END
