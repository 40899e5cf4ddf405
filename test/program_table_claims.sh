#!/bin/sh
# A program can prove what its tables give, for its own types and rules, even if those may panic.
. test/helpers/project.sh
. test/helpers/value_types.sh

answers="\
[8 at [0], 15 at [1]] [2 at [0], 1 at [1]]
[6 at [0]] [3 at [0]]
12"

expect_program rules "$answers" <<END
import acme/levels { Axis, Builder, SparseArray, Value }

const day = Axis { name: "day", size: 7 }
const week = Axis { name: "week", size: 1 }

$reading_type

fn on_days<T: Value>(values: [T]) -> SparseArray<T> {
  var builder = Builder<T>.new([day])
  for index, value in values { builder.add([index], value) }
  builder.build()
}

fn revenue(counts: SparseArray<Int>, prices: SparseArray<Int>) -> SparseArray<Int> {
  claim if succeeds and counts.value_at([1]) == 3 and prices.value_for(counts.axes, [1]) == 5 {
    result.holds([1], 15)
  }

  counts.apply(prices, (count, price) => some(count * (try price)))
}

// Stet can't see that this ends.
fn divisor(first: Int, second: Int?) -> Int? {
  var a = first, b = try second
  while b != 0 { (a, b) = (b, a % b) }
  a
}

fn divisors(counts: SparseArray<Int>, table: SparseArray<Int>) -> SparseArray<Int> {
  claim if succeeds {
    every at: List<Int>, value: Int {
      result.holds(at, value) == (counts.answer_at(at, table, divisor) == value)
    }
  }

  counts.apply(table, divisor)
}

data Missing {}

fn topped_up(readings: SparseArray<Reading>, table: SparseArray<Reading>) -> SparseArray<Reading> {
  claim if succeeds and readings.value_at([0]) is not none {
    table.value_for(readings.axes, [0]) is not none
  }

  readings.apply(table, (reading, extra) => reading.plus(extra else fail Missing {}))
}

fn weekly<T: Value>(array: SparseArray<T>, weeks: SparseArray<Int>) -> SparseArray<T> {
  claim if succeeds { array.can_group("day", weeks, week) }

  array.group("day", weeks, week)
}

fn products(counts: SparseArray<Int>, weeks: SparseArray<Int>) -> SparseArray<Int> {
  claim if succeeds and counts.entries() returns listed {
    if levels.values_landing(listed, counts.axes, "day", weeks, [0]) == [2, 3] { result.holds([0], 6) }
  }

  counts.group_by("day", weeks, week, (earlier, later) => earlier * later)
}

fn larger(a: Int, b: Int) -> Int { max(a, b) }

fn peaks(counts: SparseArray<Int>, weeks: SparseArray<Int>) -> SparseArray<Int> {
  claim if succeeds and counts.entries() returns listed {
    if levels.values_landing(listed, counts.axes, "day", weeks, [0]) == [2, 3] { result.holds([0], 3) }
  }

  counts.group_by("day", weeks, week, larger)
}

fn main() {
  counts = on_days([2, 3])
  prices = on_days([4, 5])
  weeks = on_days([0, 0])
  readings = on_days([sample_reading, sample_reading])
  Console.print("{revenue(counts, prices).entries()} {divisors(counts, prices).entries()}")
  Console.print("{products(counts, weeks).entries()} {peaks(counts, weeks).entries()}")
  Console.print("{weekly(topped_up(readings, readings), weeks).total().counts[2]}")
}
END
