// Each way of adding two values refuses the same sums, and gives the same answer to the rest.

import ../levels { SparseArray, Value }
import ./helpers { array_of, axis }

type Way = build | sum_over | total | plus

fn added<T: Value>(way: Way, first: T, second: T) -> T? {
  line = [axis("i", 2)]
  apart: SparseArray<T> = array_of(line, [([0], first), ([1], second)])
  match way {
    :build => array_of(line, [([0], first), ([0], second)]).get([0])
    :sum_over => apart.sum_over(["i"]).get([])
    :total => apart.total()
    :plus => apart.slice_at("i", 0).plus(apart.slice_at("i", 1)).get([])
  }
}

test "Ints are added exactly, or refused" {
  edges = [Int.min_value(), Int.min_value() + 1, -1, 0, 1, Int.max_value() - 1, Int.max_value()]
  way = each(Way.all)
  for first in edges {
    for second in edges {
      if Int.of(i128(first) + i128(second)) is some(sum) {
        expect added(way, first, second) == sum
      } else {
        expect added(way, first, second) fails :overflow
      }
    }
  }
}

test "finite floats never add up to an infinity" {
  way = each(Way.all)
  largest = each(F64.max_value(), -F64.max_value())
  expect added(way, largest, largest) fails :overflow
  expect added(way, largest, 1.0) == largest
  expect added(way, largest, -largest) == 0.0
}

test "an infinity that was supplied is passed on, whether it's first or second" {
  way = each(Way.all)
  infinity = each(F64.infinity(), -F64.infinity())
  for other in [1.0, F64.max_value(), -F64.max_value(), infinity] {
    expect added(way, infinity, other) == infinity
    expect added(way, other, infinity) == infinity
  }

  expect added(way, infinity, -infinity) is some(sum) and sum.is_nan()
}

test "so is a NaN" {
  way = each(Way.all)
  nan = 0.0 / 0.0
  for other in [1.0, F64.infinity(), nan] {
    expect added(way, nan, other) is some(sum) and sum.is_nan()
    expect added(way, other, nan) is some(sum) and sum.is_nan()
  }
}
