part proofs/value

import ../types/problem { Problem }
import ./rows
import ./sizes { ValueBytes }

// What an array can hold.
pub trait Value: Plain {
  // What the size model charges for one value.
  const stored_bytes: ValueBytes

  // The total of an array that has no entries. It's never added to anything.
  const zero: Self

  // Returns the sum, or none if it doesn't fit.
  plus(self, other: Self) -> Self?
}

pub Int is Value {
  stored_bytes = 8
  zero = 0
  fn plus(self, other: Int) -> Int? {
    claim if result is some(sum) { sum == self + other }
    claim (result is none) == not (Int.min_value() <= self + other <= Int.max_value())

    @checked_add(other)
  }
}

pub F64 is Value {
  stored_bytes = 8
  zero = 0.0

  // An infinity or a NaN that was supplied is passed on, but finite values never make one.
  fn plus(self, other: F64) -> F64? {
    claim if result is some(answer) { identical(answer, self + other) }
    claim if @is_finite() and other.is_finite() {
      (result is not none) == (self + other).is_finite()
    } else {
      result is not none
    }

    sum = self + other
    if @is_finite() and other.is_finite() and not sum.is_finite() { none } else { sum }
  }
}

// For claims: the sum of two values, or none if it doesn't fit.
fn sum_of<T: Value>(a: T, b: T) -> T? { rows.merge_of(a, b, add) }

// Adds values from the first to the last. It's none if there are none, or if a sum doesn't fit.
pub spec fn summed<T: Value>(values: [T]) -> T? {
  last = try values.last()
  if values.size == 1 { return last }
  sum_of(try summed(values[..values.size - 1]), last)
}

// Whether every running total of these values fits.
pub spec fn can_sum<T: Value>(values: [T]) -> Bool {
  values.size == 0 or summed(values) is not none
}

// Whether a merge function just adds, as `add` does.
pub spec fn adds<T: Value, E>(merge: fn(T, T) -> T fails E) -> Bool {
  every a: T, b: T { identical(rows.merge_of(a, b, merge), sum_of(a, b)) }
}

pub fn add<T: Value>(a: T, b: T) -> T fails Problem {
  claim if succeeds {
    identical(some(result), a.plus(b))
  } else {
    a.plus(b) is none and fails :overflow
  }

  a.plus(b) else fail :overflow
}

// Adds two values, or returns the only one that's there.
pub fn add_present<T: Value>(a: T?, b: T?) -> T? fails Problem {
  claim if a is some(first) and b is some(second) {
    if succeeds {
      result is not none and identical(result, first.plus(second))
    } else {
      first.plus(second) is none
    }
  } else {
    succeeds and identical(result, a else b)
  }

  some(add(a else return b, b else return a))
}
