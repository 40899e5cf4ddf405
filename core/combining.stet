// Combines two lists of rows, by walking through both in order of coordinates.

part of rows

// Calls `decide` with the values that two lists of rows have at each coordinate that's in either,
// and keeps the answers that aren't none.
pub fn combine<A: Plain, B: Plain, C: Plain, E>(
  left: Rows<A>,
  right: Rows<B>,
  decide: fn(A?, B?) -> C? fails E,
) -> Rows<C> fails E {
  spec are_sorted = are_sorted_alike(left, right)
  claim if succeeds { result.columns.size == left.columns.size }
  claim if succeeds and are_sorted {
    every at: List<Int>, value: C {
      result.holds(at, value)
        == identical(decided(left.value_at(at), right.value_at(at), decide), some(value))
    }
  }

  claim if are_sorted {
    succeeds == every at: List<Int> { can_decide(left.value_at(at), right.value_at(at), decide) }
  }

  // This doesn't call `decide`, so it also covers one that has effects.
  claim if succeeds and are_sorted {
    every at: List<Int>, value: C {
      if result.holds(at, value) {
        left.value_at(at) is not none or right.value_at(at) is not none
      }
    }
  }

  proof if are_sorted {
    coordinates_ascend(left)
    coordinates_ascend(right)
  }

  var combined = Rows<C>.new(left.columns.size), l = 0, r = 0
  while l < left.values.size or r < right.values.size {
    decreases left.values.size - l + right.values.size - r
    invariant 0 <= l <= left.values.size and 0 <= r <= right.values.size
    invariant combined.columns.size == left.columns.size and combined.is_even()
    invariant if are_sorted { is_ahead(left, l, right, r) and is_ahead(right, r, left, l) }
    invariant every at: List<Int>, value: C {
      if are_sorted and combined.holds(at, value) {
        left.value_at(at) is not none or right.value_at(at) is not none
      }
    }

    invariant if are_sorted {
      every at: List<Int>, value: C {
        combined.holds(at, value)
          == ((left.has_among(l, at) or right.has_among(r, at))
            and identical(decided(left.value_at(at), right.value_at(at), decide), some(value)))
      }
    }

    invariant every at: List<Int> {
      if are_sorted and (left.has_among(l, at) or right.has_among(r, at)) {
        can_decide(left.value_at(at), right.value_at(at), decide)
      }
    }

    side = next_side(left, l, right, r)
    in_left = side != :right
    in_right = side != :left
    ours: A? = if in_left { left.values[l] } else { none }
    theirs: B? = if in_right { right.values[r] } else { none }
    spec here = if in_left { left.at(l) } else { right.at(r) }
    proof if are_sorted {
      step_is_sound(left, l, right, r, in_left, in_right)
      step_is_sound(right, r, left, l, in_right, in_left)
      prove identical(ours, left.value_at(here)) and identical(theirs, right.value_at(here))
    }

    if decide(ours, theirs) is some(value) {
      if in_left {
        combined.push_row(left.columns, l, value)
      } else {
        combined.push_row(right.columns, r, value)
      }
    }

    if in_left { l += 1 }
    if in_right { r += 1 }
  }

  combined
}

// Whether two lists of rows have as many axes as each other, and are both in order of coordinates.
pub spec fn are_sorted_alike<A: Plain, B: Plain>(left: Rows<A>, right: Rows<B>) -> Bool {
  left.is_even()
    and right.is_even()
    and left.columns.size == right.columns.size
    and ascends(left.columns, left.values.size)
    and ascends(right.columns, right.values.size)
}

// What a combination has where the two sides have these values. It's none if `decide` fails.
pub spec fn decided<A: Exact, B: Exact, C: Exact, E>(
  ours: A?,
  theirs: B?,
  decide: fn(A?, B?) -> C? fails E,
) -> C? {
  if ours is none and theirs is none { return none }
  decide(ours, theirs) catch _ { return none }
}

pub spec fn can_decide<A: Exact, B: Exact, C: Exact, E>(
  ours: A?,
  theirs: B?,
  decide: fn(A?, B?) -> C? fails E,
) -> Bool {
  (ours is none and theirs is none) or decide(ours, theirs) succeeds
}

type Side = left | right | both

// Says which of two rows has the earlier coordinate. One of them may be past the end of its list.
fn next_side<A: Plain, B: Plain>(left: Rows<A>, l: Int, right: Rows<B>, r: Int) -> Side {
  claim if r == right.values.size {
    result == :left
  } else if l == left.values.size {
    result == :right
  } else if left.columns.size == right.columns.size {
    match result {
      :left => left.at(l) < right.at(r)
      :right => right.at(r) < left.at(l)
      :both => left.at(l) == right.at(r)
    }
  }

  if r == right.values.size { return :left }
  if l == left.values.size { return :right }
  for axis, column in left.columns {
    invariant every earlier in 0..axis { left.at(l)[earlier] == right.at(r)[earlier] }

    if column[l] < right.columns[axis][r] { return :left }
    if column[l] > right.columns[axis][r] { return :right }
  }

  :both
}
