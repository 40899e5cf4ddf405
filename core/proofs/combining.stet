part of rows

// Whether one of the first `count` rows has this coordinate.
spec fn Rows.has_among(self, count: Int, at: [Int]) -> Bool {
  any row in 0..count { @is_at(row, at) }
}

// Whether the rows of `ours` from `next` on come after the first `done` rows of `theirs`.
spec fn is_ahead<A: Plain, B: Plain>(ours: Rows<A>, next: Int, theirs: Rows<B>, done: Int) -> Bool {
  every row in next..ours.values.size {
    every other in 0..done { theirs.at(other) < ours.at(row) }
  }
}

// The earlier of the two next rows has the only values at its coordinate, and leaves the rest
// ahead.
proof fn step_is_sound<A: Plain, B: Plain>(
  ours: Rows<A>,
  l: Int,
  theirs: Rows<B>,
  r: Int,
  in_ours: Bool,
  in_theirs: Bool,
) {
  require ours.is_even(), ours.is_in_order(), theirs.is_in_order()
  require 0 <= l <= ours.values.size - Int(in_ours),
    0 <= r <= theirs.values.size - Int(in_theirs),
    in_ours or in_theirs
  require is_ahead(ours, l, theirs, r), is_ahead(theirs, r, ours, l)
  require if in_ours and in_theirs { ours.at(l) == theirs.at(r) }
  require if not in_ours and l < ours.values.size { theirs.at(r) < ours.at(l) }

  spec here = if in_ours { ours.at(l) } else { theirs.at(r) }
  claim identical(ours.value_at(here), if in_ours { some(ours.values[l]) } else { none })
  claim is_ahead(ours, l + Int(in_ours), theirs, r + Int(in_theirs))
  claim every at: List<Int> {
    ours.has_among(l + Int(in_ours), at) == (ours.has_among(l, at) or (in_ours and at == here))
  }

  // The rows before `l` are earlier than this coordinate, and those after it are later.
  prove every row in 0..ours.values.size { ours.is_at(row, here) == (in_ours and row == l) }
  value_is_in_only_row(ours, here, in_ours, l)
}

// If a coordinate is in just one row, or in none, that row has its value.
proof fn value_is_in_only_row<T: Plain>(given: Rows<T>, at: [Int], is_there: Bool, only: Int) {
  require if is_there { 0 <= only < given.values.size }
  require every row in 0..given.values.size { given.is_at(row, at) == (is_there and row == only) }
  claim identical(given.value_at(at), if is_there { some(given.values[only]) } else { none })
}
