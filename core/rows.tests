// Large indexes don't fit in one sort key together, and so take several passes.
table Pick | index: Int {
  zero     | 0
  one      | 1
  middle   | 0x8000_0000
  largest  | 0x7fff_ffff_ffff_fffe
}

// Each row's value is its number, counting from 1.
fn numbered(coordinates: [[Pick; 3]]) -> Rows<Int> {
  var rows = Rows<Int>.new(3)
  for row, at in coordinates { rows.push(at.map(pick => pick.index), row + 1) }
  rows
}

fn pairs(rows: Rows<Int>) -> List<(List<Int>, Int)> {
  List.filled_by(rows.values.size, row => (rows.coordinate(row), rows.values[row]))
}

test "sorting is by the given axes, and keeps ties in order" (coordinates: List<[Pick; 3]>) {
  rows = numbered(coordinates)
  expect pairs(rows.sorted([2, 0, 1])) == pairs(rows).sorted_by(((at, _)) => (at[2], at[0], at[1]))
  expect pairs(rows.sorted([1])) == pairs(rows).sorted_by(((at, _)) => at[1])
}

// This is neither commutative nor associative, so it shows any change of order or grouping.
fn mix(earlier: Int, later: Int) -> Int { (earlier * 31 + later) % 1_000_003 }

test "duplicates are merged in input order" (coordinates: List<[Pick; 3]>) {
  rows = numbered(coordinates + coordinates.reversed() + coordinates)
  var model = Map<List<Int>, Int>()
  for (at, value) in pairs(rows) {
    model[at] = if model.get(at) is some(earlier) { mix(earlier, value) } else { value }
  }

  expect pairs(rows.merged(mix)) == model.map((at, value) => (at, value)).sorted()
}

test "with no axes, all the rows are duplicates" {
  rows = Rows<Int> { columns: [], values: [1, 2, 3] }
  expect rows.merged((a, b) => a * 10 + b).values == [123]
}
