type Index = Int where 0 <= it < 3

const orders = [[0, 1, 2], [0, 2, 1], [1, 0, 2], [1, 2, 0], [2, 0, 1], [2, 1, 0]]

test "all 48 layouts of three axes hold just what they were given" (
  entries: List<([Index; 3], i8)>,
) {
  var model = Map<List<Int>, i8>(), given = Rows<i8>.new(3)
  for (at, value) in entries { model[at.map(index => Int(index))] = value }
  for at, value in model { given.push(at, value) }

  for order in orders {
    for bits in 0..8 {
      kinds = List.filled_by(3, depth => Kind.all[(bits >> depth) & 1])
      store = Store.pack(given, [3, 4, 5], order, kinds, 0)
      for cell in 0..60 {
        at: List<Int> = [cell / 20, cell / 5 % 4, cell % 5]
        expect store.get(at) == model.get(at)
      }

      back = store.unpack()
      found = List.filled_by(back.values.size, row => (back.coordinate(row), back.values[row]))
      expect found.sorted() == model.map((at, value) => (at, value)).sorted()
    }
  }
}

test "with no axes, there's one slot, which may be empty" {
  expect Store.pack(Rows<Int> { columns: [], values: [7] }, [], [], [], 0).get([]) == 7
  expect Store.pack(Rows<Int>.new(0), [], [], [], 0).get([]) is none
}
