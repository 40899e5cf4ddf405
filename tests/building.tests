import ../levels { Builder, Entry, Value }
import ./helpers {
  Cell, Model, array_of, axis, builder_of, cube, expect_holds, model_of, pairs_of, sales_builder,
}

test "an array holds the sum of what was added at each coordinate" (cells: List<Cell>) {
  expect_holds(array_of(cube, pairs_of(cells)), model_of(pairs_of(cells)))
}

test "duplicates are combined in input order" {
  builder = builder_of(cube, [([1, 2, 3], 1), ([0, 0, 0], 9), ([1, 2, 3], 2), ([1, 2, 3], 3)])
  expect builder.build_by((earlier, later) => earlier * 10 + later).get([1, 2, 3]) == 123
  expect builder.build_by((earlier, _) => earlier).get([1, 2, 3]) == 1
  expect builder.build_by((_, later) => later).get([1, 2, 3]) == 3
}

test "floats are added in input order too" {
  line = [axis("i", 1)]
  expect array_of(line, [([0], 1e16), ([0], 1.0), ([0], -1e16)]).get([0]) == 0.0
  expect array_of(line, [([0], 1e16), ([0], -1e16), ([0], 1.0)]).get([0]) == 1.0
}

test "a builder can be added to and built again, and the first array doesn't change" {
  var builder = sales_builder()
  first = builder.build()
  builder.add([1, 1], 7)
  builder.add([2, 0], 1)
  second = builder.build()
  expect second.entry_count() == 7 and second.get([1, 1]) == 12 and second.total() == 23
  expect first.entry_count() == 6 and first.get([1, 1]) == 5 and first.total() == 15
}

data Duplicate {}

test "a merge can refuse duplicates" {
  builder = builder_of(cube, [([0, 0, 0], 1), ([0, 0, 0], 1)])
  expect builder.build_by((_, _) => fail Duplicate {}) fails Duplicate {}
}

test "a zero is an entry" {
  array = array_of(cube, [([0, 0, 1], 0), ([0, 0, 2], 5), ([0, 0, 2], -5)])
  expect array.entries() == [Entry { at: [0, 0, 1], value: 0 }, Entry { at: [0, 0, 2], value: 0 }]
  expect array.get([0, 0, 0]) is none
}

test "a sum that doesn't fit is refused" {
  line = [axis("i", 1)]
  expect array_of(line, [([0], Int.max_value()), ([0], 1)]) fails :overflow
  expect array_of(line, [([0], F64.max_value()), ([0], F64.max_value())]) fails :overflow
  expect array_of(line, [([0], F64.infinity()), ([0], 1.0)]).get([0]) == F64.infinity()
}

test "bad axes are refused" {
  expect Builder<Int>.new([axis("a", 1), axis("a", 2)]) fails :repeated_axis("a")
  expect Builder<Int>.new([axis("a", -1)]) fails :negative_size("a")
}

test "a bad coordinate is refused, and leaves nothing behind" {
  var builder = Builder<Int>.new(cube)
  expect builder.add([0, 0], 1) fails :wrong_index_count(2)
  expect builder.add([0, 0, 5], 1) fails :out_of_range("z", 5)
  expect builder.add([0, -1, 0], 1) fails :out_of_range("y", -1)
  array = builder.build()
  expect_holds(array, Model())
  expect array.get([0, 0, 0, 0]) fails :wrong_index_count(4)
  expect array.get([2, 0, 0]) fails :out_of_range("x", 2)
}

test "an array may have no axes, or an axis with no indexes" {
  expect array_of<Int>([], [([], 2), ([], 3)]).get([]) == 5
  expect array_of<Int>([], []).get([]) is none
  huge = Int.max_value()
  expect array_of<Int>([axis("a", huge), axis("b", huge), axis("c", 0)], []).entries() == []
}

test "forty axes, each as long as an Int allows" {
  last = Int.max_value() - 1
  axes = List.filled_by(40, number => axis("a{number}", last + 1))
  corners = List.filled_by(40, row => List.filled_by(40, i => if i == row { last } else { 0 }))
  array = array_of(axes, corners.map(at => (at, 1)))
  expect array.entries().map(entry => entry.at) == corners.reversed()
  expect corners.all(at => array.get(at) == 1) and array.get(List.filled(40, last)) is none
}

data Visits { adults: u8, children: u8 }

Visits is Value {
  stored_bytes = 2
  zero = Visits { adults: 0, children: 0 }

  fn plus(self, other: Visits) -> Visits? {
    Visits {
      adults: try @adults.checked_add(other.adults),
      children: try @children.checked_add(other.children),
    }
  }
}

test "an array can hold the caller's own type" {
  family = Visits { adults: 2, children: 3 }
  array = array_of(cube, [([1, 1, 1], family), ([1, 1, 1], family)])
  expect array.get([1, 1, 1]) == Visits { adults: 4, children: 6 }
}
