import ../levels { SparseArray }
import ./helpers {
  Cell, LayoutNumber, array_of, axis, cube, cube_in, every_coordinate, pairs_of, sales,
}

test "each candidate has its layout's size, and the first is the smallest and the pick" (
  cells: List<Cell>,
  layout: LayoutNumber,
) {
  array = array_of(cube, pairs_of(cells))
  candidates = array.candidates()
  expect candidates.size == 6 and candidates.is_sorted_by(it => it.bytes)
  expect candidates[0].layout == array.layout()
  expect candidates.all(it => array.convert(it.layout).bytes() == it.bytes)
  expect cube_in(layout, cells).candidates() == candidates
}

// All 24 hours, for 3 of 1,000 sensors.
fn readings() -> SparseArray<Int> {
  entries = List.filled_by(72, row => ([row % 24, row / 24 * 100].list(), 1))
  array_of([axis("hour", 24), axis("sensor", 1000)], entries)
}

test "an explanation gives the size of each alternative" {
  expect readings().explain() == """
    The pick takes 632 bytes. No other level types are smaller in its order:
    axis     size  prefixes in use  type        bytes with the other type
    sensor  1,000                3  compressed                    195,000
    hour       24               72  dense                           1,240

    Bytes with every level dense: 195,000
    Bytes with every level compressed: 1,240

    Every axis order was compared, each with its best level types:
    place  bytes  levels
        1    632  compressed sensor, dense hour
        2  1,368  dense hour, compressed sensor

    """
}

test "an explanation says when the array isn't in the picked layout" {
  expect readings().reorder(["hour", "sensor"]).explain()
    == "This array was converted to dense hour, compressed sensor, and takes 1,368 bytes.\n"
      + readings().explain()
}

fn first_line(array: SparseArray<Int>) -> Text { array.explain().lines()[0] }

test "an explanation says how an array is stored, and not how it came to be" {
  full = array_of(sales().axes, every_coordinate(sales().axes).map(at => (at, 1)))
  expect first_line(full.lengthen("day", 30))
    == "This array is stored as dense product, compressed day, and takes 232 bytes."
  expect first_line(sales().reorder(["day", "product"]))
    == "This array is stored as dense day, dense product, and takes 104 bytes."
  expect first_line(sales()).starts_with("The pick takes 104 bytes.")
}

test "a long list of candidates is cut to the best five and the worst" {
  axes = List.filled_by(4, number => axis("a{number}", 9))
  lines = array_of(axes, [([1, 2, 3, 4], 1)]).explain().lines()
  expect lines.last_items(6).map(line => line.words().first() else "")
    == ["1", "2", "3", "4", "5", "24"]
}

test "an explanation admits to a partial search, and to sizes past an Int" {
  axes = List.filled_by(7, number => axis("a{number}", 1 << 20))
  text = array_of(axes, [(List.filled(7, 0), 1)]).explain()
  expect text.contains("only some orders were compared")
  expect text.contains("every level dense: 2^63 or more")
}

expect array_of<Int>([], [([], 1)]).explain().starts_with("The pick takes 16 bytes.")
