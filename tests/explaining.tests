import ../levels { SparseArray }
import ./helpers {
  AxisNumber, Cell, LayoutNumber, array_of, axis, cube, cube_in, cube_layouts, cube_orders,
  every_coordinate, pairs_of, sales,
}

test "each candidate has its layout's size, and the first is the smallest and the pick" (
  cells: List<Cell>,
  layout: LayoutNumber,
) {
  array = array_of(cube, pairs_of(cells))
  candidates = array.candidates()
  expect candidates.size == 6 and candidates.is_sorted_by(it => it.bytes)
  expect candidates[0].layout == array.layout()
  expect candidates.all(it => array.convert(it.layout).bytes() == it.bytes)
  expect cube_in(layout, cells).candidates() == candidates
}

// All 24 hours, for 3 of 1,000 sensors.
fn readings() -> SparseArray<Int> {
  entries = List.filled_by(72, row => ([row % 24, row / 24 * 100].list(), 1))
  array_of([axis("hour", 24), axis("sensor", 1000)], entries)
}

test "an explanation gives the size of each alternative" {
  expect readings().explain() == """
    The pick takes 632 bytes. No other level types are smaller in its order:
    axis     size  prefixes in use  type        bytes with the other type
    sensor  1,000                3  compressed                    195,000
    hour       24               72  dense                           1,240

    Bytes with every level dense: 195,000
    Bytes with every level compressed: 1,240

    Every axis order was compared, each with its best level types:
    place  bytes  levels
        1    632  compressed sensor, dense hour
        2  1,368  dense hour, compressed sensor

    """
}

test "an explanation says when the array isn't in the picked layout" {
  expect readings().reorder(["hour", "sensor"]).explain()
    == "This array is stored as dense hour, compressed sensor, and takes 1,368 bytes.\n"
      + readings().explain()
}

fn first_line(array: SparseArray<Int>) -> Text { array.explain().lines()[0] }

test "an explanation says how an array is stored, and not how it came to be" {
  full = array_of(sales().axes, every_coordinate(sales().axes).map(at => (at, 1)))
  expect first_line(full.lengthen("day", 30))
    == "This array is stored as dense product, compressed day, and takes 232 bytes."
  expect first_line(sales().reorder(["day", "product"]))
    == "This array is stored as dense day, dense product, and takes 104 bytes."
  expect first_line(sales()).starts_with("The pick takes 104 bytes.")
}

type OrderNumber = Int where 0 <= it < 6
type Extra = Int where 0 <= it <= 30

// These are the calls that can leave an array in a layout other than the pick.
type Step = convert(LayoutNumber) | reorder(OrderNumber) | lengthen(AxisNumber, Extra)
type Steps = List<Step> where it.size <= 4

test "whatever made an array, it's explained as if just built, after a line for any other layout" (
  cells: List<Cell>,
  steps: Steps,
) {
  var array = array_of(cube, pairs_of(cells))
  for step in steps {
    array = match step {
      :convert(layout) => array.convert(cube_layouts[layout])
      :reorder(order) => array.reorder(cube_orders[order])
      :lengthen(number, extra) => array.lengthen(cube[number].name, array.axes[number].size + extra)
    }

    built = array_of(array.axes, pairs_of(cells))
    levels = array.layout().map(level => "{level}").join(", ")
    line = "This array is stored as {levels}, and takes {array.bytes().with_commas()} bytes.\n"
    expect built.explain().starts_with("The pick takes {built.bytes().with_commas()} bytes.")
    expect array.explain()
      == if array.layout() == built.layout() { built.explain() } else { line + built.explain() }
  }
}

test "a long list of candidates is cut to the best five and the worst" {
  axes = List.filled_by(4, number => axis("a{number}", 9))
  lines = array_of(axes, [([1, 2, 3, 4], 1)]).explain().lines()
  expect lines.last_items(6).map(line => line.words().first() else "")
    == ["1", "2", "3", "4", "5", "24"]
}

test "an explanation admits to a partial search, and to sizes past an Int" {
  axes = List.filled_by(7, number => axis("a{number}", 1 << 20))
  text = array_of(axes, [(List.filled(7, 0), 1)]).explain()
  expect text.contains("only some orders were compared")
  expect text.contains("every level dense: 2^63 or more")
}

expect array_of<Int>([], [([], 1)]).explain().starts_with("The pick takes 16 bytes.")
