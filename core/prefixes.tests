type Index = Int where 0 <= it < 3
type AxisNumber = Int where 0 <= it < 4

test "the counts are those of a Set, whatever was asked before" (
  coordinates: List<[Index; 4]>,
  questions: List<[AxisNumber; 4]>,
) {
  columns = List.filled_by(4, axis => coordinates.map(at => Int(at[axis])))
  var counter = Counter.new(columns, coordinates.size)
  for question in questions {
    order = Set.of(question.map(axis => Int(axis))).keys()
    expected = List.filled_by(order.size, depth => {
      Set.of(coordinates.map(at => order[..depth + 1].map(axis => at[axis]))).size
    })

    expect counter.counts(order) == expected
  }
}
