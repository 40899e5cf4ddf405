# A program that makes every call, with each kind of value and of closure, and what it should print.
# Two scripts share it, since one that released it with its claim and without would take too long.
. test/helpers/value_types.sh

every_call_program() {
  cat <<END
import acme/levels { Axis, Builder, LevelType, SparseArray, Value }

$count_type

$reading_type

data TooManyCalls {}

// A closure that calls this edits a variable, uses a port and may fail.
fn note_call(edit calls: Int) {
  calls += 1
  Log.line("call {calls}")
  if calls > 9 { fail TooManyCalls {} }
}

fn make_every_call<T: Value>(value: T) -> SparseArray<T> {
  claim if succeeds { result.has_best_layout() }

  var builder = Builder<T>.new([Axis { name: "store", size: 3 }, Axis { name: "day", size: 7 }])
  for day in [2, 2, 5] { builder.add([1, day], value) }
  array = builder.build()
  dense: List<LevelType> = [:dense("day"), :dense("store")]
  var days = Builder<Int>.new([Axis { name: "day", size: 7 }])
  for day in 0..7 { days.add([day], 0) }
  weeks = days.build()
  week = Axis { name: "week", size: 1 }
  var calls = 0
  made = [
    builder.build_by((_, later) => later),
    builder.build_by((earlier, _) => {
      note_call(edit calls)
      earlier
    }),
    array.combine(array, (ours, _) => ours),
    array.combine(array, (_, theirs) => {
      note_call(edit calls)
      theirs
    }),
    array.reorder(["day", "store"]),
    array.convert(dense),
    array.lengthen("day", 8),
    array.slice("day", 1, 4),
    array.slice_at("day", 2),
    array.sum_over(["day"]),
    array.apply(array, (ours, theirs) => ours.plus(try theirs)),
    array.apply(weeks, (ours, _) => {
      note_call(edit calls)
      some(ours)
    }),
    array.group("day", weeks, week),
    array.group_by("day", weeks, week, (_, later) => later),
    array.group_by("day", weeks, week, (earlier, _) => {
      note_call(edit calls)
      earlier
    }),
  ]

  _ = array.total()
  _ = (array.layout(), array.bytes(), array.bytes_in(dense), array.candidates(), array.explain())
  Console.print("{made.map(each => each.entry_count())} {calls} {array.get([1, 2]) is not none}")
  array.plus(array)
}

fn main() {
  Console.print("{make_every_call(3).entries()}")
  Console.print("{make_every_call(2.5).entries()}")
  Console.print("{make_every_call(Count { number: 5 }).entries().map(entry => entry.value.number)}")
  Console.print("{make_every_call(sample_reading).entries().map(entry => entry.value.sums[2])}")
}
END
}

answers=$(
  for doubled in "12 at [1, 2], 6 at [1, 5]" "10 at [1, 2], 5 at [1, 5]" "20, 10" "12, 6"; do
    echo "[2, 2, 2, 2, 2, 2, 2, 1, 1, 1, 2, 2, 1, 1, 1] 6 true"
    echo "[$doubled]"
  done
)
