// Generic code is only proved for the types and closures that it's called with. So this file, which
// is never run, uses the calls and the laws with each kind of value and closure that a user may
// have.

part of proved

// The package is proved for Int, F64 and the three types that follow.
pub fn use_each_type(
  axes: [Axis],
  count: Entry<Int>,
  amount: Entry<F64>,
  flag: Entry<Flag>,
  unchecked: Entry<Count>,
  looping: Entry<Divisor>,
  names: [Text],
  layout: [LevelType],
) {
  use_every_call(axes, count, names, layout)
  use_every_call(axes, amount, names, layout)
  use_every_call(axes, flag, names, layout)
  use_every_call(axes, unchecked, names, layout)
  use_every_call(axes, looping, names, layout)
}

fn use_every_call<T: Value>(axes: [Axis], entry: Entry<T>, names: [Text], layout: [LevelType]) {
  var builder = Builder<T>.new(axes)
  builder.add(entry.at, entry.value)
  array = builder.build()
  _ = array.reorder(names).entries()
  _ = array.lengthen(names[0], entry.at[0])
  _ = array.slice(names[0], entry.at[0], entry.at[1])
  _ = array.slice_at(names[0], entry.at[0])
  _ = array.sum_over(names).total()
  _ = array.plus(array)
  _ = array.apply(array, (value, found) => values.add_present(value, found))
  groups = Builder<Int>.new(axes).build()
  _ = array.group(names[0], groups, axes[0])
  _ = array.group_by(names[0], groups, axes[0], values.add)
  _ = array.candidates()
  _ = layout_is_unseen(array, layout, entry.at)
  _ = nothing_beats_reorder(array, layout)
  _ = nothing_beats_build(builder, layout)
  _ = lengthening_stays_smallest(builder, names[0], entry.at[0])
  _ = lengthening_heeds_the_limit(array, layout, entry.at[0], axes)
}

// A value whose price isn't 8 bytes, as both Int's and F64's are.
pub data Flag { is_set: Bool }

Flag is Value {
  stored_bytes = 1
  zero = Flag { is_set: false }
  fn plus(self, other: Flag) -> Flag? { Flag { is_set: @is_set or other.is_set } }
}

// A user's sums may panic, as `+` does if it overflows, and the claims have to allow for that.
pub data Count { number: Int }

Count is Value {
  stored_bytes = 8
  zero = Count { number: 0 }
  fn plus(self, other: Count) -> Count? { Count { number: @number + other.number } }
}

// A user's sums needn't be known to end, either.
pub data Divisor { number: Int }

Divisor is Value {
  stored_bytes = 8
  zero = Divisor { number: 0 }
  fn plus(self, other: Divisor) -> Divisor? {
    var a = @number, b = other.number
    while b != 0 { (a, b) = (b, a % b) }
    Divisor { number: a }
  }
}

// A stored function could be any function that has no effects and can't fail. So the closures that
// call a Merge, a Decide or a Rule stand for all of those.
pub data Merge { of: fn(Int, Int) -> Int }

pub fn build_by_any_merge(builder: Builder<Int>, merge: Merge) -> SparseArray<Int> {
  builder.build_by((earlier, later) => merge.of(earlier, later))
}

pub fn group_by_any_merge(
  counts: SparseArray<Int>,
  name: Str,
  table: SparseArray<Int>,
  into: Axis,
  merge: Merge,
) -> SparseArray<Int> {
  counts.group_by(name, table, into, (earlier, later) => merge.of(earlier, later))
}

pub data Decide { of: fn(Int?, F64?) -> Int? }

pub fn combine_by_any_rule(
  counts: SparseArray<Int>,
  amounts: SparseArray<F64>,
  decide: Decide,
) -> SparseArray<Int> {
  counts.combine(amounts, (count, amount) => decide.of(count, amount))
}

pub data Rule { of: fn(Int, F64?) -> F64? }

pub fn apply_any_rule(
  counts: SparseArray<Int>,
  prices: SparseArray<F64>,
  rule: Rule,
) -> SparseArray<F64> {
  counts.apply(prices, (count, price) => rule.of(count, price))
}

// A user's closures may panic too.
pub fn use_closures_that_may_panic(builder: Builder<Int>) -> SparseArray<Int> {
  built = builder.build_by((earlier, later) => earlier + later)
  _ = built.group_by("day", built, built.axes[0], (earlier, later) => earlier + later)
  _ = built.apply(built, (value, found) => some(value * (try found)))
  built.combine(built, (ours, theirs) => some((try ours) * (try theirs)))
}

// A claim can't call a closure that has effects, but the types' claims still have to hold.
pub fn use_closures_with_effects(builder: Builder<Int>, edit seen: List<Int>) -> SparseArray<Int> {
  built = builder.build_by((earlier, later) => {
    seen.push(earlier)
    later
  })

  _ = built.group_by("day", built, built.axes[0], (earlier, later) => {
    seen.push(earlier)
    later
  })

  _ = built.apply(built, (value, found) => {
    seen.push(value)
    found
  })

  built.combine(built, (ours, theirs) => {
    seen.push(ours else 0)
    theirs
  })
}
