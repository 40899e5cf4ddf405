# levels
This package stores sparse arrays of any dimension. It's for tables such as counts by customer, product, store and day, where few of the cells are in use. You supply coordinates and values, and can then read, slice, combine and sum them without ever building the full table.

An array is stored one axis at a time, in nested *levels*. A *dense* level has a slot for every index, and a *compressed* one has a list of those in use. The order of the levels and their types make up the array's *layout*. The package picks a small layout from your data, and can tell you why. The layout changes an array's size and speed, and never what it holds.

## Getting started
Add the package to a program with `stet add DIR acme/levels`, where DIR is this folder. Then name your axes, add values to a `Builder`, and build an array from it. This program counts readings by hour and sensor. It then adds up each sensor's morning hours, and doubles those sums:

```stet
import acme/levels { Axis, Builder }

fn main() {
  var builder = Builder<Int>.new([
    Axis { name: "hour", size: 24 },
    Axis { name: "sensor", size: 1_000 },
  ])

  for sensor in [0, 100, 200] {
    for hour in 0..24 { builder.add([hour, sensor], 1) }
  }

  builder.add([9, 100], 4)  // A duplicate is added to what's there.
  counts = builder.build()
  Console.print("{counts.get([9, 100]) else 0}")  // 5

  mornings = counts.slice("hour", 6, 12).sum_over(["hour"])
  Console.print("{mornings.plus(mornings).get([100]) else 0}")  // 20
  Console.print(counts.explain())
}
```
It prints 5 and 20, and then explains the layout:
```text
The pick takes 632 bytes. No other level types are smaller in its order:
axis     size  prefixes in use  type        bytes with the other type
sensor  1,000                3  compressed                    195,000
hour       24               72  dense                           1,240

Bytes with every level dense: 195,000
Bytes with every level compressed: 1,240

Every axis order was compared, each with its best level types:
place  bytes  levels
    1    632  compressed sensor, dense hour
    2  1,368  dense hour, compressed sensor
```
A *prefix* there is a combination of indexes on one level's axis and those above it. demo/main.stet does more, with a year of sales in four dimensions.

## Working with an array
A *coordinate* has an index in `0..size` for each axis, in the order that you declared the axes, whatever the layout is. An *entry* is a cell that has a value, even if that value is zero. Values can be Int or F64, or a type of yours that `is Value`, as Visits does in tests/building.tests.

An array never changes, and each operation returns a new one. A refused call fails with a `Problem`, such as `:out_of_range("hour", 24)` or `:overflow`. Axes, layouts, entries, candidates and problems can all be interpolated in a string.

| Call | What it does |
|-|-|
| `Builder<T>.new(axes)`, `builder.add(at, value)` | These start a builder, and add a value at a coordinate. Values may come in any order. |
| `builder.build()` | It makes an array, and adds up duplicates in the order that they came. |
| `builder.build_by(merge)` | It does the same with your own rule for duplicates, such as `(_, later) => later`. |
| `get(at)` | It returns the value, or none if there's no entry. |
| `entries()`, `entry_count()`, `axes` | These give the entries in order of their coordinates, their number, and the axes. |
| `slice(axis, from, to)` | It takes a *slice*, which keeps the indexes `from..to` of an axis and renumbers them from 0. |
| `slice_at(axis, index)` | It keeps one index, and drops the axis. |
| `sum_over(axes)`, `total()` | These sum over some axes, or over everything. Values are added in order of their coordinates, so even floats come out the same in every layout. |
| `plus(other)` | It adds two arrays that have the same axes, matched by name. |
| `combine(other, decide)` | It calls `decide` with two optional values wherever either array has an entry, and stores its answer unless that's none. For example, `(a, b) => some((try a) * (try b))` multiplies. |
| `apply(table, rule)`, `group(axis, table, into)`, `group_by(…, merge)` | These use a smaller array as a [lookup table](#lookup-tables), such as a price list or the month of each day. |
| `lengthen(axis, size)` | It [adds empty indexes](#lengthening-an-axis) at the end of an axis. |

## Layouts
Building picks a layout, and so does each slice, sum, combination and use of a table, from the entries of its own result. With up to six axes, every order is compared. With more, three are: the declared order, and the axes sorted by how many indexes they use, both ways. The best of those can be several times the size of an order that you choose yourself.

| Call | What it does |
|-|-|
| `layout()`, `bytes()` | These give the levels, outermost first, and their size. |
| `candidates()`, `explain()` | These give the layouts that were compared, smallest first, as data or as text. |
| `reorder(axes)` | It stores the array in your axis order, with the best level types for it. |
| `convert(layout, max_bytes)` | It stores the array just as you say, as in `[:dense("hour"), :compressed("sensor")]`, or is refused if that's over the optional `max_bytes`. |
| `bytes_in(layout)` | It says what a layout would take, without building it. |

Dense levels can make a small array enormous, and running out of memory stops your program. So give `convert` a `max_bytes` if the layout might not fit. The default is 2^48 bytes, which won't protect you.

### The size model
Every size is counted in the same way. The root has one slot, and each level turns the slots above it into its own.

| Part | Slots | Bytes |
|-|-|-|
| A dense level | The slots above it, times the axis's size (or times 1, if that's 0) | None |
| A compressed level | One for each prefix in use | 8 × (slots above + 1) for offsets, and 8 × its slots for indexes |
| The values | Those of the last level | A value for each slot (8 bytes for Int or F64), and a bit that says whether it's filled, rounded up to 8-byte words |

The model leaves out the axes' names, and the lists' headers and spare capacity.

### Time and memory
No operation visits a cell that has no slot. For four axes, bench/main.stet built an array of a million entries in 0.4 s, and one of ten million in 7 s. Working memory is several times the array's size: its whole run on ten million peaked at 2.9 GB. Applying a table to a million entries, or grouping them, takes about as long as building them, and lengthening an axis about half as long.

A slice of the outermost level takes time for what it covers, however many unused indexes lie before or after it. Slices of inner levels take longer, since they look under every slot of the level above. On a million entries, that can be milliseconds against microseconds. So the axis that you slice most belongs outermost. The package picks its order for size alone, so use `reorder` to put it there.

## Lookup tables
A *table* is an ordinary array whose axes are among another's, matched by name, in any order. It may have all of them, or none. Each entry *looks up* the table's value at its own indexes on those axes, so the table is never repeated along the axes that it lacks. This report uses three tables to get revenue by category and month:

```stet
import acme/levels { Axis, Builder, SparseArray }

data NoPrice {}

fn table_on(axis: Axis, values: [Int]) -> SparseArray<Int> {
  var builder = Builder<Int>.new([axis])
  for index, value in values { builder.add([index], value) }
  builder.build()
}

fn main() {
  product = Axis { name: "product", size: 3 }
  day = Axis { name: "day", size: 59 }
  var sales = Builder<Int>.new([
    Axis { name: "customer", size: 1_000 },
    product,
    Axis { name: "store", size: 2 },
    day,
  ])

  sales.add([7, 0, 0, 4], 2)  // Customer 7 bought two of product 0, in store 0, on day 4.
  sales.add([512, 1, 1, 30], 1)
  sales.add([7, 1, 0, 31], 3)
  sales.add([90, 2, 1, 45], 1)

  cents = table_on(product, [250, 400, 1_999])
  categories = table_on(product, [0, 0, 1])
  months = table_on(day, List.filled(31, 0) + List.filled(28, 1))

  // Answering none would drop a sale that has no price, so this rule fails instead.
  revenue = sales.build()
    .apply(cents, (count, price) => some(count * (price else fail NoPrice {})))
    .group("product", categories, Axis { name: "category", size: 2 })
    .group("day", months, Axis { name: "month", size: 2 })
    .sum_over(["customer", "store"])

  for entry in revenue.entries() {
    Console.print("category {entry.at[0]}, month {entry.at[1]}: {entry.value} cents")
  }
}
```
It prints this:
```text
category 0, month 0: 900 cents
category 0, month 1: 1200 cents
category 1, month 1: 1999 cents
```
- **`apply(table, rule)`** calls your rule once for each entry, in order of coordinates, with its value and what it looks up, which is none if the table has no entry there. The rule answers with the cell's new value, or none for no entry, and its failure is passed on. The array, the table and the result may hold different types.
- **`group(axis, table, into)`** replaces an axis with `into`, which may keep its name. Each entry's index there is the Int that it looks up. The table has to have the grouped axis, and may have others, as when a product changes category during the year. Values that land in one cell are added in order of their old coordinates, and a cell where nothing lands has no entry.
- **`group_by(axis, table, into, merge)`** does the same with your own rule, such as `(a, b) => max(a, b)` for each month's peak. Its failure is passed on.

Grouping never drops an entry. It's refused instead, before anything is added or merged, and cells of the table that no entry looks up don't matter. Axes are checked even if there are no entries.

| Problem | Why |
|-|-|
| `:unknown_axis(name)` | The array lacks one of the table's axes, or the one to group. |
| `:different_size(name)` | The table has that axis in another size. |
| `:missing_axis(name)` | The table lacks the axis to group. |
| `:repeated_axis(name)`, `:negative_size(name)` | The new axis has another axis's name, or a negative size. |
| `:no_group(at)`, `:group_out_of_range(at, group)` | The entry at `at` finds no group, or one outside the new axis. It's the first that does either, in order of coordinates. |
| `:overflow` | A running total in `group` doesn't fit. |

## Lengthening an axis
`lengthen(axis, size)` gives an axis more indexes, which come at the end and have no entries. No other call does that for you, so sizes still have to match. To append a day's sales, build them as `today`, on the same axes but with one more day, and write `sales.lengthen("day", days + 1).plus(today)`. Like any sum, that gets a layout of its own, so `reorder` it if you need your order.

The size may be anything from the present one, which gives the same array back, to the largest Int. A smaller one, even if it's negative, is refused with `:smaller_size(name)`, and an unknown axis with `:unknown_axis(name)`.

The result keeps the array's axis order. It keeps the level types too, except that a dense level grows with its axis:
- Types that the package chose are kept unless others in that order have become smaller, so a tie changes nothing. If they change, it's to those that `reorder` would choose.
- Types that you set with `convert` are kept just while they take no more than the `max_bytes` that you gave it, through any number of lengthenings, even if they were once the smallest too. Past that, the package chooses the types as above, and they stay its own even if it keeps yours. That's never refused, even if its choice is over your limit too.
- Converting again replaces the limit. With none, or one over 2^48 bytes, it's 2^48. `reorder`, a slice, a sum and every other call that picks a layout drop the limit. Running out of memory stops your program, so set `max_bytes` if a dense level might outgrow it.

## Releasing your program
`stet prove` and `stet release` need no extra step, whichever calls, value types and closures you use. If your program has no claims, it proves none of the package's. The package isn't proved never to panic, so code under `must not panic` can't build or read an array.

If you put a claim on a function that uses an array, Stet proves the package's claims again for your types and closures, which takes about 10 seconds for each type. Your type's `plus` and your closures may have loops, and may panic, as `a + b` may. Your claims can use `holds`, `added_at` and the other spec functions in specs/. If one uses `is_built_from`, make the merge function a parameter of the function that has the claim, since Stet may not see that two mentions of it are the same.

## Releasing a library for another language
A library that imports the package is released by `stet release --lib` for Python, Go, Rust, C or JavaScript, with no extra step. Its exports can fail with a `Problem`, and can take and return one, an `Axis`, a `LevelType`, a `Candidate` or an `Entry`.

No language can take or be given a `SparseArray` or a `Builder` itself, since Stet doesn't export another package's type that has private fields. Keep it in a private field of a type of your own, which callers get as a handle:

```stet
import acme/levels { Axis, Builder, Entry, Problem, SparseArray }

pub type Sales { counts: SparseArray<Int> }

export fn Sales.new(axes: [Axis], entries: [Entry<Int>]) -> Sales fails Problem {
  var builder = Builder<Int>.new(axes)
  for entry in entries { builder.add(entry.at, entry.value) }
  Sales { counts: builder.build() }
}

export fn Sales.total(self) -> Int fails Problem { @counts.total() }
```

## What's proved
The proofs say what a call does if it returns or is refused, and not that it never panics or runs out of memory. They're for values of Int, F64 and three small types in proofs/samples.stet, and not for a type of yours.

Where a call takes a function of yours, they're for a few sample functions. In three cases they also cover every function that has no effects and can't fail: merging Ints, combining Ints with floats to get Ints, and applying a table of floats to Ints to get floats.
- **Every layout gives the same value at every coordinate,** and none where there's no entry. `get` and `add` refuse just the coordinates that are outside the array, and no operation leaves an entry outside it.
- **`convert` and `reorder` neither drop nor invent an entry,** and give the layout or order that you asked for. They and `bytes_in` are refused just when you don't name each axis once, or for `convert`, when the layout is over `max_bytes`. `entries()` lists every entry once, in order of coordinates, and no others.
- **Duplicates are combined in input order.** A built array has an entry just where values were added, and it's those values merged from first to last. Building fails just when a sum or a merge does.
- **The chosen level types take the least space for their axis order,** under the size model. That goes for building, `reorder`, slices, sums, combinations, `apply` and groupings. With up to six axes, all of those but `reorder` choose the smallest order too.
- **The sizes are the model's.** That goes for `bytes()`, `bytes_in` and each of the `candidates()`, which come smallest first.
- **Lengthening never drops, moves, changes or invents an entry,** and the axes stay the same apart from the new size. It's refused just when the axis is unknown or the size is below the present one, and the present size gives the same array.
- **Lengthening keeps the axis order.** If it changes the level types, the new ones are the smallest for that order, and take less space than the old ones would at the new size. An array from `build()` still has the smallest types for its order once it's lengthened. That this also goes for types that `reorder`, a slice or a sum chose is only tested.
- **Lengthening keeps the types that you set just while they fit your limit,** or 2^48 bytes if that's less. Past it, the types are the smallest for their order, then and after each later lengthening. So a converted array is only ever over your limit when nothing in its order is smaller.
- **A slice has just the entries in its range,** and is refused just when the axis or the range isn't in the array.
- **`sum_over` and `total` add just the right entries, in order of their coordinates.** They're refused just when a running total doesn't fit, or an axis is unknown or named twice.
- **When `plus` succeeds, each cell has the sum of the two arrays' values there,** or the only one, with the axes matched by name. When `combine` does, each has what `decide` answered. They're refused just when the arrays' axes or sizes differ, a sum doesn't fit, or `decide` fails.
- **`apply` pairs each entry with the table's value at its own indexes,** matched by name, and the cell has what your rule answered. It's refused just when the table's axes don't fit or the rule fails. **It never makes an entry where the array had none.**
- **Grouping puts every entry in its own group and no other, or is refused.** A cell has an entry just where values landed, and it's those values added or merged in order of their old coordinates. A grouping is refused just when the axes don't fit, an entry finds no group on the new axis, or a sum or a merge fails.
- **`group` keeps the exact sum of an array of Ints.** If the axes fit and an entry has no group on the new axis, `group` gives the first such entry's coordinate and the right reason, and never an overflow instead.
- **A sum never overflows silently.** Ints add up exactly or are refused. Floats round as they do with `+`, and two finite ones are refused just when they'd give an infinity. Adding an infinity or a NaN that you supplied is never refused.

### Checked on every call
Before entries are merged or stored, the code checks that they're sorted, that their indexes fit their levels, and that no two go in one slot. It panics if not, and the proofs rely on those checks.

### Only tested
The tests compare each operation with a plain Map, in all 48 layouts of three axes, and again on 200,000 entries. These things are tested, and have no proof:
- Good input doesn't cause a panic, and a refusal gives the right `Problem`. Only `group`'s two problems about an entry are proved.
- `entry_count()` is right, and so are the text of `explain()` and the sizes in it.
- Ties between layouts are broken as NOTES.md says, and the first candidate is the very layout that building gives.
- With more than six axes, the three orders that are compared are the ones named above.
- An Int or an F64 is priced at 8 bytes.
- `decide`, a rule or a merge function is called just when it should be, and its failure is passed on.
- Nothing is expanded. That's tried on axes of 2^62 indexes or more.
- A slice of the outermost level isn't slowed by the unused indexes outside it. The work is counted for each choice of level types, and a million slices are timed.
- A program that imports the package can be proved and released. That's tried in fresh projects with empty caches, on the two programs above, the demo, and others with claims and without. One of them makes every call with four types of value, and another checks the revenue report on a million sales against a plain loop.
- A library that uses each public type can be released for all five languages. A smaller one is also called from each of them, though JavaScript's caller is a Stet test that's built as JavaScript.
