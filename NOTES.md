# Notes

## Rules that must always hold
1. Every layout gives the same value at every coordinate.
2. Converting between layouts neither drops nor invents an entry.
3. Duplicate coordinates are combined in the order that I supplied them.
4. For a given axis order, no other level types take less space than the chosen ones, under the size model that README.md states.
5. The sizes in an explanation are those of the layouts that it names, and the pick is the smallest of them.
6. Slicing, combining, summing, applying a table and grouping give what they would on the full table, without ever building it.
7. A coordinate that's outside the array, or a sum that doesn't fit, is refused and never gives me a wrong number.
8. A correct program or library that imports the package can be proved and released with no extra step, whichever calls and value types it uses. There are three exceptions:
   - A program that says `must not panic` can't be released, since the package keeps run-time checks. `must only panic explicitly` works.
   - A claim that names its merge function in `is_built_from` may need that function to be a parameter.
   - A library for another language has to keep a `SparseArray` or a `Builder` inside a type of its own.
9. Grouping puts every entry in exactly one group, its own, or is refused. None is lost or counted twice.
10. Applying a table pairs each entry with the table's value at its own indexes, and never makes an entry where the array had none.
11. Lengthening an axis never drops, moves, changes or invents an entry. It keeps the level types that I set just while they fit the limit that I gave.
12. The time for a slice of the outermost level doesn't grow with the unused indexes outside it.

## Other rules
- An array may have no axes, and then holds one value or none. An axis may have no indexes.
- Axis names are compared exactly, and may be any text.
- Values that cancel out still leave an entry, whose value is zero. An empty slot of a dense level isn't an entry.
- A sum is refused as soon as a running total doesn't fit, even if later values would bring it back. An infinity or a NaN that I supplied is passed on.
- The total of an array with no entries is its type's `zero`, but `sum_over` makes no entry where there was nothing to add. `zero` is never added to a value.
- If layouts that were compared tie, the axis order that comes first wins, counting from the declared one as a dictionary would. Within an order, the outermost level that could be either type is dense.
- If an array's layout isn't the pick, however that came about, `explain()` begins with a line such as "This array is stored as dense day, dense product, and takes 104 bytes."
- An axis prints as `day in 0..365`, a level as `dense day`, an entry as `2.5 at [9, 1]`, and a candidate as `[dense day] in 2,968 bytes`. An entry can only be printed if its value can.
- A table is checked against the array before my rule is called, and my rule isn't called again once it has failed.
- When I group with my own merge rule, it's called as each entry lands, in order of the old coordinates. It isn't called for the first value in a cell.
- If a grouping has several faults, I'm told of the first of these: an unknown axis to group, the table's axes in their declared order, a table without the grouped axis, the new axis, an entry's group, and a sum or a merge.
