# Notes

## Open questions about the spec
- **Is a stored zero an entry?** The spec says that converting neither drops nor invents an entry, and a dense level has slots that nobody filled. So here a zero is an entry like any other, and an empty slot isn't one, even if duplicates or a sum cancel out.
- **Which size model?** The spec asks for a stated one, and doesn't state it. README.md does.
- **Does the axis order have to be the best one?** The spec only promises the best level types for a given order. Every order is compared for up to six axes, and just three orders for more. That can cost a lot: 24 hourly readings from each of 1,000 sensors, with five more axes that describe the sensor, get 1,262,216 bytes, where `reorder` with the hour last gives 243,448. A wider search would make each operation on such an array slower.
- **Should `convert` have a limit by default?** It has none that memory could meet, so making the demo's sales dense throughout (3.6 TB) stops the program, out of memory, unless I set `max_bytes`. The alternative is a default, which would also refuse some layouts that fit.
- **Should a program that says `must not panic` be able to use the package?** It can't be released, since the package keeps run-time checks, and that's an exception to rule 8. `must only panic explicitly` works. The alternative is to prove about 100 checks, and to limit how many entries an array may have.
- **May a claim that names its merge function in `is_built_from` need rewording?** That's an exception to rule 8, and README.md gives the wording. The alternative is that no program with a claim can add with a plain `a + b`, in a closure or in its type's `plus`.

## Rules that must always hold
1. Every layout gives the same value at every coordinate.
2. Converting between layouts neither drops nor invents an entry.
3. Duplicate coordinates are combined in the order that I supplied them.
4. For a given axis order, no other level types take less space than the chosen ones, under the stated size model.
5. The sizes in an explanation are those of the layouts that it names, and the pick is the smallest of them.
6. Slicing, combining and summing give what they would on the full table, without ever building it.
7. A coordinate that's outside the array, or a sum that doesn't fit, is refused and never gives me a wrong number.
8. A correct program that imports the package can be proved and released with no extra step, whichever calls and value types it uses.

## Other rules
- If layouts that were compared tie, the axis order that comes first wins, counting from the declared one as a dictionary would. Within an order, the outermost level that could be either type is dense.
- An array may have no axes, and then holds one value or none. An axis may have no indexes.
- A sum is refused as soon as a running total doesn't fit, even if later values would bring it back.
- Finite floats that add up to infinity count as overflow. An infinity or a NaN that was supplied is passed on.
- The total of an array with no entries is its type's `zero`, but `sum_over` makes no entry where there was nothing to add. `zero` is never added to a value.
- Axis names are compared exactly, and may be any text.
- An axis prints as `day in 0..365`, a level as `dense day`, an entry as `2.5 at [9, 1]`, and a candidate as `[dense day] in 2,968 bytes`. An entry can only be printed if its value can.
