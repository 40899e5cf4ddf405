# Reviews

## 2027-01-09, after "Lengthen an axis"
**No bug found.**

### What I tried
- About 180,000 random calls in chains, against a separate model in Python. They made and changed arrays by every call but `build_by`, on up to seven axes, with sizes from 0 to the largest Int, duplicates, stored zeros and sums that overflow. Every entry, layout, size, pick and refusal matched.
- Lengthening with -0, NaN and infinity as values, with odd axis names, and to a dense layout of over 2^32 slots.
- A million entries that were random, reversed, tied or far apart, on three and six axes, and smaller arrays on 30 and 2,000 axes. No call took much over a second. Appending 30 days to a million sales took 23 s, and 100,000 slices of the outermost level took 0.5 s.
- Releasing 22 programs, each from a fresh project with an empty cache, and all but one with a claim. Their values included empty, generic, Decimal and 2 KB types, and their closures failed, looped, read the clock or used other arrays. A package that imports this one, and a program that imports both, were released too.

### For the owner to decide
README.md or NOTES.md names each of these, so I don't count them as bugs. *Sales* is the ticket's array: product (size 3) by day (size 4), with six entries, built as dense product, dense day. The worst comes first.

1. **Should `lengthen` be able to stop the program?** Convert Sales to dense product, dense day. Lengthening day to 2^36, 2^40 or 2^43 then ends the program, out of memory, while 2^44 or 2^62 answers in 136 bytes. The ticket allows any size. You accepted this for `convert`, where `max_bytes` guards against it, but `lengthen` has no such limit and forgets the one that `convert` was given. Converted with a `max_bytes` of 1,000 and lengthened to 1,000 days, Sales takes 24,376 bytes. This is open question 2 in NOTES.md.
2. **Should appending a day keep your axis order?** Reorder Sales to day and then product, lengthen day to 5, and `plus` an array with 7 at [1, 4]. `lengthen` keeps the order, but the sum is back to product and then day. So you have to set the order again after each day, which the ticket hoped to avoid. README.md says to `reorder`.
3. **May lengthening change the level types?** The ticket says that the layout is kept, but Sales with just six days becomes dense product, compressed day, in 136 bytes and not 152. That follows SPEC.md's rule that the chosen types take the least space. This is open question 1 in NOTES.md.
4. **Should `explain()` say that an array was converted when it never was?** Build a full array of 1,000 products by 365 days, and lengthen day in steps to 1,000. Its explanation begins "This array was converted to dense product, compressed day, and takes 5,893,640 bytes." The pick is half that size, and nothing says that the cause is the order that `lengthen` kept.

## 2027-01-09, a second look
**One bug found, which is about time.** I found no wrong answer, lost entry or panic.

### Bugs
1. **Slicing each index of the outermost level takes minutes if many unused indexes come before a used one.** An array has the axes customer (size 4,000,000) and hour (size 24). Customer ids start at 2,000,000, and each customer `i` from there on has 1 at `[i, i % 24]`. Convert it to dense customer, dense hour, and call `slice_at("customer", i).total()` for every `i` in `0..4_000_000`.
   - **The right answer** is a few seconds. Each slice covers just 24 slots of the outermost level, and SPEC.md has users slice "without expanding anything". With the same entries at ids `0..2_000_000`, the loop takes 5 s.
   - **A release took 410 s,** though its totals were right. Doubling the array about quadruples the time, as below. `slice("customer", i, i + 1)` is as slow, at 89 s against 2.5 s for 2,000,000 customers.
   - **It doesn't need `convert`.** The last two rows have the layout that `build()` picked, which is also all dense, and an entry at every hour of each customer in use.

   | Customers × hours | Entries | Layout from | Ids start at | Time | Time if they start at 0 |
   |-|-|-|-|-|-|
   | 400,000 × 24 | 200,000 | `convert` | 200,000 | 3.5 s | not run |
   | 2,000,000 × 24 | 1,000,000 | `convert` | 1,000,000 | 94 s | 1.5 s |
   | 4,000,000 × 24 | 2,000,000 | `convert` | 2,000,000 | 410 s | 5 s |
   | 7,000,000 × 2 | 10,000,000 | `build()` | 2,000,000 | 30 s | 5 s |
   | 19,000,000 × 1 | 10,000,000 | `build()` | 9,000,000 | 307 s | 20 s |

### What I tried
- What README.md lists as only tested, against a new model in Python, on 9,000 random arrays of up to nine axes, with values priced at 1, 13 and 4,096 bytes and a sum that depends on order. That covered `build_by`, `entry_count()`, the words and numbers of about 30,000 explanations, ties, the three orders past six axes, which fault a table or a grouping reports first, and each call of a rule, merge or `decide`, up to its failure. All of it matched.
- Other targets. The package's tests pass as JavaScript and as Wasm, and 450 of those random arrays gave the same output in JavaScript.
- Releasing 19 commands, each with an empty cache, and a server, a web page and libraries for other languages. They kept arrays in a constant, in a type with a claim and in state that tasks shared. They had `must only panic explicitly`, claims about effects, loop invariants, distinct and refined value types, and rules that were recursive, stored, nested, had a `require` or failed with a `Problem`. All were released but the libraries in question 1 below. `stet prove deps` passes too.
- Times for slices of each level, for small slices of four to eight axes, and for two million indexes in six patterns that are hard to sort.

### For the owner to decide
The first review's four questions are still open. I don't count these as bugs either.

1. **Should a library that's called from Python, Go or Rust be able to pass on a `Problem`?** Take a package with `export fn total(size: Int) -> Int fails Problem { Builder<Int>.new([Axis { name: "day", size }]).build().total() }`. `stet release --lib python` refuses it: "It fails with a type that isn't pub, or that's in a private module." So do `go` and `rust`, and Python refuses an `Axis` as a parameter too. It's released for C and JavaScript, and for Python if it catches the `Problem` and fails with a type of its own. Another package's failure type needed no such step. Rule 8 in NOTES.md promises a release "with no extra step", but speaks only of programs.
2. **Should README.md say that a slice's time depends on the axis order?** Build a million random sales on 100,000 customers, 50,000 products, 200 stores and 365 days, and the pick has customer innermost. One customer's slice then takes 6 ms, which would be ten minutes for them all. On another array of four axes, with customer outermost, one took 0.003 ms. You already set the order for this reason, but nothing tells a new user to.
