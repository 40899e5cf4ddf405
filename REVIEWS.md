# Reviews

## 2027-01-09, after "Lengthen an axis"
**No bug found.**

### What I tried
- About 180,000 random calls in chains, against a separate model in Python. They made and changed arrays by every call but `build_by`, on up to seven axes, with sizes from 0 to the largest Int, duplicates, stored zeros and sums that overflow. Every entry, layout, size, pick and refusal matched.
- Lengthening with -0, NaN and infinity as values, with odd axis names, and to a dense layout of over 2^32 slots.
- A million entries that were random, reversed, tied or far apart, on three and six axes, and smaller arrays on 30 and 2,000 axes. No call took much over a second. Appending 30 days to a million sales took 23 s, and 100,000 slices of the outermost level took 0.5 s.
- Releasing 22 programs, each from a fresh project with an empty cache, and all but one with a claim. Their values included empty, generic, Decimal and 2 KB types, and their closures failed, looped, read the clock or used other arrays. A package that imports this one, and a program that imports both, were released too.

### For the owner to decide
README.md or NOTES.md names each of these, so I don't count them as bugs. *Sales* is the ticket's array: product (size 3) by day (size 4), with six entries, built as dense product, dense day. The worst comes first.

1. **Should `lengthen` be able to stop the program?** Convert Sales to dense product, dense day. Lengthening day to 2^36, 2^40 or 2^43 then ends the program, out of memory, while 2^44 or 2^62 answers in 136 bytes. The ticket allows any size. You accepted this for `convert`, where `max_bytes` guards against it, but `lengthen` has no such limit and forgets the one that `convert` was given. Converted with a `max_bytes` of 1,000 and lengthened to 1,000 days, Sales takes 24,376 bytes. This is open question 2 in NOTES.md.
2. **Should appending a day keep your axis order?** Reorder Sales to day and then product, lengthen day to 5, and `plus` an array with 7 at [1, 4]. `lengthen` keeps the order, but the sum is back to product and then day. So you have to set the order again after each day, which the ticket hoped to avoid. README.md says to `reorder`.
3. **May lengthening change the level types?** The ticket says that the layout is kept, but Sales with just six days becomes dense product, compressed day, in 136 bytes and not 152. That follows SPEC.md's rule that the chosen types take the least space. This is open question 1 in NOTES.md.
4. **Should `explain()` say that an array was converted when it never was?** Build a full array of 1,000 products by 365 days, and lengthen day in steps to 1,000. Its explanation begins "This array was converted to dense product, compressed day, and takes 5,893,640 bytes." The pick is half that size, and nothing says that the cause is the order that `lengthen` kept.
