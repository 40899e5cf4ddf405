#!/bin/sh
# Slices of the outermost level do about the same work with a hundred times the unused indexes
# around them, for any level types, and wherever the entries are. The work is counted and not timed,
# so a busy machine makes no difference.
set -eu

# Prints four lines for each case, which build a small array, slice it, and do the same with a large
# one. A line's cost includes that of the line that it's indented under.
tries() {
  for types in 0 1 2 3 4 5 6 7; do
    for used in 0 1 2 3 4 5 6 7; do
      for padding in 640 64000; do
        echo "array = padded($types, $used, $padding); array.axes.size"
        echo "  slice_the_middle(array, $padding)"
      done
    done
  done
}

# The tenth that's allowed is for binary searches, which take a few more steps in the large array.
tries | stet eval tests/slicing.tests --cost --for 5m | awk '
  /^array = / { name = $0; sub(/;.*/, "", name) }
  / units of work/ {
    sub(/ units of work.*/, "")
    work[++seen % 4] = $NF
    if (seen % 4 != 0) next
    small = work[2] - work[1]
    large = work[0] - work[3]
    if (small <= 0 || large <= 0 || large > small * 1.1) {
      print name ": slicing took " large " units of work, against " small
      failed = 1
    }
  }
  END {
    if (seen != 256) print "expected 256 costs, and got " seen
    exit failed || seen != 256
  }
' >&2
