#!/bin/sh
# A library that imports the package is released for JavaScript, and gives its caller the right answers.
. test/helpers/project.sh
. test/helpers/totals_library.sh

# JavaScript's caller is a Stet test that's built as JavaScript, so the script doesn't need Node.
release_totals_for js
cat >totals.tests <<'END'
import acme/levels { Axis }

expect total_of_size(3) == 0 and total_on(Axis { name: "day", size: 3 }) == 0
expect total_of_size(-1) fails :negative_size("day")
expect total_on(Axis { name: "day", size: -1 }) fails :negative_size("day")
END
stet test totals.stet --js >tested 2>&1 || { cat tested >&2; exit 1; }
