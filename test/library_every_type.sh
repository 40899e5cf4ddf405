#!/bin/sh
# A library can take and return each of the package's public types, in five languages. Arrays and
# builders go inside a type of the library's own, as README.md says.
. test/helpers/project.sh

# The README's library, with a call for each of the other types.
new_library every_type <<END
$(readme_block stet 3)

export fn same_axis(given: levels.Axis) -> levels.Axis { given }
export fn same_level(given: levels.LevelType) -> levels.LevelType { given }
export fn same_problem(given: levels.Problem) -> levels.Problem { given }
export fn same_candidate(given: levels.Candidate) -> levels.Candidate { given }
export fn same_count(given: levels.Entry<Int>) -> levels.Entry<Int> { given }
export fn same_amount(given: levels.Entry<F64>) -> levels.Entry<F64> { given }

pub type Draft { builder: levels.Builder<F64> }

export fn Draft.new(axes: [levels.Axis]) -> Draft fails levels.Problem {
  Draft { builder: levels.Builder<F64>.new(axes) }
}
END

# A type that's added to the package has to be added to the library too.
for type in $(cat "$package"/levels.stet "$package"/calls/*.stet |
  sed -nE 's/^pub (type|data) ([A-Za-z0-9]+).*/\2/p'); do
  grep -qE ": (levels\.)?$type\b" totals.stet || { echo "the library has no $type" >&2; exit 1; }
done

for language in python go rust c js; do release_for $language; done

# If a library's own types have the same names, its callers depend on what ours are called then.
new_library same_names <<'END'
import acme/levels

pub data Axis { label: Text }
pub type LevelType = top | bottom
pub type Problem = closed | full

export fn theirs(_axis: Axis, _level: LevelType, _problem: Problem) {}
export fn ours(_axis: levels.Axis, _level: levels.LevelType, _problem: levels.Problem) {}
END
release_for js
grep "function ours" dist/js/index.d.ts | grep -q "axes_Axis.*layout_LevelType.*problem_Problem"
