#!/bin/sh
# A library that imports the package is released for Python, and gives its caller the right answers.
. test/helpers/project.sh
. test/helpers/totals_library.sh
needs python3

release_totals_for python
python3 -m zipfile -e dist/python/*.whl .
python3 - >printed <<'END'
from stet_totals import Axis, Problem, total_of_size, total_on

for size in [3, -1]:
    for call in [lambda: total_of_size(size), lambda: total_on(Axis(name="day", size=size))]:
        try:
            print(call())
        except Problem as problem:
            print(problem)
END
expect_printed "$answers"
