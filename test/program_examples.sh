#!/bin/sh
# The README's programs and the demo are proved and released, and print what they should.
. test/helpers/project.sh

# The first example ends with an explanation, which ends with a blank line.
answers="\
5
20
$(readme_block text 1)
"

readme_block stet 1 | expect_program readme "$answers"
readme_block stet 2 | expect_program readme_report "$(readme_block text 2)"

# The demo needs only its import changed.
new_project demo <<END
$(sed 's|^import levels|import acme/levels|' "$package/demo/main.stet")
END
release_and_run
test "$(head -n 1 printed)" = "19,983 entries, and 39,883 items sold"
grep -qxF "January's sales by store are stored as [dense store]." printed
