#!/bin/sh
# The program that makes every call is also proved and released with a claim of its own.
. test/helpers/project.sh
. test/helpers/every_call_program.sh

# It relies on the package's claims, so it proves them again, for its own types and closures.
new_project with_a_claim <<END
$(program "claim if succeeds { result.has_best_layout() }")
END
release_and_run
expect_answers
