#!/bin/sh
# The program that makes every call is also proved and released with a claim of its own.
. test/helpers/project.sh
. test/helpers/every_call_program.sh

# It relies on the package's claims, so it proves them again, for its own types and closures.
every_call_program | expect_program every_call_with_claims "$answers"
