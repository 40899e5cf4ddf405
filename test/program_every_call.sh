#!/bin/sh
# A program that makes every call is proved and released, with each kind of value and of closure.
. test/helpers/project.sh
. test/helpers/every_call_program.sh

# A call that's added to the package has to be added to the program too.
for call in $(sed -nE 's/^pub fn ([A-Za-z]+\.)?([a-z_0-9]+).*/\2/p' levels.stet calls/*.stet); do
  every_call_program | grep -q "\.$call(" || { echo "the program doesn't call $call" >&2; exit 1; }
done

every_call_program | expect_without_claims every_call "$answers"
