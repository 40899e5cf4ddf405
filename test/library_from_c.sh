#!/bin/sh
# A library that imports the package is released for C, and gives its caller the right answers.
. test/helpers/project.sh
. test/helpers/totals_library.sh
needs cc

# C gets the refusal's case and the axis's name, and words it for itself.
release_totals_for c
cat >caller.c <<'END'
#include "totals.h"
#include <stdio.h>

static void show(totals_IntOrProblem answer) {
  if (answer.kind == totals_IntOrProblem_ok) {
    printf("%lld\n", (long long)answer.ok);
  } else if (answer.failed.kind == totals_Problem_negative_size) {
    totals_Text name = answer.failed.negative_size;
    printf("the axis %.*s has a negative size\n", (int)name.size, name.data);
    totals_drop_Problem(&answer.failed);
  }
}

int main(void) {
  int64_t sizes[] = {3, -1};
  for (int i = 0; i < 2; i++) {
    show(totals_total_of_size(sizes[i]));
    show(totals_total_on(&(totals_Axis){.name = {"day", 3, 0}, .size = sizes[i]}));
  }
}
END
cc -iquote dist/c caller.c dist/c/totals_rt.c dist/c/libtotals.a -pthread -o caller
./caller >printed
expect_printed "$answers"
