#!/bin/sh
# A library that imports the package is released for Go, and gives its caller the right answers.
. test/helpers/project.sh
. test/helpers/totals_library.sh
needs go

release_totals_for go
mkdir dist/go/caller
cat >dist/go/caller/main.go <<'END'
package main

import (
	"fmt"
	"stet/totals"
)

func show(total totals.Int, err error) {
	if problem, is := err.(totals.Problem); is {
		fmt.Println(problem)
	} else if err == nil {
		fmt.Println(total)
	}
}

func main() {
	for _, size := range []totals.Int{3, -1} {
		show(totals.TotalOfSize(size))
		show(totals.TotalOn(totals.Axis{Name: "day", Size: size}))
	}
}
END
(cd dist/go && GOCACHE="$scratch/go.built" go run ./caller) >printed
expect_printed "$answers"
