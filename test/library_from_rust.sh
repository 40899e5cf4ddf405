#!/bin/sh
# A library that imports the package is released for Rust, and gives its caller the right answers.
. test/helpers/project.sh
. test/helpers/totals_library.sh
needs cargo

release_totals_for rust
mkdir dist/rust/examples
cat >dist/rust/examples/caller.rs <<'END'
use stet_totals::{stet, total_of_size, total_on, Axis};

fn main() {
    for size in [3, -1] {
        for answer in [total_of_size(size), total_on(&Axis { name: "day".into(), size })] {
            match answer {
                Ok(total) => println!("{total}"),
                Err(stet::Error::Failed(problem)) => println!("{problem}"),
                Err(other) => panic!("{other}"),
            }
        }
    }
}
END
(cd dist/rust && cargo run --quiet --offline --example caller) >printed
expect_printed "$answers"
