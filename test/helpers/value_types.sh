# Types of value that a user might write, for the scripts to put in their programs.

count_type=$(cat <<'END'
// This type's sum may panic.
type Count { number: Int }

Count is Value {
  stored_bytes = 8
  zero = Count { number: 0 }
  fn plus(self, other: Count) -> Count? { Count { number: @number + other.number } }
}
END
)

reading_type=$(cat <<'END'
// This has parts of many kinds, and its sum has a loop that may overflow.
type Reading { counts: [Int; 3], sums: [F64; 3], level: F64, quality: Quality, first: Int? }
type Quality = good | doubtful(u8)

Reading is Value {
  stored_bytes = 80
  zero = Reading { counts: [0; 3], sums: [0.0; 3], level: 0.0, quality: :good, first: none }
  fn plus(self, other: Reading) -> Reading? {
    var counts = @counts, sums = @sums
    for i in 0..3 {
      counts[i] += other.counts[i]
      sums[i] += other.sums[i]
    }

    Reading { ..other, counts, sums, first: @first else other.first }
  }
}

const sample_reading =
  Reading { counts: [1, 2, 3], sums: [1.0, 2.0, 3.0], level: 0.5, quality: :doubtful(1), first: 4 }
END
)
