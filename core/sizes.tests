fn counts(pairs: [(Width, Size)]) -> List<Counts> {
  pairs.map(((width, in_use)) => Counts { width, in_use })
}

test "the four layouts of a 10 by 100 matrix with 5 entries in 3 rows" {
  matrix = counts([(10, 3), (100, 5)])
  expect layout_bytes(matrix, [:dense, :dense], 8) == 1000 * 8 + 16 * 8
  expect layout_bytes(matrix, [:dense, :compressed], 8) == (11 + 5) * 8 + 5 * 8 + 8
  expect layout_bytes(matrix, [:compressed, :dense], 8) == (2 + 3) * 8 + 300 * 8 + 5 * 8
  expect layout_bytes(matrix, [:compressed, :compressed], 8) == (2 + 3 + 4 + 5) * 8 + 5 * 8 + 8
  expect best_kinds(matrix, 8) == [:compressed, :compressed]
}

test "a level's type depends on what its empty slots cost further down" {
  // With 6 of 10 rows in use, dense is the smaller first level, unless the rows are dense too.
  expect best_kinds(counts([(10, 6), (100, 6)]), 8) == [:dense, :compressed]
  expect best_kinds(counts([(10, 6), (100, 600)]), 8) == [:compressed, :dense]
}

test "a tie goes to dense" {
  levels = counts([(4, 1)])
  expect layout_bytes(levels, [:dense], 8) == layout_bytes(levels, [:compressed], 8)
  expect best_kinds(levels, 8) == [:dense]
}

test "a size that doesn't fit in an Int is none, and isn't chosen" {
  levels = counts([(Int.max_value(), 2), (1 << 32, 2), (1 << 32, 2)])
  expect layout_bytes(levels, [:dense, :compressed, :compressed], 8) is none
  expect layout_bytes(levels, [:compressed, :dense, :dense], 8) is none
  expect best_kinds(levels, 8) == [:compressed, :compressed, :compressed]
}

type Small = Int where 1 <= it <= 12

test "no choice of level types beats the best" (pairs: [(Small, u8); 5], value_bytes: Small) {
  levels = pairs.map(((width, in_use)) => Counts { width, in_use })
  for rank in 0..=levels.size {
    top = levels[..rank]
    best = try layout_bytes(top, best_kinds(top, value_bytes), value_bytes)
    for bits in 0..1 << rank {
      kinds = List.filled_by(rank, depth => Kind.all[(bits >> depth) & 1])
      expect best <= try layout_bytes(top, kinds, value_bytes)
    }
  }
}
