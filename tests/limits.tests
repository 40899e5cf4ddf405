// The limit that's given to `convert` decides how long lengthening keeps the level types.

import ../levels { LevelType, SparseArray }
import ./helpers { sales }

const all_dense: List<LevelType> = [:dense("product"), :dense("day")]
const days_listed: List<LevelType> = [:dense("product"), :compressed("day")]

fn limited() -> SparseArray<Int> { sales().convert(all_dense, max_bytes: 1000) }

fn expect_sales_in(array: SparseArray<Int>, layout: [LevelType], bytes: Int) {
  expect array.layout() == layout and array.bytes() == bytes
  expect array.entries() == sales().entries()
}

test "types that were set are kept up to their limit, and no further" {
  at_limit = limited().lengthen("day", 41)
  expect_sales_in(at_limit, all_dense, 1000)
  expect_sales_in(at_limit.lengthen("day", 42), days_listed, 136)
  for size in [42, 1000, 1 << 40] {
    expect_sales_in(limited().lengthen("day", size), days_listed, 136)
  }
}

test "the limit holds for the outermost level too" {
  longer = limited().lengthen("product", 1 << 40)
  expect_sales_in(longer, [:compressed("product"), :dense("day")], 144)
}

test "lengthening isn't refused if even the smallest types are over the limit" {
  over = sales().convert(all_dense, max_bytes: 104).lengthen("day", 5)
  expect_sales_in(over, all_dense, 128)
  expect_sales_in(over.lengthen("day", 6), days_listed, 136)
}

test "converting again replaces the limit" {
  for array in [limited().convert(all_dense, max_bytes: 1_000_000), limited().convert(all_dense)] {
    expect_sales_in(array.lengthen("day", 1000), all_dense, 24_376)
  }
}

test "a limit over 2^48 bytes counts as 2^48" {
  array = sales().convert(all_dense, max_bytes: Int.max_value())
  expect_sales_in(array.lengthen("day", 1000), all_dense, 24_376)
  expect_sales_in(array.lengthen("day", 1 << 44), days_listed, 136)
}
