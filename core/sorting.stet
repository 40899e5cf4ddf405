// Puts rows in order of their indexes on some axes.

part of rows

// The columns for these axes, in this order.
pub spec fn Rows.columns_for(self, axes: [Int]) -> [List<Int>] {
  axes.map(axis => @columns.get(axis) else [])
}

pub spec fn Rows.has_no_repeats(self) -> Bool {
  every j in 0..@values.size {
    every i in 0..j { not is_tied(@columns, i, j) }
  }
}

// Whether each of `count` rows has a later coordinate than all those above it.
pub spec fn ascends(columns: [List<Int>], count: Int) -> Bool {
  every j in 0..count {
    every i in 0..j { is_before(columns, i, j, 0) }
  }
}

// The same, in terms of the rows' coordinates. `coordinates_ascend` leads from that to this.
pub spec fn Rows.is_in_order(self) -> Bool {
  every j in 0..@values.size {
    every i in 0..j { @at(i) < @at(j) }
  }
}

pub spec fn is_tied(columns: [List<Int>], a: Int, b: Int) -> Bool {
  every column in columns { column.get(a) == column.get(b) }
}

// Compares two rows' coordinates, from this axis on.
pub spec fn is_before(columns: [List<Int>], a: Int, b: Int, axis: Int) -> Bool {
  decreases columns.size - axis
  claim if result { not is_tied(columns, a, b) }

  column = columns.get(axis) else return false
  x = column.get(a) else return false
  y = column.get(b) else return false
  x < y or (x == y and is_before(columns, a, b, axis + 1))
}

type Keyed { key: Int, row: Int }

// Returns the rows' numbers, sorted by these axes. This is a radix sort from the last axis to the
// first. Each pass takes as many axes as fit in one key, which is usually all of them.
fn sorted_row_numbers(columns: [List<Int>], order: [Int], count: Size) -> List<Int> {
  require columns.all(column => column.size == count and column.all(index => index >= 0))
  spec keys = order.map(axis => columns.get(axis) else [])
  claim is_permutation(result, range_list(0, count))
  claim every axis in order { 0 <= axis < columns.size }
  claim every j in 0..result.size {
    every i in 0..j { not is_before(keys, result[j], result[i], 0) }
  }

  var items = List.filled_by(count, row => Keyed { key: 0, row }), bits_used = 0
  for depth, axis in reverse order {
    invariant is_permutation(items.map(item => item.row), range_list(0, count))
    invariant every item in items { 0 <= item.row < count }
    invariant 0 <= bits_used <= 63 and every item in items { 0 <= item.key < 1 << bits_used }
    invariant keys_agree(keys, items, depth)

    column = columns[axis]
    bits = u64(column.max() else 0).bit_width()
    if bits == 0 { continue }
    if bits_used + bits > 63 {
      sort_by_key(edit items)
      for edit item in items { item.key = 0 }
      bits_used = 0
      prove keys_agree(keys, items, depth + 1)
    }

    extend_keys(edit items, column, bits_used, bits)
    bits_used += bits
  }

  sort_by_key(edit items)
  items.map(item => item.row)
}

// Whether a stable sort by key would put the items in order of the axes from `depth` on.
spec fn keys_agree(columns: [List<Int>], items: [Keyed], depth: Int) -> Bool {
  every j in 0..items.size {
    every i in 0..j {
      if items[i].key <= items[j].key {
        not is_before(columns, items[j].row, items[i].row, depth)
      } else {
        not is_before(columns, items[i].row, items[j].row, depth)
      }
    }
  }
}

fn sort_by_key(edit items: List<Keyed>) {
  claim is_permutation(items, old items)
  claim every j in 0..items.size {
    every i in 0..j {
      any a in 0..items.size {
        any b in 0..items.size {
          (old items)[a] == items[i]
            and (old items)[b] == items[j]
            and (items[i].key < items[j].key or (items[i].key == items[j].key and a < b))
        }
      }
    }
  }

  items.sort_by_int(item => item.key)
}

// Puts each row's index above the bits that its key already has.
fn extend_keys(edit items: List<Keyed>, column: [Int], bits_used: Int, bits: Int) {
  proved require 0 <= bits_used and 0 <= bits and bits_used + bits <= 63
  proved require every item in items {
    0 <= item.key < 1 << bits_used and 0 <= item.row < column.size
  }

  proved require every index in column { 0 <= index < 1 << bits }
  claim items.size == old items.size
  claim every i, item in items {
    item.row == (old items)[i].row and 0 <= item.key < 1 << (bits_used + bits)
  }

  claim every i, a in old items {
    every j, b in old items {
      (items[i].key <= items[j].key)
        == (column[a.row] < column[b.row] or (column[a.row] == column[b.row] and a.key <= b.key))
    }
  }

  for edit item in items { item.key += column[item.row] << bits_used }
}
