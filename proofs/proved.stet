// The lemmas for proved.stet's laws about exact sums.

part of proved

// If Ints have a sum at all, it's exact. That covers duplicates, and `sum_over`'s values too.
proof fn added_ints_are_exact(numbers: [Int]) {
  require every number in numbers { Int.min_value() <= number <= Int.max_value() }
  claim if values.summed(numbers) is some(sum) { sum == numbers.sum() }

  if numbers.size > 0 { added_ints_are_exact(numbers[..numbers.size - 1]) }
}

// The coordinate where an entry lands when an axis is grouped.
spec fn landing(from: [Int], axes: [Axis], name: Str, table: SparseArray<Int>) -> [Int] {
  range_list(0, axes.size).map(number => {
    (if axes[number].name == name { table.value_for(axes, from) } else { from.get(number) }) else 0
  })
}

// If each entry lands in just one cell, adding up cell by cell counts each entry once.
proof fn landed_sums_add_up(
  entries: [Entry<Int>],
  cells: [Entry<Int>],
  axes: [Axis],
  name: Str,
  table: SparseArray<Int>,
) {
  require every j in 0..cells.size {
    every i in 0..j { cells[i].at < cells[j].at }
  }

  require every entry in entries {
    any cell in cells { levels.lands_at(entry.at, axes, name, table, cell.at) }
  }

  require every cell in cells {
    cell.value == levels.values_landing(entries, axes, name, table, cell.at).sum()
  }

  claim cells.sum(cell => cell.value) == entries.sum(entry => entry.value)

  prove every entry in entries {
    entry.value == cells.sum(cell => share(entry, cell, axes, name, table))
  } by {
    spec own =
      cells.find_where(cell => levels.lands_at(entry.at, axes, name, table, cell.at)) else 0
    prove every i, cell in cells {
      if levels.lands_at(entry.at, axes, name, table, cell.at) { cell.at == cells[own].at }
    }

    sum_differs_at(cells, own, cell => share(entry, cell, axes, name, table), _ => 0)
  }

  // The same shares, added up the other way, make each cell's value.
  prove every cell in cells {
    cell.value == entries.sum(entry => share(entry, cell, axes, name, table))
  }

  sum_by_rows_or_columns(
    entries,
    cells,
    (entry, cell) => share(entry, cell, axes, name, table),
    entry => entry.value,
    cell => cell.value,
  )
}

// What an entry adds to a cell.
spec fn share(
  entry: Entry<Int>,
  cell: Entry<Int>,
  axes: [Axis],
  name: Str,
  table: SparseArray<Int>,
) -> Int {
  if levels.lands_at(entry.at, axes, name, table, cell.at) { entry.value } else { 0 }
}
