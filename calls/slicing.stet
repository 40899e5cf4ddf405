part of levels

// Returns the part with the indexes `from..to` on one axis. They're renumbered to start at 0.
pub fn SparseArray.slice(self, name: Str, from: Int, to: Int) -> SparseArray<T> fails Problem {
  spec found = @axes.find_where(axis => axis.name == name)
  claim succeeds == (found is some(n) and 0 <= from <= to <= @axes[n].size)
  claim if succeeds { result.has_best_layout() }
  claim if succeeds and found is some(n) {
    result.axes == @axes.with_item_at(n, Axis { name: @axes[n].name, size: to - from })
      and every at: List<Int>, value: T {
        result.holds(at, value)
          == (at.get(n) is some(index)
            and 0 <= index < to - from
            and @holds(at.with_item_at(n, index + from), value))
      }
  }

  number = axis_list.number_of(@axes, name)
  if not (0 <= from <= to <= @axes[number].size) { fail :bad_slice(name, from, to) }
  var kept = @store.unpack_between(number, from, to), axes = copy @axes
  kept.renumber(number, from)
  axes[number].size = to - from
  arrange(axes, kept)
}

// Returns the part with one index on an axis. The result doesn't have that axis.
pub fn SparseArray.slice_at(self, name: Str, index: Int) -> SparseArray<T> fails Problem {
  spec found = @axes.find_where(axis => axis.name == name)
  claim succeeds == (found is some(n) and 0 <= index < @axes[n].size)
  claim if succeeds { result.has_best_layout() }
  claim if succeeds and found is some(n) {
    result.axes == @axes.without(n) and every at: List<Int>, value: T {
      result.holds(at, value)
        == (at.size == @axes.size - 1 and @holds(at[..n] + [index] + at[n..], value))
    }
  }

  number = axis_list.number_of(@axes, name)
  @axes[number].check_index(index)
  var kept = @store.unpack_between(number, index, index + 1), axes = copy @axes
  kept.drop_axis(number, proof_only(index))
  _ = axes.remove(number)
  arrange(axes, kept)
}
