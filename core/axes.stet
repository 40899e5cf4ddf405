// An array's axes, and the checks on the names and indexes that callers give.

import ./problem { Problem }

// The indexes on an axis are `0..size`.
pub data Axis { name: Text, size: Int }

pub fn check_axes(axes: [Axis]) fails Problem {
  var names = Set<Text>()
  for axis in axes {
    if axis.size < 0 { fail :negative_size(axis.name) }
    if not names.add(axis.name) { fail :repeated_axis(axis.name) }
  }
}

pub fn check_coordinate(axes: [Axis], at: [Int]) fails Problem {
  if at.size != axes.size { fail :wrong_index_count(at.size) }
  for number, axis in axes { axis.check_index(at[number]) }
}

pub fn Axis.check_index(self, index: Int) fails Problem {
  if not (0 <= index < @size) { fail :out_of_range(@name, index) }
}

pub fn sizes_of(axes: [Axis]) -> List<Int> { axes.map(axis => axis.size) }
