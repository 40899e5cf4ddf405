pub module

import ./problem { Problem }

// The indexes on an axis are `0..size`.
pub data Axis { name: Text, size: Int }

Axis is Shown {
  fn text(self) -> Text { "{@name} in 0..{@size}" }
}

pub fn Axis.check_index(self, index: Int) fails Problem {
  if not (0 <= index < @size) { fail :out_of_range(@name, index) }
}
