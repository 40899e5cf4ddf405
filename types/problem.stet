pub module

// Why a call was refused. Each Text is the name of an axis, and each List is an entry's coordinate.
pub type Problem =
  | negative_size(Text)
  | repeated_axis(Text)
  | unknown_axis(Text)
  | missing_axis(Text)
  | different_size(Text)
  | smaller_size(Text)
  | wrong_index_count(Int)
  | out_of_range(Text, Int)
  | bad_slice(Text, Int, Int)
  | no_group(List<Int>)
  | group_out_of_range(List<Int>, Int)
  | overflow
  | too_large

pub Problem is Shown {
  fn text(self) -> Text {
    match self {
      :negative_size(axis) => "the axis {axis} has a negative size"
      :repeated_axis(axis) => "the axis {axis} is named twice"
      :unknown_axis(axis) => "there's no axis named {axis}"
      :missing_axis(axis) => "the axis {axis} was left out"
      :different_size(axis) => "the axis {axis} has different sizes in the two arrays"
      :smaller_size(axis) => "the axis {axis} can't be lengthened to less than its present size"
      :wrong_index_count(given) => "a coordinate needs one index for each axis, but has {given}"
      :out_of_range(axis, index) => "{index} is outside the axis {axis}"
      :bad_slice(axis, from, to) => "{from}..{to} isn't a range within the axis {axis}"
      :no_group(at) => "the entry at {at} has no group"
      :group_out_of_range(at, group) =>
        "the group {group} of the entry at {at} is outside the new axis"
      :overflow => "a sum is too large for the type of the values"
      :too_large => "the layout would take more than max_bytes"
    }
  }
}
