// Puts the choice of a layout into words.

import unicode
import ../types/axes { Axis }
import ./layout
import ./search { Plan }
import ./sizes { Kind, ValueBytes }

const plans_shown = 5

// The plans are in order of size, so the first is the pick.
pub fn explain(axes: [Axis], plans: [Plan], value_bytes: ValueBytes) -> Text {
  pick = plans[0]
  compared = if axes.size <= search.most_axes_for_every_order {
    "Every axis order was"
  } else {
    "With so many axes, only some orders were"
  }

  all_dense = sizes.layout_bytes(pick.counts, List.filled(axes.size, Kind.dense), value_bytes)
  all_compressed =
    sizes.layout_bytes(pick.counts, List.filled(axes.size, Kind.compressed), value_bytes)
  lines: List<Text> = [
    "The pick takes {pick.bytes.with_commas()} bytes. No other level types are smaller in its order:",
    level_table(axes, pick, value_bytes),
    "Bytes with every level dense: {size_text(all_dense)}",
    "Bytes with every level compressed: {size_text(all_compressed)}",
    "",
    "{compared} compared, each with its best level types:",
    plan_table(axes, plans),
  ]
  lines.join("\n")
}

// Shows for each level what the whole layout would take if that level alone had the other type.
fn level_table(axes: [Axis], pick: Plan, value_bytes: ValueBytes) -> Text {
  var rows: List<List<Text>> = [
    ["axis", "size", "prefixes in use", "type", "bytes with the other type"],
  ]
  for depth, kind in pick.kinds {
    axis = axes[pick.order[depth]]
    var switched = copy pick.kinds
    switched[depth] = if kind == :dense { :compressed } else { :dense }
    rows.push([
      axis.name,
      axis.size.with_commas(),
      pick.counts[depth].in_use.with_commas(),
      kind.name,
      size_text(sizes.layout_bytes(pick.counts, switched, value_bytes)),
    ])
  }

  unicode.format_table(rows, [:left, :right, :right, :left, :right])
}

// Shows the smallest few plans, and the largest.
fn plan_table(axes: [Axis], plans: [Plan]) -> Text {
  var rows: List<List<Text>> = [["place", "bytes", "levels"]]
  for place, plan in plans {
    if place < plans_shown or place == plans.size - 1 {
      levels = layout.text_of(layout.layout_of(axes, plan.order, plan.kinds))
      rows.push(["{place + 1}", plan.bytes.with_commas(), levels])
    }
  }

  unicode.format_table(rows, [:right, :right, :left])
}

fn size_text(bytes: Int?) -> Text { bytes?.with_commas() else "2^63 or more" }
