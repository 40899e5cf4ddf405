// Layouts as callers write them, with the axes named.

import ../types/axes { Axis }
import ../types/layout { LevelType }
import ../types/problem { Problem }
import ./axes as axis_list { are_valid }
import ./prefixes { are_counts, prefixes_in_use }
import ./search { Plan }
import ./sizes { Counts, Kind }

// A layout's size under the size model, for entries at these coordinates.
pub spec fn model_bytes(
  axes: [Axis],
  coordinates: [[Int]],
  layout: [LevelType],
  value_bytes: Int,
) -> Int {
  require coordinates.size <= 1 << 48

  sizes.model_bytes(
    model_counts(axes, coordinates, model_order(axes, layout)),
    model_kinds(layout),
    value_bytes,
  )
}

pub spec fn model_order(axes: [Axis], layout: [LevelType]) -> [Int] {
  layout.map(level => axes.find_where(axis => axis.name == level.axis_name()) else -1)
}

pub spec fn model_kinds(layout: [LevelType]) -> [Kind] {
  layout.map(level => if level is :dense(_) { Kind.dense } else { Kind.compressed })
}

pub spec fn model_counts(axes: [Axis], coordinates: [[Int]], order: [Int]) -> [Counts] {
  require coordinates.size <= 1 << 48
  claim are_counts(result, coordinates, axes.map(axis => axis.size), order)

  range_list(0, order.size).map(depth => Counts {
    width: max(axes.get(order[depth])?.size else 0, 1),
    in_use: prefixes_in_use(coordinates, order[..depth + 1]),
  })
}

// Whether a layout has this order and these types.
pub spec fn is_layout(layout: [LevelType], axes: [Axis], order: [Int], kinds: [Kind]) -> Bool {
  model_order(axes, layout) == order and model_kinds(layout) == kinds
}

// A layout's order depends on the axes' names alone.
pub proof fn sizes_are_ignored(layout: [LevelType], axes: [Axis], resized: [Axis]) {
  require resized.size == axes.size,
    every number, axis in axes { resized[number].name == axis.name }
  claim model_order(resized, layout) == model_order(axes, layout)
}

pub proof fn counts_are_the_models(
  counts: [Counts],
  axes: [Axis],
  coordinates: [[Int]],
  order: [Int],
) {
  require coordinates.size <= 1 << 48,
    are_counts(counts, coordinates, axes.map(axis => axis.size), order)
  claim counts == model_counts(axes, coordinates, order)
}

// A plan's size is that of its own layout, and no layout in its order is smaller.
pub proof fn plan_is_least(plan: Plan, axes: [Axis], coordinates: [[Int]], value_bytes: Int) {
  require coordinates.size <= 1 << 48
  require plan.is_best_for(coordinates, axes.map(axis => axis.size), value_bytes)
  claim every layout: List<LevelType> {
    if model_order(axes, layout) == plan.order {
      bytes = model_bytes(axes, coordinates, layout, value_bytes)
      plan.bytes <= bytes and (model_kinds(layout) != plan.kinds or plan.bytes == bytes)
    }
  }
}

// Whether a layout has one level for each axis.
pub spec fn is_complete(axes: [Axis], layout: [LevelType]) -> Bool {
  layout.size == axes.size
    and layout.all_distinct(level => level.axis_name())
    and every level in layout {
      any axis in axes { axis.name == level.axis_name() }
    }
}

// Returns the number of each level's axis.
pub fn order_of_layout(axes: [Axis], layout: [LevelType]) -> List<Int> fails Problem {
  claim if are_valid(axes) { succeeds == is_complete(axes, layout) }
  claim if are_valid(axes) and succeeds { result == model_order(axes, layout) }

  names = names_of(layout)

  // As many different names as there are axes can't leave one out.
  proof if is_complete(axes, layout) {
    pigeonhole(names, name => name, axes.map(axis => axis.name))
  }

  axis_list.order_of_names(axes, names)
}

pub fn level_type(axis: Axis, kind: Kind) -> LevelType {
  match kind {
    :dense => :dense(axis.name)
    :compressed => :compressed(axis.name)
  }
}

pub fn names_of(layout: [LevelType]) -> List<Text> {
  layout.map(level => match level {
    :dense(name) | :compressed(name) => copy name
  })
}

pub fn kinds_of_layout(layout: [LevelType]) -> List<Kind> {
  layout.map(level => match level {
    :dense(_) => Kind.dense
    :compressed(_) => Kind.compressed
  })
}

pub fn layout_of(axes: [Axis], order: [Int], kinds: [Kind]) -> List<LevelType> {
  claim if are_valid(axes) and kinds.size == order.size { is_layout(result, axes, order, kinds) }

  List.filled_by(order.size, depth => level_type(axes[order[depth]], kinds[depth]))
}

pub fn text_of(layout: [LevelType]) -> Text { layout.map(level => "{level}").join(", ") }
