// Layouts as callers write them, with the axes named.

import ./axes { Axis }
import ./sizes { Kind }

// How one axis, which is named here, is stored. A layout is a list of these, outermost first.
pub type LevelType = dense(Text) | compressed(Text)

LevelType is Shown {
  fn text(self) -> Text {
    match self {
      :dense(name) => "dense {name}"
      :compressed(name) => "compressed {name}"
    }
  }
}

pub fn level_type(axis: Axis, kind: Kind) -> LevelType {
  match kind {
    :dense => :dense(axis.name)
    :compressed => :compressed(axis.name)
  }
}

pub fn names_of(layout: [LevelType]) -> List<Text> {
  layout.map(level => match level {
    :dense(name) | :compressed(name) => copy name
  })
}

pub fn kinds_of(layout: [LevelType]) -> List<Kind> {
  layout.map(level => match level {
    :dense(_) => Kind.dense
    :compressed(_) => Kind.compressed
  })
}

pub fn layout_of(axes: [Axis], order: [Int], kinds: [Kind]) -> List<LevelType> {
  List.filled_by(order.size, depth => level_type(axes[order[depth]], kinds[depth]))
}

pub fn text_of(layout: [LevelType]) -> Text { layout.map(level => "{level}").join(", ") }
