pub module

// How one axis, which is named here, is stored. A layout is a list of these, outermost first.
pub type LevelType = dense(Text) | compressed(Text)

LevelType is Shown {
  fn text(self) -> Text {
    match self {
      :dense(name) => "dense {name}"
      :compressed(name) => "compressed {name}"
    }
  }
}

pub spec fn LevelType.axis_name(self) -> Text {
  match self {
    :dense(name) | :compressed(name) => name
  }
}
