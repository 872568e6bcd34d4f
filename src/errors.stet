// Why a tree or a record was refused, and where.

pub type Problem =
  | malformed_name(Text)
  | undeclared_prefix(Text)
  | invalid_declaration(Text)
  | not_an_int(Text)
  | not_a_bool(Text)

Problem is Shown {
  fn text(self) -> Text {
    match self {
      :malformed_name(name) => "\"{name}\" isn't a valid name"
      :undeclared_prefix(prefix) => "the prefix \"{prefix}\" isn't declared"
      :invalid_declaration(name) => "the declaration {name} is repeated, reserved or malformed"
      :not_an_int(text) => "\"{text}\" isn't a whole number that fits in 64 bits"
      :not_a_bool(text) => "\"{text}\" isn't true, false, 1 or 0"
    }
  }
}

// The path is made of the record's keys, as in "lines[2].price", and is empty at the root.
pub data Error { path: Text = "", problem: Problem }

Error is Shown {
  fn text(self) -> Text {
    if @path.is_empty() { "{@problem}" } else { "{@path}: {@problem}" }
  }
}
