// Why a tree or a record was refused, and where.

import ./tree { Name }

// Each level of records or kept elements takes some of the stack, which a hostile tree could
// otherwise overflow. test/stack.sh and test/wasm.sh check that this many fit.
pub const max_nesting = 256

pub type Problem =
  | malformed_name(Text)
  | undeclared_prefix(Text)
  | invalid_declaration(Text)
  | not_an_int(Text)
  | not_a_bool(Text)
  | wrong_root(Name)
  | unknown_attribute(Name)
  | unknown_element(Name)
  | unexpected_text(Text)
  | duplicate_attribute(Name)
  | missing
  | too_few(found: Size, min: Size)
  | too_many(found: Size, max: Size)
  | too_deep
  | namespace_too_long(found: Size, max: Size)
  | not_nullable
  | null_with_content
  | unknown_field
  | expected(Kind)
  | unsettled_whitespace(Text)
  | breaks_rule(Text)
  | no_such_case(Text)
  | child_keyed_text
  | unnamed_fields
  | described_name(Name)
  | reserved_attribute(Name)
  | forbidden_character(Int)

Problem is Shown {
  fn text(self) -> Text {
    match self {
      :malformed_name(name) => "\"{name}\" isn't a valid name"
      :undeclared_prefix(prefix) => "the prefix \"{prefix}\" isn't declared"
      :invalid_declaration(name) => "the declaration {name} is repeated, reserved or malformed"
      :not_an_int(text) => "\"{text}\" isn't a whole number that fits in 64 bits"
      :not_a_bool(text) => "\"{text}\" isn't true, false, 1 or 0"
      :wrong_root(name) => "the root can't be {name}"
      :unknown_attribute(name) => "the attribute {name} isn't in the description"
      :unknown_element(name) => "the element {name} isn't in the description"
      :unexpected_text(text) => "the text \"{text}\" isn't in the description"
      :duplicate_attribute(name) => "the attribute {name} is repeated"
      :missing => "it's missing"
      :too_few(found, min) => "found {found}, but the least allowed is {min}"
      :too_many(found, max) => "found {found}, but the most allowed is {max}"
      :too_deep => "records are nested more than {max_nesting} deep"
      :namespace_too_long(found, max) =>
        "its namespace has {found} bytes, but max_namespace_size is {max}"
      :not_nullable => "it can't be null"
      :null_with_content => "it's null, but has content"
      :unknown_field => "there's no such field"
      :expected(kind) => "expected {kind.phrase}"
      :unsettled_whitespace(text) => "\"{text}\" has whitespace that reading would change"
      :breaks_rule(rule) => "it breaks its type's rule, {rule}"
      :no_such_case(key) => "its type needs a case for \"{key}\" that holds one value"
      :child_keyed_text => "a variant's case \"text\" is for text, so a child needs another key"
      :unnamed_fields => "a tuple has no names to use as keys, so it should be a record"
      :described_name(name) => "{name} is in the description, so it can't be kept"
      :reserved_attribute(name) => "the attribute {name} is reserved, so it can't be kept"
      :forbidden_character(number) => "XML can't hold the character U+{number.hex(4).upper_ascii()}"
    }
  }
}

// What a value should have been.
pub table Kind   | phrase: Str {
  text           | "text"
  int            | "a whole number"
  bool           | "true or false"
  name           | "a name"
  record         | "a record"
  list           | "a list"
  piece          | "text or an element"
  kept_attribute | "a kept attribute"
  kept_element   | "a kept element"
}

// The path is made of the record's keys, as in "lines[2].price", and is empty at the root.
pub data Error { path: Text = "", problem: Problem }

Error is Shown {
  fn text(self) -> Text {
    if @path.is_empty() { "{@problem}" } else { "{@path}: {@problem}" }
  }
}

// Returns the same error as it's seen from one level further out.
internal fn Error.inside(take self, step: Str) -> Error {
  separator = if @path.is_empty() or @path.starts_with("[") { "" } else { "." }
  Error { path: "{step}{separator}{@path}", problem: @problem }
}
