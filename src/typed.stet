// Converts between plain values and a user's own record types, whose fields are named by the keys.

import type_parts { Each, Optional, Unmet }
import ./errors { Error, max_nesting }
import ./tree { Name }
import ./value { KeptAttribute, KeptElement, Record, Value }

// A type that a value can be converted to and from. Any `data` record of such types is one.
pub trait Bindable: Owned reads, builds {
  from_value(value: Value) -> Self fails Error

  // Returns none for a field that's absent.
  to_value(self) -> Value? fails Error | TooDeep

  // Only an optional has a value for an absent field. A field's default isn't used, since an absent
  // element would then look like one that was there.
  when_absent() -> Self? { none }

  // Fails for a type that unwraps only to itself, as `type T = distinct Box<T?>` does. Converting
  // one would hand the same value around forever. For text, a variant unwraps to its case `text`.
  internal check_unwraps(for_text: Bool) fails TooDeep {}
}

// The type of a nullable child. Make it optional too if the child may be absent.
pub type Nullable<T> = null(Record) | value(T)

pub Value is Bindable {
  fn from_value(value: Value) -> Value { value }
  fn to_value(self) -> Value? { self }
}

pub Text is Bindable {
  fn from_value(value: Value) -> Text {
    if value is :text(text) { text } else { fail Error { problem: :expected(:text) } }
  }

  fn to_value(self) -> Value? { :text(self) }
}

pub Int is Bindable {
  fn from_value(value: Value) -> Int {
    if value is :int(number) { number } else { fail Error { problem: :expected(:int) } }
  }

  fn to_value(self) -> Value? { :int(self) }
}

pub Bool is Bindable {
  fn from_value(value: Value) -> Bool {
    if value is :bool(flag) { flag } else { fail Error { problem: :expected(:bool) } }
  }

  fn to_value(self) -> Value? { :bool(self) }
}

pub Name is Bindable {
  fn from_value(value: Value) -> Name {
    if value is :name(name) { name } else { fail Error { problem: :expected(:name) } }
  }

  fn to_value(self) -> Value? { :name(self) }
}

pub KeptAttribute is Bindable {
  fn from_value(value: Value) -> KeptAttribute {
    :kept_attribute(kept) = value else fail Error { problem: :expected(:kept_attribute) }
    kept
  }

  fn to_value(self) -> Value? { :kept_attribute(self) }
}

pub KeptElement is Bindable {
  fn from_value(value: Value) -> KeptElement {
    :kept_element(kept) = value else fail Error { problem: :expected(:kept_element) }
    kept.value
  }

  fn to_value(self) -> Value? { :kept_element(Box.of(self)) }
}

pub Optional<T: Bindable> is Bindable {
  fn from_value(value: Value) -> T? { some(T.from_value(value)) }

  fn to_value(self) -> Value? {
    if self is some(present) { present_value(present) } else { none }
  }

  fn when_absent() -> T?? { some(none) }
  fn check_unwraps(for_text: Bool) { T.check_unwraps(for_text) }
}

pub Nullable<T: Bindable> is Bindable {
  fn from_value(value: Value) -> Nullable<T> {
    if value is :null(attributes) { :null(attributes) } else { :value(T.from_value(value)) }
  }

  fn to_value(self) -> Value? {
    match self {
      :null(attributes) => :null(attributes)
      :value(inner) => {
        // A null in here would be read back as the other case.
        value = present_value(inner)
        if value is :null(_) { fail Error { problem: :not_nullable } }
        value
      }
    }
  }

  fn check_unwraps(for_text: Bool) { T.check_unwraps(for_text) }
}

pub List<T: Bindable> is Bindable {
  fn from_value(value: Value) -> List<T> {
    :list(items) = value else fail Error { problem: :expected(:list) }
    List.filled_by(items.size, at => T.from_value(items[at]) catch e { fail e.inside("[{at}]") })
  }

  fn to_value(self) -> Value? {
    max_depth max_nesting  // What can be written has at most one list for each level.

    :list(List.filled_by(@size, at => {
      present_value(self[at]) catch Error(e) { fail e.inside("[{at}]") }
    }))
  }
}

every record of Bindable is Bindable {
  // A tuple has this shape too, but its values would all have the key "".
  fn check_names() fails Error {
    if Self.facts.is_tuple and Self.facts.size > 1 { fail Error { problem: :unnamed_fields } }
  }

  fn from_value(value: Value) -> Self {
    check_names()
    :record(record) = value else fail Error { problem: :expected(:record) }
    for key, _ in record {
      var is_known = false
      for part in Self { is_known = is_known or part.name == key }
      if not is_known { fail Error { path: key, problem: :unknown_field } }
    }

    // The fields wait on the heap, or a wide type's would fill the stack as deeper ones are read.
    var fields = Box.of(Each<Self, Optional> { for _ => none })
    for part<F> in Self { read_field<F>(record, part.name, edit fields.value[part]) }
    from_fields(edit fields.value)
  }

  // This is only `simd` to keep it from being inlined, which would put the fields back on the
  // stack.
  simd fn from_fields(edit fields: Each<Self, Optional>) -> Self fails Error {
    Self { for part => fields[part].take() else panic("every field was read") } catch Unmet(unmet) {
      fail Error { problem: :breaks_rule(Self.facts.rules[unmet.rule].source) }
    }
  }

  fn to_value(self) -> Value? {
    max_depth max_nesting

    check_names()
    var record = Record()
    for part in Self {
      field = self[part].to_value() catch Error(e) { fail e.inside(part.name) }
      if field is some(value) { record[part.name] = value }
    }

    :record(record)
  }
}

// A variant is a piece of mixed content. Its case `text` holds a run of text, and each other case
// is named for a child's key. A case that holds nothing is a child that has no fields, as <br/> is.
every variant of Bindable is Bindable {
  fn from_value(value: Value) -> Self {
    match value {
      :text(_) => {
        Self.check_unwraps(for_text: true) catch TooDeep(_) {
          fail Error { problem: :expected(:text) }
        }

        from_case("text", value)
      }
      // The case `text` would turn such a child into plain text.
      :element("text", _) => fail Error { problem: :child_keyed_text }
      :element(key, content) => from_case(key, content)
      else => fail Error { problem: :expected(:piece) }
    }
  }

  fn from_case(key: Str, content: Value) -> Self fails Error {
    for case in Self {
      if case.name == key and (case.size == 1 or (case.size == 0 and content == no_fields)) {
        return case { for part<F> => F.from_value(content) catch e { fail e.inside(key) } }
      }
    }

    fail Error { problem: :no_such_case(key) }
  }

  // This is `inline` because Wasm's stack has no room for another frame at each level.
  inline fn to_value(self) -> Value? {
    key: Str = match self {
      for case(_) => case.name
    }

    if key == "text" { to_text(self) } else { to_child(self, key) }
  }

  fn to_text(piece: Self) -> Value fails Error | TooDeep {
    // Anything else in the case `text` would be read back as another case, or not at all.
    content = content_of(piece)
    if content is not :text(_) { fail Error { problem: :expected(:text) } }
    content
  }

  fn to_child(piece: Self, key: Str) -> Value fails Error | TooDeep {
    max_depth max_nesting  // What can be written has at most one of these for each level.

    :element(key, content_of(piece))
  }

  fn content_of(piece: Self) -> Value fails Error | TooDeep {
    max_depth max_nesting + spare_text_variants

    match piece {
      for case(values) => {
        if case.size > 1 { fail Error { problem: :no_such_case(case.name) } }

        var content = no_fields
        for part in case {
          content = present_value(values[part]) catch Error(e) { fail e.inside(case.name) }
        }

        content
      }
    }
  }

  fn check_unwraps(for_text: Bool) {
    max_depth max_nesting

    for case in Self {
      if for_text and case.name == "text" and case.size == 1 {
        for part<F> in case { F.check_unwraps(for_text) }
      }
    }
  }
}

const no_fields: Value = :record(Record())

// Text isn't a level, so the deepest record needs room for the variants that hold its text. A type
// within README.md's limits can't have more than this many.
const spare_text_variants = 30

// This covers a type with a `where`, a distinct type, a Box and a Frozen.
every wrapper of Bindable is Bindable {
  fn from_value(value: Value) -> Self {
    Self.check_unwraps(for_text: false) catch TooDeep(_) { fail Error { problem: :too_deep } }
    Self { for part<F> => F.from_value(value) } catch Unmet(unmet) {
      fail Error { problem: :breaks_rule(Self.facts.rules[unmet.rule].source) }
    }
  }

  fn to_value(self) -> Value? {
    Self.check_unwraps(for_text: false)
    var value: Value? = none
    for part in Self { value = self[part].to_value() }
    value
  }

  // A wrapped none is written as absent, so it has to be read back from that.
  fn when_absent() -> Self? {
    wrap_absent() catch TooDeep(_) { none }
  }

  fn wrap_absent() -> Self? fails TooDeep {
    max_depth max_nesting  // A type that only wraps itself may never reach an optional.

    Self { for part<F> => try F.when_absent() } catch Unmet(_) { return none }
  }

  fn check_unwraps(for_text: Bool) {
    max_depth max_nesting

    for part<F> in Self { F.check_unwraps(for_text) }
  }
}

fn read_field<T: Bindable>(record: Record, key: Str, edit field: T?) fails Error {
  field = match record.get(key) {
    some(value) => some(T.from_value(value) catch e { fail e.inside(key) })
    none => T.when_absent()
  }

  if field is none { fail Error { path: key, problem: :missing } }
}

// Only a record's field can be absent, so elsewhere a none would be lost.
fn present_value<T: Bindable>(item: T) -> Value fails Error | TooDeep {
  item.to_value() else fail Error { problem: :missing }
}

pub fn to_record<T: Bindable>(typed: T) -> Record fails Error {
  value = present_value(typed) catch TooDeep(_) { fail Error { problem: :too_deep } }
  :record(record) = take value else fail Error { problem: :expected(:record) }
  record
}
