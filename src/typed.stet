// Converts between plain values and a user's own record types, whose fields are named by the keys.
//
// A user's type may hold itself, so two things could make a conversion overflow the stack.
//
// One is a deep value. Reading only converts what's already within `max_nesting`, but writing
// converts first. So `to_value` has a `max_depth` for each kind of type that a value can nest by:
//
//   Records                     max_nesting   Each is a level.
//   Lists                       max_nesting   A level has at most one around the next.
//   Variants that hold a child  max_nesting   The same.
//   All variants                max_variants  Those, and some that hold the deepest level's text.
//
// These don't set the limit on nesting, which the writer checks afterward. Each is just large
// enough for what can be written, so together they stop any other value by the time that it has
// used about as much stack. They fail with TooDeep, which `to_record` turns into `:too_deep`.
//
// The other is a circle: a type that hands the same value around forever, as
// `type T = distinct Box<T?>` does. Wrappers and optionals aren't counted above, since only a
// circle can have them without end. `wraps_itself` and `hands_text_around` find one from the type
// alone, and `wrap_absent` stops one that's given no value.

import type_parts { Each, Optional, Rule, Unmet }
import ./errors { Error, max_nesting }
import ./tree { Name }
import ./value { KeptAttribute, KeptElement, Record, Value }

// A type within README.md's limits has no more than 30 variants around one text.
const max_variants = max_nesting + 30

// A type that a value can be converted to and from. Any `data` record of such types is one.
pub trait Bindable: Owned reads, builds {
  from_value(value: Value) -> Self fails Error

  // Returns none for a field that's absent.
  to_value(self) -> Value? fails Error | TooDeep

  // Only an optional has a value for an absent field. A field's default isn't used, since an absent
  // element would then look like one that was there.
  when_absent() -> Self? { none }

  // Whether taking off this type's wrappers and optionals would never end. The count is of the
  // wrappers that have been passed, and more than `max_nesting` are taken to be a circle.
  internal wraps_itself(wrappers: Int) -> Bool { false }

  // The same for text, which a variant also hands on whole, to its case `text`.
  internal hands_text_around(wrappers: Int, variants: Int) -> Bool { false }
}

// The type of a nullable child. Make it optional too if the child may be absent.
pub type Nullable<T> = null(Record) | value(T)

pub Value is Bindable {
  fn from_value(value: Value) -> Value { value }
  fn to_value(self) -> Value? { self }
}

pub Text is Bindable {
  fn from_value(value: Value) -> Text {
    if value is :text(text) { text } else { fail Error { problem: :expected(:text) } }
  }

  fn to_value(self) -> Value? { :text(self) }
}

pub Int is Bindable {
  fn from_value(value: Value) -> Int {
    if value is :int(number) { number } else { fail Error { problem: :expected(:int) } }
  }

  fn to_value(self) -> Value? { :int(self) }
}

pub Bool is Bindable {
  fn from_value(value: Value) -> Bool {
    if value is :bool(flag) { flag } else { fail Error { problem: :expected(:bool) } }
  }

  fn to_value(self) -> Value? { :bool(self) }
}

pub Name is Bindable {
  fn from_value(value: Value) -> Name {
    if value is :name(name) { name } else { fail Error { problem: :expected(:name) } }
  }

  fn to_value(self) -> Value? { :name(self) }
}

pub KeptAttribute is Bindable {
  fn from_value(value: Value) -> KeptAttribute {
    :kept_attribute(kept) = value else fail Error { problem: :expected(:kept_attribute) }
    kept
  }

  fn to_value(self) -> Value? { :kept_attribute(self) }
}

pub KeptElement is Bindable {
  fn from_value(value: Value) -> KeptElement {
    :kept_element(kept) = value else fail Error { problem: :expected(:kept_element) }
    kept.value
  }

  fn to_value(self) -> Value? { :kept_element(Box.of(self)) }
}

pub Optional<T: Bindable> is Bindable {
  fn from_value(value: Value) -> T? { some(T.from_value(value)) }

  fn to_value(self) -> Value? {
    if self is some(present) { present_value(present) } else { none }
  }

  fn when_absent() -> T?? { some(none) }
  fn wraps_itself(wrappers: Int) -> Bool { T.wraps_itself(wrappers) }

  fn hands_text_around(wrappers: Int, variants: Int) -> Bool {
    T.hands_text_around(wrappers, variants)
  }
}

pub Nullable<T: Bindable> is Bindable {
  fn from_value(value: Value) -> Nullable<T> {
    if value is :null(attributes) { :null(attributes) } else { :value(T.from_value(value)) }
  }

  fn to_value(self) -> Value? {
    match self {
      :null(attributes) => :null(attributes)
      :value(inner) => {
        // A null in here would be read back as the other case.
        value = present_value(inner)
        if value is :null(_) { fail Error { problem: :not_nullable } }
        value
      }
    }
  }

  fn wraps_itself(wrappers: Int) -> Bool { T.wraps_itself(wrappers) }

  fn hands_text_around(wrappers: Int, variants: Int) -> Bool {
    T.hands_text_around(wrappers, variants)
  }
}

pub List<T: Bindable> is Bindable {
  fn from_value(value: Value) -> List<T> {
    :list(items) = value else fail Error { problem: :expected(:list) }
    List.filled_by(items.size, at => T.from_value(items[at]) catch e { fail e.inside("[{at}]") })
  }

  fn to_value(self) -> Value? {
    max_depth max_nesting

    :list(List.filled_by(@size, at => {
      present_value(self[at]) catch Error(e) { fail e.inside("[{at}]") }
    }))
  }
}

every record of Bindable is Bindable {
  // A tuple has this shape too, but its values would all have the key "".
  fn check_names() fails Error {
    if Self.facts.is_tuple and Self.facts.size > 1 { fail Error { problem: :unnamed_fields } }
  }

  fn from_value(value: Value) -> Self {
    check_names()
    :record(record) = value else fail Error { problem: :expected(:record) }
    for key, _ in record {
      var is_known = false
      for part in Self { is_known = is_known or part.name == key }
      if not is_known { fail Error { path: key, problem: :unknown_field } }
    }

    // The fields wait on the heap, or a wide type's would fill the stack as deeper ones are read.
    var fields = Box.of(Each<Self, Optional> { for _ => none })
    for part<F> in Self { read_field<F>(record, part.name, edit fields.value[part]) }
    from_fields(edit fields.value)
  }

  // This is only `simd` to keep it from being inlined, which would put the fields back on the
  // stack.
  simd fn from_fields(edit fields: Each<Self, Optional>) -> Self fails Error {
    Self { for part => fields[part].take() else panic("every field was read") } catch Unmet(unmet) {
      fail broken_rule(Self.facts.rules[unmet.rule])
    }
  }

  fn to_value(self) -> Value? {
    max_depth max_nesting

    check_names()
    var record = Record()
    for part in Self {
      field = self[part].to_value() catch Error(e) { fail e.inside(part.name) }
      if field is some(value) { record[part.name] = value }
    }

    :record(record)
  }
}

// A variant is a piece of mixed content. Its case `text` holds a run of text, and each other case
// is named for a child's key. A case that holds nothing is a child that has no fields, as <br/> is.
every variant of Bindable is Bindable {
  fn from_value(value: Value) -> Self {
    match value {
      :text(_) => {
        if Self.hands_text_around(0, 0) { fail Error { problem: :expected(:text) } }
        from_case("text", value)
      }
      // The case `text` would turn such a child into plain text.
      :element("text", _) => fail Error { problem: :child_keyed_text }
      :element(key, content) => from_case(key, content)
      else => fail Error { problem: :expected(:piece) }
    }
  }

  fn from_case(key: Str, content: Value) -> Self fails Error {
    for case in Self {
      if case.name == key and (case.size == 1 or (case.size == 0 and content == no_fields)) {
        return case { for part<F> => F.from_value(content) catch e { fail e.inside(key) } }
      }
    }

    fail Error { problem: :no_such_case(key) }
  }

  // This is `inline` because Wasm's stack has no room for another frame at each level.
  inline fn to_value(self) -> Value? {
    key: Str = match self {
      for case(_) => case.name
    }

    if key == "text" { to_text(self) } else { to_child(self, key) }
  }

  fn to_text(piece: Self) -> Value fails Error | TooDeep {
    // Anything else in the case `text` would be read back as another case, or not at all.
    content = content_of(piece)
    if content is not :text(_) { fail Error { problem: :expected(:text) } }
    content
  }

  fn to_child(piece: Self, key: Str) -> Value fails Error | TooDeep {
    max_depth max_nesting

    :element(key, content_of(piece))
  }

  fn content_of(piece: Self) -> Value fails Error | TooDeep {
    max_depth max_variants

    match piece {
      for case(values) => {
        if case.size > 1 { fail Error { problem: :no_such_case(case.name) } }

        var content = no_fields
        for part in case {
          content = present_value(values[part]) catch Error(e) { fail e.inside(case.name) }
        }

        content
      }
    }
  }

  fn hands_text_around(wrappers: Int, variants: Int) -> Bool {
    if variants >= max_nesting { return true }

    for case in Self {
      if case.name == "text" and case.size == 1 {
        for part<F> in case { return F.hands_text_around(wrappers, variants + 1) }
      }
    }

    false
  }
}

const no_fields: Value = :record(Record())

// This covers a type with a `where`, a distinct type, a Box and a Frozen.
every wrapper of Bindable is Bindable {
  fn from_value(value: Value) -> Self {
    if Self.wraps_itself(0) { fail Error { problem: :too_deep } }
    Self { for part<F> => F.from_value(value) } catch Unmet(unmet) {
      fail broken_rule(Self.facts.rules[unmet.rule])
    }
  }

  fn to_value(self) -> Value? {
    // Such a value could nest to any depth, with no `max_depth` to stop it.
    if Self.wraps_itself(0) { fail TooDeep {} }

    var value: Value? = none
    for part in Self { value = self[part].to_value() }
    value
  }

  // A wrapped none is written as absent, so it has to be read back from that.
  fn when_absent() -> Self? {
    wrap_absent() catch TooDeep(_) { none }
  }

  // `wraps_itself` is no guide here. An absent field stops at the first optional, and may go
  // through a user's own `when_absent`, which couldn't pass a count on.
  fn wrap_absent() -> Self? fails TooDeep {
    max_depth max_nesting

    Self { for part<F> => try F.when_absent() } catch Unmet(_) { return none }
  }

  fn wraps_itself(wrappers: Int) -> Bool {
    if wrappers >= max_nesting { return true }
    for part<F> in Self { return F.wraps_itself(wrappers + 1) }
    false
  }

  fn hands_text_around(wrappers: Int, variants: Int) -> Bool {
    if wrappers >= max_nesting { return true }
    for part<F> in Self { return F.hands_text_around(wrappers + 1, variants) }
    false
  }
}

fn broken_rule(rule: Rule) -> Error { Error { problem: :breaks_rule(rule.source) } }

fn read_field<T: Bindable>(record: Record, key: Str, edit field: T?) fails Error {
  field = match record.get(key) {
    some(value) => some(T.from_value(value) catch e { fail e.inside(key) })
    none => T.when_absent()
  }

  if field is none { fail Error { path: key, problem: :missing } }
}

// Only a record's field can be absent, so elsewhere a none would be lost.
fn present_value<T: Bindable>(item: T) -> Value fails Error | TooDeep {
  item.to_value() else fail Error { problem: :missing }
}

pub fn to_record<T: Bindable>(typed: T) -> Record fails Error {
  value = present_value(typed) catch TooDeep(_) { fail Error { problem: :too_deep } }
  :record(record) = take value else fail Error { problem: :expected(:record) }
  record
}
