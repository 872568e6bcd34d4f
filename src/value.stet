// The plain values that a tree is read into. None of them holds a prefix.

import ./tree { Name }

// A field that was absent from the tree has no entry, unless it's a list.
pub type Record = Map<Text, Value>

pub type Value =
  | text(Text)
  | int(Int)
  | bool(Bool)
  | name(Name)
  | record(Record)
  | list(List<Value>)
  | null(Record)  // An element that's marked as null. The record has any attributes that it had.
  | element(Text, Value)  // A child and its key. It's only found in a list of mixed content.
  | kept_attribute(KeptAttribute)
  | kept_element(Box<KeptElement>)  // Without the Box, every Value would be larger.

// An attribute that the description doesn't mention. Its value is a `:name` if it's xsi:type, and
// otherwise a `:text`.
pub data KeptAttribute { name: Name, value: Value }

// An element that the description doesn't mention, with all that's inside it.
pub data KeptElement {
  name: Name,
  attributes: List<KeptAttribute> = [],
  children: List<KeptNode> = [],
}

pub type KeptNode = element(KeptElement) | text(Text)
