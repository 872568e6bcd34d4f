// Reads and writes the content that a shape keeps without describing it.

import ./errors { Error }
import ./plan { AttributeSlot }
import ./prefixes { Prefixes }
import ./scalar { Scalar, check_name, read_name }
import ./scope { Scope, declared_prefix, nil_name, type_name, xmlns_namespace }
import ./tree { Attribute, Name }
import ./value { KeptAttribute, Value }

// Only an xsi:type is known to hold a name, so a prefix in any other attribute is just text.
fn scalar_of(attribute: Name) -> Scalar {
  if attribute == type_name { :name } else { :text(:preserve) }
}

// Two prefixes for one namespace can hide a repeat from the parser.
fn check_unseen(name: Name, edit seen: Set<Name>) fails Error {
  if seen.has(name) { fail Error { problem: :duplicate_attribute(name) } }
  seen.add(name)
}

// Returns the attributes of a described element that have no slot, in the tree's order.
internal fn read_other_attributes(
  slots: [AttributeSlot],
  attributes: [Attribute],
  scope: Scope,
  max_namespace_size: Size,
) -> List<Value> fails Error {
  var items = List<Value>(), seen = Set<Name>()
  for attribute in attributes {
    if declared_prefix(attribute) is not none { continue }

    name = scope.attribute_name(attribute.name)
    if name.is_same(nil_name) or slots.any(slot => name.is_same(slot.name)) { continue }

    kept = read_attribute(attribute, scope, edit seen, max_namespace_size) catch e {
      fail e.inside("[{items.size}]")
    }

    items.push(:kept_attribute(kept))
  }

  items
}

fn read_attribute(
  attribute: Attribute,
  scope: Scope,
  edit seen: Set<Name>,
  max_namespace_size: Size,
) -> KeptAttribute fails Error {
  name = read_name(scope.attribute_name(attribute.name), attribute.name, max_namespace_size)
  check_unseen(name, edit seen)
  value = scalar_of(name).read(attribute.value, scope, max_namespace_size)
  KeptAttribute { name, value }
}

// Writes the list in which a described element keeps the attributes that have no slot.
internal fn write_other_attributes(
  slots: [AttributeSlot],
  field: Value,
  edit prefixes: Prefixes,
  max_namespace_size: Size,
) -> List<Attribute> fails Error {
  :list(items) = field else fail Error { problem: :expected(:list) }

  var attributes = List<Attribute>(), seen = Set<Name>()
  for at, item in items {
    attribute = write_attribute(
      other_attribute(slots, item),
      edit seen,
      edit prefixes,
      max_namespace_size,
    ) catch e {
      fail e.inside("[{at}]")
    }

    attributes.push(attribute)
  }

  attributes
}

// Returns the attribute that an item holds, unless reading would take it for a field or a null.
fn other_attribute(slots: [AttributeSlot], item: Value) -> read KeptAttribute fails Error {
  from item

  :kept_attribute(kept) = item else fail Error { problem: :expected(:kept_attribute) }
  if kept.name == nil_name { fail Error { problem: :reserved_attribute(kept.name) } }
  if slots.any(slot => slot.name == kept.name) {
    fail Error { problem: :described_name(kept.name) }
  }

  kept
}

fn write_attribute(
  kept: KeptAttribute,
  edit seen: Set<Name>,
  edit prefixes: Prefixes,
  max_namespace_size: Size,
) -> Attribute fails Error {
  if would_declare(kept.name) { fail Error { problem: :reserved_attribute(kept.name) } }
  check_name(kept.name, max_namespace_size)
  check_unseen(kept.name, edit seen)

  name = prefixes.attribute_name(kept.name)
  value = scalar_of(kept.name).write(kept.value, edit prefixes, max_namespace_size)
  Attribute { name, value }
}

fn would_declare(attribute: Name) -> Bool {
  attribute.namespace == xmlns_namespace
    or (attribute.namespace.is_empty() and attribute.local == "xmlns")
}
