// Says what an element's text and attributes stand for.

import ../plan { AttributeSlot }
import ../scalar { Scalar }
import ../tree { Attribute, Name, Node }
import ../value { Record, Value }
import ./names { Context, is_declaration }
import ./spacing { is_space, settled }

const xsi = "http://www.w3.org/2001/XMLSchema-instance"
pub const xsi_nil = Name { namespace: xsi, local: "nil" }
pub const xsi_type = Name { namespace: xsi, local: "type" }
const xsi_location = Name { namespace: xsi, local: "schemaLocation" }
const xsi_bare_location = Name { namespace: xsi, local: "noNamespaceSchemaLocation" }

pub spec fn spells_value(context: Context, scalar: Scalar, text: [u8], value: Value) -> Bool {
  match scalar {
    :text(rule) => value is :text(kept) and kept == settled(rule, text, true, true)
    :int => value is :int(number) and parsed_int(trimmed(text)) == number
    :bool => value is :bool(flag) and spells_bool(text, flag)
    :name => value is :name(name) and context.spells_element(trimmed(text), name)
  }
}

pub spec fn spells_bool(text: [u8], flag: Bool) -> Bool {
  word = trimmed(text)
  if flag { word == "true" or word == "1" } else { word == "false" or word == "0" }
}

spec fn trimmed(text: [u8]) -> [u8] { settled(:trim, text, true, true) }

// Whether an element holds only text, which spells this value.
pub spec fn text_matches(context: Context, scalar: Scalar, nodes: [Node], value: Value) -> Bool {
  nodes.all(node => node is :text(_)) and spells_value(context, scalar, text_in(nodes), value)
}

pub spec fn text_in(nodes: [Node]) -> [u8] {
  last = nodes.last() else return []
  text_in(nodes[..nodes.size - 1]) + if last is :text(text) { text.bytes } else { [] }
}

pub spec fn text_is_blank(nodes: [Node]) -> Bool {
  every node in nodes {
    if node is :text(text) { text.bytes.all(byte => is_space(byte)) }
  }
}

pub spec fn is_marked_null(context: Context, attributes: [Attribute]) -> Bool {
  any attribute in attributes {
    context.spells_attribute(attribute.name.bytes, xsi_nil)
      and spells_bool(attribute.value.bytes, true)
  }
}

pub spec fn has_no_null_mark(context: Context, attributes: [Attribute]) -> Bool {
  every attribute in attributes { not context.spells_attribute(attribute.name.bytes, xsi_nil) }
}

// Whether each xsi:nil is a bool, and they all agree.
pub spec fn null_mark_is_clear(context: Context, attributes: [Attribute]) -> Bool {
  every attribute in attributes {
    if context.spells_attribute(attribute.name.bytes, xsi_nil) {
      spells_bool(attribute.value.bytes, is_marked_null(context, attributes))
    }
  }
}

// Whether the record has a field for just those slots that an attribute fills, with its value.
pub spec fn attributes_match(
  context: Context,
  slots: [AttributeSlot],
  attributes: [Attribute],
  record: Record,
) -> Bool {
  every slot in slots {
    attribute_matches(context, slot, attributes, record.get(slot.key))
  }
}

pub spec fn attribute_matches(
  context: Context,
  slot: AttributeSlot,
  attributes: [Attribute],
  field: Value?,
) -> Bool {
  named = attributes_named(context, attributes, slot.name)
  value = field else return named.is_empty()
  named.size == 1 and spells_value(context, slot.scalar, named[0].value.bytes, value)
}

// An xsi:type in a record is the name that its element's resolves to, whatever the prefixes are.
// `tree_matches` asks `attribute_matches` of each attribute, so this holds at every depth.
pub proof fn xsi_type_is_resolved(
  context: Context,
  slot: AttributeSlot,
  attributes: [Attribute],
  value: Value,
) {
  require slot.name == xsi_type, attribute_matches(context, slot, attributes, value)
  claim value is :name(name)
    and every attribute in attributes_named(context, attributes, xsi_type) {
      context.spells_element(trimmed(attribute.value.bytes), name)
    }
}

pub spec fn attributes_named(context: Context, attributes: [Attribute], name: Name) -> [Attribute] {
  attributes.filter(attribute => context.spells_attribute(attribute.name.bytes, name))
}

// Whether every attribute that's data has a slot.
pub spec fn attributes_are_described(
  context: Context,
  slots: [AttributeSlot],
  attributes: [Attribute],
) -> Bool {
  every attribute in attributes {
    written = attribute.name.bytes
    is_declaration(written)
      or context.spells_attribute(written, xsi_nil)
      or context.spells_attribute(written, xsi_location)
      or context.spells_attribute(written, xsi_bare_location)
      or any slot in slots { context.spells_attribute(written, slot.name) }
  }
}

// The same, with no exceptions.
pub spec fn all_have_slots(
  context: Context,
  slots: [AttributeSlot],
  attributes: [Attribute],
) -> Bool {
  every attribute in attributes {
    any slot in slots { context.spells_attribute(attribute.name.bytes, slot.name) }
  }
}
