// Says what kept content stands for, at every depth.

import ../plan { AttributeSlot, ChildSlot }
import ../tree { Attribute, Element, Node }
import ../value { KeptAttribute, KeptElement, KeptNode, Value }
import ./leaves { spells_value, xsi_nil, xsi_type }
import ./matching { children_in, is_named, weight }
import ./names { Context, is_declaration }
import ./pieces { count_children, run_in_nodes }

// The list has the attributes of a described element that have no slot, in the tree's order.
pub spec fn other_attributes_match(
  context: Context,
  slots: [AttributeSlot],
  attributes: [Attribute],
  items: [Value],
) -> Bool {
  others = other_attributes(context, slots, attributes)
  others.size == items.size and other_names_differ(items) and every at, attribute in others {
    items[at] is :kept_attribute(kept) and kept_attribute_matches(context, attribute, kept)
  }
}

pub spec fn other_attributes(
  context: Context,
  slots: [AttributeSlot],
  attributes: [Attribute],
) -> [Attribute] {
  attributes.filter(attribute => is_other_attribute(context, slots, attribute))
}

pub spec fn is_other_attribute(
  context: Context,
  slots: [AttributeSlot],
  attribute: Attribute,
) -> Bool {
  written = attribute.name.bytes
  not is_declaration(written)
    and not context.spells_attribute(written, xsi_nil)
    and every slot in slots { not context.spells_attribute(written, slot.name) }
}

pub spec fn other_names_differ(items: [Value]) -> Bool {
  every i in 0..items.size {
    every j in 0..i {
      if items[i] is :kept_attribute(a) and items[j] is :kept_attribute(b) { a.name != b.name }
    }
  }
}

// An xsi:type holds the name that it resolves to, and any other attribute its exact text.
pub spec fn kept_attribute_matches(
  context: Context,
  attribute: Attribute,
  kept: KeptAttribute,
) -> Bool {
  context.spells_attribute(attribute.name.bytes, kept.name)
    and if kept.name == xsi_type {
      spells_value(context, :name, attribute.value.bytes, kept.value)
    } else {
      kept.value is :text(text) and text == attribute.value
    }
}

// The list has the children of a described element that have no slot, in the tree's order.
pub spec fn other_children_match(
  context: Context,
  slots: [ChildSlot],
  nodes: [Node],
  items: [Value],
  is_joined: Bool,
) -> Bool {
  others = other_children(context, slots, nodes)
  others.size == items.size and every at, node in others {
    node is :element(child)
      and other_child_matches(context.enter(child.attributes), child, items[at], is_joined)
  }
}

pub spec fn other_children(context: Context, slots: [ChildSlot], nodes: [Node]) -> [Node] {
  nodes.filter(node => node is :element(child) and has_no_slot(context, slots, child))
}

pub spec fn has_no_slot(outer: Context, slots: [ChildSlot], child: Element) -> Bool {
  every slot in slots { not is_named(outer, child, slot.name) }
}

pub spec fn all_lack_slots(context: Context, slots: [ChildSlot], nodes: [Node]) -> Bool {
  every node in nodes {
    node is :element(child) and has_no_slot(context, slots, child)
  }
}

// Here and below, the context is the one inside the element.
pub spec fn other_child_matches(
  context: Context,
  child: Element,
  item: Value,
  is_joined: Bool,
) -> Bool {
  item is :kept_element(kept) and kept_element_matches(context, child, kept.value, is_joined)
}

pub spec fn kept_element_matches(
  context: Context,
  element: Element,
  kept: KeptElement,
  is_joined: Bool,
) -> Bool {
  decreases (weight(element.children), 1)

  context.spells_element(element.name.bytes, kept.name)
    and kept_attributes_match(context, element.attributes, kept.attributes)
    and kept_runs_match(element.children, kept.children)
    and (not is_joined or kept_text_is_joined(kept.children))
    and kept_children_match(context, element.children, kept.children, is_joined)
}

// A kept element has every attribute but the declarations, in the tree's order.
pub spec fn kept_attributes_match(
  context: Context,
  attributes: [Attribute],
  items: [KeptAttribute],
) -> Bool {
  given = attributes.filter(attribute => not is_declaration(attribute.name.bytes))
  given.size == items.size
    and kept_names_differ(items)
    and every at, attribute in given { kept_attribute_matches(context, attribute, items[at]) }
}

pub spec fn kept_names_differ(items: [KeptAttribute]) -> Bool {
  every i in 0..items.size {
    every j in 0..i { items[i].name != items[j].name }
  }
}

// The pieces that aren't text are the tree's children, one for one and in the same order.
pub spec fn kept_children_match(
  context: Context,
  nodes: [Node],
  pieces: [KeptNode],
  is_joined: Bool,
) -> Bool {
  decreases (weight(nodes), 0)

  children = children_in(nodes)
  elements = kept_elements_in(pieces)
  children.size == elements.size and every at, child in children {
    elements[at] is :element(kept)
      and kept_element_matches(context.enter(child.attributes), child, kept, is_joined)
  }
}

pub spec fn kept_elements_in(pieces: [KeptNode]) -> [KeptNode] {
  pieces.filter(piece => piece is :element(_))
}

// Whether the text in each gap between the children is exactly the tree's.
pub spec fn kept_runs_match(nodes: [Node], pieces: [KeptNode]) -> Bool {
  every gap in 0..=count_children(nodes) { run_in_kept(pieces, gap) == run_in_nodes(nodes, gap) }
}

// Returns all the text that has exactly `gap` elements before it.
pub spec fn run_in_kept(pieces: [KeptNode], gap: Int) -> [u8] {
  claim if gap > kept_elements_in(pieces).size { result.is_empty() }

  last = pieces.last() else return []
  earlier = pieces[..pieces.size - 1]
  run_in_kept(earlier, gap)
    + if last is :text(text) and kept_elements_in(earlier).size == gap { text.bytes } else { [] }
}

// Whether no piece of text is empty, or beside another.
pub spec fn kept_text_is_joined(pieces: [KeptNode]) -> Bool {
  every at, piece in pieces {
    if piece is :text(text) {
      not text.is_empty() and (at == 0 or pieces[at - 1] is not :text(_))
    }
  }
}

// Nothing that a shape keeps has a name that it describes, and so none of it could fill a field.
// `tree_matches` asks these relations of each shape that keeps, so this holds at every depth.
pub proof fn described_attributes_are_not_kept(
  context: Context,
  slots: [AttributeSlot],
  attributes: [Attribute],
  items: [Value],
) {
  require other_attributes_match(context, slots, attributes, items)
  claim every item in items {
    item is :kept_attribute(kept)
      and kept.name != xsi_nil
      and every slot in slots { slot.name != kept.name }
  }
}

pub proof fn described_children_are_not_kept(
  context: Context,
  slots: [ChildSlot],
  nodes: [Node],
  items: [Value],
  is_joined: Bool,
) {
  require other_children_match(context, slots, nodes, items, is_joined)
  claim every item in items {
    item is :kept_element(kept) and every slot in slots { slot.name != kept.name }
  }
}
