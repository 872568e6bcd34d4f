// Says when a tree and a record stand for each other, at every depth.

import ../plan { AttributeSlot, ChildSlot, Layout, OtherSlot, Plan }
import ../tree { Attribute, Element, Name, Node }
import ../value { Record, Value }
import ./counts { is_as_declared }
import ./keeping { has_no_slot, other_attributes_match, other_child_matches, other_children_match }
import ./leaves {
  attributes_are_described, attributes_match, is_marked_null, null_mark_is_clear, text_is_blank,
  text_matches,
}
import ./names { Context }
import ./pieces { count_children, counts_are_allowed, runs_match, text_is_joined, without_text }
import ./slots { is_key_of }

// What stays the same all the way down a tree.
pub spec data Rules { layouts: List<Layout>, may_skip: Bool = false, is_joined: Bool = false }

// With `may_skip`, the tree may have attributes and children that are neither described nor kept.
// With `is_joined`, the record has each run of mixed or kept text as one piece, and no empty one.
pub spec fn tree_matches(
  plan: Plan,
  root: Element,
  record: Record,
  may_skip: Bool,
  is_joined: Bool,
) -> Bool {
  rules = Rules { layouts: plan.layouts, may_skip, is_joined }
  context = Context {}.enter(root.attributes)
  context.spells_element(root.name.bytes, plan.root)
    and null_mark_is_clear(context, root.attributes)
    and not is_marked_null(context, root.attributes)
    and plan.layouts.get(plan.root_layout) is some(layout)
    and head_matches(
      rules, context, layout.attributes, layout.other_attributes, root.attributes, record,
    )
    and body_matches(rules, context, layout, root.children, record)
}

// The key is for the attributes that have no slot, if they're kept.
pub spec fn head_matches(
  rules: Rules,
  context: Context,
  slots: [AttributeSlot],
  other_key: Text?,
  attributes: [Attribute],
  record: Record,
) -> Bool {
  attributes_match(context, slots, attributes, record) and match other_key {
    none => rules.may_skip or attributes_are_described(context, slots, attributes)
    some(key) => record.get(key) is some(:list(items))
      and other_attributes_match(context, slots, attributes, items)
  }
}

pub spec fn body_matches(
  rules: Rules,
  context: Context,
  layout: Layout,
  nodes: [Node],
  record: Record,
) -> Bool {
  decreases (weight(nodes), 3)

  if not keys_are_described(layout, record) { return false }
  if not has_required_attributes(layout, record) { return false }

  match layout.body {
    :elements => text_is_blank(nodes) and fields_match(rules, context, layout, nodes, record)
    :text(key, scalar) =>
      record.get(key) is some(value) and text_matches(context, scalar, nodes, value)
    :mixed(key, rule) => record.get(key) is some(:list(pieces))
      and counts_are_allowed(layout.children, pieces)
      and runs_match(rule, nodes, pieces)
      and (not rules.is_joined or text_is_joined(pieces))
      and pieces_match(rules, context, layout.children, layout.other_children, nodes, pieces)
  }
}

// Whether the children of an `:elements` body stand for its fields, including any that it keeps.
pub spec fn fields_match(
  rules: Rules,
  context: Context,
  layout: Layout,
  nodes: [Node],
  record: Record,
) -> Bool {
  decreases (weight(nodes), 2)

  others_match(rules, context, layout, nodes, record) and every slot in layout.children {
    field_matches(rules, context, slot, nodes, record.get(slot.key))
  }
}

// Whether the children of an `:elements` body that have no slot are all accounted for.
pub spec fn others_match(
  rules: Rules,
  context: Context,
  layout: Layout,
  nodes: [Node],
  record: Record,
) -> Bool {
  other = layout.other_children
    else return rules.may_skip or children_have_slots(context, layout.children, nodes)

  record.get(other.key) is some(:list(items))
    and other_children_match(context, layout.children, nodes, items, rules.is_joined)
}

// The field is none if the record lacks it.
pub spec fn field_matches(
  rules: Rules,
  context: Context,
  slot: ChildSlot,
  nodes: [Node],
  field: Value?,
) -> Bool {
  decreases (weight(nodes), 1)

  is_as_declared(slot.occurs, field) and items_match(rules, context, slot, nodes, items_in(field))
}

// The items are the children that have the slot's resolved name, in the tree's order, and no
// others.
pub spec fn items_match(
  rules: Rules,
  context: Context,
  slot: ChildSlot,
  nodes: [Node],
  items: [Value],
) -> Bool {
  decreases (weight(nodes), 0)

  children = children_named(context, nodes, slot.name)
  children.size == items.size and every at, child in children {
    child_matches(rules, context.enter(child.attributes), slot, child, items[at])
  }
}

// The pieces that aren't text are the tree's children, one for one and in the same order.
pub spec fn pieces_match(
  rules: Rules,
  context: Context,
  slots: [ChildSlot],
  other: OtherSlot?,
  nodes: [Node],
  pieces: [Value],
) -> Bool {
  decreases (weight(nodes), 0)

  children = children_in(nodes)
  keyed = without_text(pieces)
  children.size == keyed.size and every at, child in children {
    piece_matches(rules, context, slots, other, child, keyed[at])
  }
}

// A piece has the key of the slot that has its child's resolved name. It's only kept if no slot
// has.
pub spec fn piece_matches(
  rules: Rules,
  outer: Context,
  slots: [ChildSlot],
  other: OtherSlot?,
  child: Element,
  piece: Value,
) -> Bool {
  decreases (weight(child.children), 5)

  :element(key, value) = piece else return false
  if other is some(keeper) and keeper.key == key {
    return has_no_slot(outer, slots, child)
      and other_child_matches(outer.enter(child.attributes), child, value, rules.is_joined)
  }

  any slot in slots {
    slot.key == key
      and is_named(outer, child, slot.name)
      and child_matches(rules, outer.enter(child.attributes), slot, child, value)
  }
}

// A value is null just when its element is marked so. The context is the one inside the child.
pub spec fn child_matches(
  rules: Rules,
  context: Context,
  slot: ChildSlot,
  child: Element,
  value: Value,
) -> Bool {
  decreases (weight(child.children), 4)

  if not null_mark_is_clear(context, child.attributes) { return false }

  attributes = attribute_slots(rules.layouts, slot)
  other_key = other_attributes_key(rules.layouts, slot)
  if is_marked_null(context, child.attributes) {
    return value is :null(record)
      and slot.is_nullable
      and count_children(child.children) == 0
      and text_is_blank(child.children)
      and head_matches(rules, context, attributes, other_key, child.attributes, record)
      and every key, _ in record {
        other_key == key or attributes.any(attribute => attribute.key == key)
      }
  }

  match slot.holds {
    :scalar(scalar) => text_matches(context, scalar, child.children, value)
      and (rules.may_skip or attributes_are_described(context, [], child.attributes))
    :layout(at) => rules.layouts.get(at) is some(layout)
      and value is :record(record)
      and head_matches(rules, context, attributes, other_key, child.attributes, record)
      and body_matches(rules, context, layout, child.children, record)
  }
}

pub spec fn keys_are_described(layout: Layout, record: Record) -> Bool {
  every key, _ in record {
    layout.other_attributes == key
      or is_key_of(layout.attributes, layout.children, layout.other_children, layout.body, key)
  }
}

pub spec fn has_required_attributes(layout: Layout, record: Record) -> Bool {
  every slot in layout.attributes { slot.is_optional or record.has(slot.key) }
}

pub spec fn attribute_slots(layouts: [Layout], slot: ChildSlot) -> [AttributeSlot] {
  if slot.holds is :layout(at) and layouts.get(at) is some(layout) { layout.attributes } else { [] }
}

pub spec fn other_attributes_key(layouts: [Layout], slot: ChildSlot) -> Text? {
  if slot.holds is :layout(at) and layouts.get(at) is some(layout) {
    layout.other_attributes
  } else {
    none
  }
}

// A child's own declarations count for its name.
pub spec fn is_named(outer: Context, child: Element, name: Name) -> Bool {
  outer.enter(child.attributes).spells_element(child.name.bytes, name)
}

pub spec fn children_have_slots(context: Context, slots: [ChildSlot], nodes: [Node]) -> Bool {
  every node in nodes {
    if node is :element(child) {
      any slot in slots { is_named(context, child, slot.name) }
    }
  }
}

pub spec fn children_in(nodes: [Node]) -> [Element] {
  claim result.size == count_children(nodes)
  claim every child in result { weight(child.children) < weight(nodes) }

  last = nodes.last() else return []
  earlier = children_in(nodes[..nodes.size - 1])
  if last is :element(child) { earlier + [child] } else { earlier }
}

pub spec fn children_named(context: Context, nodes: [Node], name: Name) -> [Element] {
  claim every child in result { weight(child.children) < weight(nodes) }

  last = nodes.last() else return []
  earlier = children_named(context, nodes[..nodes.size - 1], name)
  if last is :element(child) and is_named(context, child, name) {
    earlier + [child]
  } else {
    earlier
  }
}

pub spec fn items_in(field: Value?) -> [Value] {
  match field {
    none => []
    some(:list(items)) => items
    some(value) => [value]
  }
}

// The number of elements at any depth. It only shows that the recursion above ends.
pub spec fn weight(nodes: [Node]) -> Int {
  claim result >= 0

  nodes.sum(node => if node is :element(child) { 1 + weight(child.children) } else { 0 })
}
