// Says when a tree and a record stand for each other, at every depth.

import ../description { is_as_declared }
import ../plan { AttributeSlot, ChildSlot, Layout, Plan }
import ../tree { Element, Name, Node }
import ../value { Record, Value }
import ./leaves { attributes_match, is_marked_null, text_matches }
import ./names { Context }
import ./pieces { count_children, counts_are_allowed, runs_match, without_text }

pub spec fn tree_matches(plan: Plan, root: Element, record: Record) -> Bool {
  context = Context {}.enter(root.attributes)
  context.spells_element(root.name.bytes, plan.root)
    and not is_marked_null(context, root.attributes)
    and plan.layouts.get(plan.root_layout) is some(layout)
    and attributes_match(context, layout.attributes, root.attributes, record)
    and body_matches(plan.layouts, context, layout, root.children, record)
}

pub spec fn body_matches(
  layouts: [Layout],
  context: Context,
  layout: Layout,
  nodes: [Node],
  record: Record,
) -> Bool {
  decreases (weight(nodes), 2)

  match layout.body {
    :elements => every slot in layout.children {
      field_matches(layouts, context, slot, nodes, record.get(slot.key))
    }
    :text(key, scalar) =>
      record.get(key) is some(value) and text_matches(context, scalar, nodes, value)
    :mixed(key, rule) => record.get(key) is some(:list(pieces))
      and counts_are_allowed(layout.children, pieces)
      and runs_match(rule, nodes, pieces)
      and pieces_match(layouts, context, layout.children, nodes, pieces)
  }
}

// The field is none if the record lacks it.
pub spec fn field_matches(
  layouts: [Layout],
  context: Context,
  slot: ChildSlot,
  nodes: [Node],
  field: Value?,
) -> Bool {
  decreases (weight(nodes), 1)

  is_as_declared(slot.occurs, field) and items_match(layouts, context, slot, nodes, items_in(field))
}

// The items are the children that have the slot's resolved name, in the tree's order, and no
// others.
pub spec fn items_match(
  layouts: [Layout],
  context: Context,
  slot: ChildSlot,
  nodes: [Node],
  items: [Value],
) -> Bool {
  decreases (weight(nodes), 0)

  children = children_named(context, nodes, slot.name)
  children.size == items.size and every at, child in children {
    child_matches(layouts, context.enter(child.attributes), slot, child, items[at])
  }
}

// The pieces that aren't text are the tree's children, one for one and in the same order.
pub spec fn pieces_match(
  layouts: [Layout],
  context: Context,
  slots: [ChildSlot],
  nodes: [Node],
  pieces: [Value],
) -> Bool {
  decreases (weight(nodes), 0)

  children = children_in(nodes)
  keyed = without_text(pieces)
  children.size == keyed.size
    and every at, child in children { piece_matches(layouts, context, slots, child, keyed[at]) }
}

// A piece has the key of the slot that has its child's resolved name.
pub spec fn piece_matches(
  layouts: [Layout],
  outer: Context,
  slots: [ChildSlot],
  child: Element,
  piece: Value,
) -> Bool {
  decreases (weight(child.children), 4)

  :element(key, value) = piece else return false
  any slot in slots {
    slot.key == key
      and is_named(outer, child, slot.name)
      and child_matches(layouts, outer.enter(child.attributes), slot, child, value)
  }
}

// A value is null just when its element is marked so. The context is the one inside the child.
pub spec fn child_matches(
  layouts: [Layout],
  context: Context,
  slot: ChildSlot,
  child: Element,
  value: Value,
) -> Bool {
  decreases (weight(child.children), 3)

  attributes = attribute_slots(layouts, slot)
  if is_marked_null(context, child.attributes) {
    return value is :null(record)
      and attributes_match(context, attributes, child.attributes, record)
  }

  match slot.holds {
    :scalar(scalar) => text_matches(context, scalar, child.children, value)
    :layout(at) => layouts.get(at) is some(layout)
      and value is :record(record)
      and attributes_match(context, attributes, child.attributes, record)
      and body_matches(layouts, context, layout, child.children, record)
  }
}

pub spec fn attribute_slots(layouts: [Layout], slot: ChildSlot) -> [AttributeSlot] {
  if slot.holds is :layout(at) and layouts.get(at) is some(layout) { layout.attributes } else { [] }
}

// A child's own declarations count for its name.
pub spec fn is_named(outer: Context, child: Element, name: Name) -> Bool {
  outer.enter(child.attributes).spells_element(child.name.bytes, name)
}

pub spec fn children_have_slots(context: Context, slots: [ChildSlot], nodes: [Node]) -> Bool {
  every node in nodes {
    if node is :element(child) {
      any slot in slots { is_named(context, child, slot.name) }
    }
  }
}

pub spec fn children_in(nodes: [Node]) -> [Element] {
  claim result.size == count_children(nodes)
  claim every child in result { weight(child.children) < weight(nodes) }

  last = nodes.last() else return []
  earlier = children_in(nodes[..nodes.size - 1])
  if last is :element(child) { earlier + [child] } else { earlier }
}

pub spec fn children_named(context: Context, nodes: [Node], name: Name) -> [Element] {
  claim every child in result { weight(child.children) < weight(nodes) }

  last = nodes.last() else return []
  earlier = children_named(context, nodes[..nodes.size - 1], name)
  if last is :element(child) and is_named(context, child, name) {
    earlier + [child]
  } else {
    earlier
  }
}

pub spec fn items_in(field: Value?) -> [Value] {
  match field {
    none => []
    some(:list(items)) => items
    some(value) => [value]
  }
}

// The number of elements at any depth. It only shows that the recursion above ends.
spec fn weight(nodes: [Node]) -> Int {
  claim result >= 0

  nodes.sum(node => if node is :element(child) { 1 + weight(child.children) } else { 0 })
}
