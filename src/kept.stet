// Reads and writes the content that a shape keeps without describing it.

import ./characters { check_characters }
import ./errors { Error, max_nesting }
import ./plan { AttributeSlot, ChildSlot }
import ./prefixes { Prefixes }
import ./scalar { Scalar, check_name, read_name }
import ./scope { Scope, declared_prefix, nil_name, type_name, xmlns_namespace }
import ./spec/keeping {
  all_lack_slots, has_no_slot, is_other_attribute, kept_attribute_matches, kept_attributes_match,
  kept_children_match, kept_element_matches, kept_elements_in, kept_runs_match, kept_text_is_joined,
  other_attributes_match, other_child_matches, other_children_match, run_in_kept,
}
import ./spec/names { Context, declares_nothing, is_declaration }
import ./spec/pieces { count_children, run_in_nodes }
import ./spec/xml_text {
  are_xml_attributes, are_xml_nodes, is_xml_attribute, is_xml_element, is_xml_text,
}
import ./tree { Attribute, Element, Name, Node, push_text }
import ./value { KeptAttribute, KeptElement, KeptNode, Value }

// Only an xsi:type is known to hold a name, so a prefix in any other attribute is just text.
fn scalar_of(attribute: Name) -> Scalar {
  if attribute == type_name { :name } else { :text(:preserve) }
}

// Two prefixes for one namespace can hide a repeat from the parser.
fn check_unseen(name: Name, edit seen: Set<Name>) fails Error {
  if seen.has(name) { fail Error { problem: :duplicate_attribute(name) } }
  seen.add(name)
}

// The records around a kept element count toward its depth, so `max_depth` alone isn't enough.
fn check_depth(depth: Int) fails TooDeep {
  if depth > max_nesting { fail TooDeep {} }
}

// Returns the attributes of a described element that have no slot, in the tree's order.
internal fn read_other_attributes(
  slots: [AttributeSlot],
  attributes: [Attribute],
  scope: Scope,
  max_namespace_size: Size,
) -> List<Value> fails Error {
  claim if succeeds {
    other_attributes_match(scope.context, slots, attributes, result)
  }

  var items = List<Value>(), seen = Set<Name>()
  for attribute in attributes {
    invariant every item in items { item is :kept_attribute(earlier) and seen.has(earlier.name) }

    if declared_prefix(attribute) is not none { continue }

    name = scope.attribute_name(attribute.name)
    if name.is_same(nil_name) or slots.any(slot => name.is_same(slot.name)) { continue }

    kept = read_attribute(attribute, scope, edit seen, max_namespace_size) catch e {
      fail e.inside("[{items.size}]")
    }

    items.push(:kept_attribute(kept))
  }

  items
}

fn read_attribute(
  attribute: Attribute,
  scope: Scope,
  edit seen: Set<Name>,
  max_namespace_size: Size,
) -> KeptAttribute fails Error {
  claim if succeeds and not is_declaration(attribute.name.bytes) {
    kept_attribute_matches(scope.context, attribute, result)
  }

  claim if succeeds {
    not (old seen).has(result.name) and seen.has(result.name) and seen.has_all(old seen)
  }

  name = read_name(scope.attribute_name(attribute.name), attribute.name, max_namespace_size)
  check_unseen(name, edit seen)
  value = scalar_of(name).read(attribute.value, scope, max_namespace_size)
  KeptAttribute { name, value }
}

// Returns the children of a described element that have no slot, in the tree's order.
internal fn read_other_children(
  slots: [ChildSlot],
  nodes: [Node],
  scope: Scope,
  max_namespace_size: Size,
) -> List<Value> fails Error | TooDeep {
  claim if succeeds {
    other_children_match(scope.context, slots, nodes, result, is_joined: true)
  }

  var items = List<Value>()
  for done, node in nodes {
    invariant other_children_match(scope.context, slots, nodes[..done], items, is_joined: true)

    :element(child) = node else continue
    inner = scope.enter(child.attributes)
    name = inner.element_name(child.name)
    if slots.any(slot => name.is_same(slot.name)) { continue }

    item = read_other_child(child, inner, max_namespace_size) catch Error(e) {
      fail e.inside("[{items.size}]")
    }

    items.push(item)
  }

  items
}

// Here and below, the scope is the one inside the element.
internal fn read_other_child(child: Element, scope: Scope, max_namespace_size: Size) -> Value
    fails Error | TooDeep {
  claim if succeeds {
    other_child_matches(scope.context, child, result, is_joined: true)
  }

  :kept_element(Box.of(read_element(child, scope, max_namespace_size)))
}

fn read_element(element: Element, scope: Scope, max_namespace_size: Size) -> KeptElement
    fails Error | TooDeep {
  max_depth max_nesting
  claim if succeeds {
    kept_element_matches(scope.context, element, result, is_joined: true)
  }

  check_depth(scope.depth)
  name = read_name(scope.element_name(element.name), element.name, max_namespace_size)
  attributes = read_attributes(element.attributes, scope, max_namespace_size)
  children = read_children(element.children, scope, max_namespace_size)
  KeptElement { name, attributes, children }
}

fn read_attributes(
  attributes: [Attribute],
  scope: Scope,
  max_namespace_size: Size,
) -> List<KeptAttribute> fails Error {
  claim if succeeds { kept_attributes_match(scope.context, attributes, result) }

  var items = List<KeptAttribute>(), seen = Set<Name>()
  for attribute in attributes {
    invariant every earlier in items { seen.has(earlier.name) }

    if declared_prefix(attribute) is not none { continue }

    kept = read_attribute(attribute, scope, edit seen, max_namespace_size) catch e {
      fail e.inside("attributes[{items.size}]")
    }

    items.push(kept)
  }

  items
}

// Each run of text is one piece, however the parser split it, and no piece of text is empty.
fn read_children(nodes: [Node], scope: Scope, max_namespace_size: Size) -> List<KeptNode>
    fails Error | TooDeep {
  claim if succeeds {
    kept_runs_match(nodes, result) and kept_text_is_joined(result)
  }

  claim if succeeds {
    kept_children_match(scope.context, nodes, result, is_joined: true)
  }

  var pieces = List<KeptNode>(), run = ""
  for done, node in nodes {
    spec seen = nodes[..done]
    spec gap = count_children(seen)

    invariant kept_children_match(scope.context, seen, pieces, is_joined: true)
    invariant run == run_in_nodes(seen, gap) and run_in_kept(pieces, gap).is_empty()
    invariant kept_text_is_joined(pieces) and pieces.last() is not some(:text(_))
    invariant every earlier in 0..gap {
      run_in_kept(pieces, earlier) == run_in_nodes(seen, earlier)
    }

    match node {
      :text(text) => {
        check_characters(text) catch e { fail e.inside("children[{pieces.size}]") }
        run.add(text)
      }
      :element(child) => {
        push_kept_text(edit pieces, replace(edit run, ""))
        kept = read_element(
          child,
          scope.enter(child.attributes),
          max_namespace_size,
        ) catch Error(e) {
          fail e.inside("children[{pieces.size}]")
        }

        pieces.push(:element(kept))
      }
    }
  }

  push_kept_text(edit pieces, run)
  pieces
}

fn push_kept_text(edit pieces: List<KeptNode>, take text: Text) {
  if not text.is_empty() { pieces.push(:text(text)) }
}

// Writes the list in which a described element keeps the attributes that have no slot.
internal fn write_other_attributes(
  slots: [AttributeSlot],
  field: Value,
  edit prefixes: Prefixes,
  max_namespace_size: Size,
) -> List<Attribute> fails Error {
  claim if succeeds { are_xml_attributes(result) }
  claim prefixes.extends(old prefixes)
  claim if succeeds { field is :list(_) and declares_nothing(result) }
  claim every context: Context {
    if succeeds and prefixes.hold_in(context) and field is :list(given) {
      other_attributes_match(context, slots, result, given)
        and every attribute in result { is_other_attribute(context, slots, attribute) }
    }
  }

  :list(items) = field else fail Error { problem: :expected(:list) }

  var attributes = List<Attribute>(), seen = Set<Name>()
  for at, item in items {
    invariant every each in items[..at] {
      each is :kept_attribute(earlier) and seen.has(earlier.name)
    }

    invariant every context: Context {
      if prefixes.hold_in(context) {
        other_attributes_match(context, slots, attributes, items[..at])
          and every each in attributes { is_other_attribute(context, slots, each) }
      }
    }

    attribute = write_attribute(
      other_attribute(slots, item),
      edit seen,
      edit prefixes,
      max_namespace_size,
    ) catch e {
      fail e.inside("[{at}]")
    }

    attributes.push(attribute)
  }

  attributes
}

// Returns the attribute that an item holds, unless reading would take it for a field or a null.
fn other_attribute(slots: [AttributeSlot], item: Value) -> read KeptAttribute fails Error {
  from item

  :kept_attribute(kept) = item else fail Error { problem: :expected(:kept_attribute) }
  if kept.name == nil_name { fail Error { problem: :reserved_attribute(kept.name) } }
  if slots.any(slot => slot.name == kept.name) {
    fail Error { problem: :described_name(kept.name) }
  }

  kept
}

fn write_attribute(
  kept: KeptAttribute,
  edit seen: Set<Name>,
  edit prefixes: Prefixes,
  max_namespace_size: Size,
) -> Attribute fails Error {
  claim if succeeds { is_xml_attribute(result) }
  claim prefixes.extends(old prefixes)
  claim if succeeds { not is_declaration(result.name.bytes) }
  claim if succeeds {
    not (old seen).has(kept.name) and seen.has(kept.name) and seen.has_all(old seen)
  }

  claim every context: Context {
    if succeeds and prefixes.hold_in(context) { kept_attribute_matches(context, result, kept) }
  }

  if would_declare(kept.name) { fail Error { problem: :reserved_attribute(kept.name) } }
  check_name(kept.name, max_namespace_size)
  check_unseen(kept.name, edit seen)

  name = prefixes.attribute_name(kept.name)
  value = scalar_of(kept.name).write(kept.value, edit prefixes, max_namespace_size)
  Attribute { name, value }
}

fn would_declare(attribute: Name) -> Bool {
  attribute.namespace == xmlns_namespace
    or (attribute.namespace.is_empty() and attribute.local == "xmlns")
}

// Writes the list in which a described element keeps the children that have no slot. The depth is
// theirs.
internal fn write_other_children(
  slots: [ChildSlot],
  field: Value,
  depth: Int,
  edit prefixes: Prefixes,
  max_namespace_size: Size,
) -> List<Node> fails Error | TooDeep {
  claim if succeeds { are_xml_nodes(result) }
  claim prefixes.extends(old prefixes)
  claim if succeeds { field is :list(_) }
  claim every context: Context {
    if succeeds and prefixes.hold_in(context) and field is :list(given) {
      other_children_match(context, slots, result, given, is_joined: false)
        and all_lack_slots(context, slots, result)
    }
  }

  :list(items) = field else fail Error { problem: :expected(:list) }

  var children = List<Node>()
  for at, item in items {
    invariant prefixes.extends(old prefixes)
    invariant every context: Context {
      if prefixes.hold_in(context) {
        other_children_match(context, slots, children, items[..at], is_joined: false)
          and all_lack_slots(context, slots, children)
      }
    }

    child = write_other_child(
      slots,
      item,
      depth,
      edit prefixes,
      max_namespace_size,
    ) catch Error(e) {
      fail e.inside("[{at}]")
    }

    children.push(:element(child))
  }

  children
}

internal fn write_other_child(
  slots: [ChildSlot],
  item: Value,
  depth: Int,
  edit prefixes: Prefixes,
  max_namespace_size: Size,
) -> Element fails Error | TooDeep {
  claim if succeeds { is_xml_element(result) }
  claim prefixes.extends(old prefixes)
  claim if succeeds { declares_nothing(result.attributes) }
  claim every context: Context {
    if succeeds and prefixes.hold_in(context) {
      has_no_slot(context, slots, result)
        and other_child_matches(context.enter(result.attributes), result, item, is_joined: false)
    }
  }

  :kept_element(kept) = item else fail Error { problem: :expected(:kept_element) }
  if slots.any(slot => slot.name == kept.name) {
    fail Error { problem: :described_name(kept.name) }
  }

  write_element(kept.value, depth, edit prefixes, max_namespace_size)
}

fn write_element(
  kept: KeptElement,
  depth: Int,
  edit prefixes: Prefixes,
  max_namespace_size: Size,
) -> Element fails Error | TooDeep {
  max_depth max_nesting
  claim if succeeds { is_xml_element(result) }
  claim prefixes.extends(old prefixes)
  claim if succeeds { declares_nothing(result.attributes) }
  claim every context: Context {
    if succeeds and prefixes.hold_in(context) {
      kept_element_matches(context.enter(result.attributes), result, kept, is_joined: false)
    }
  }

  check_depth(depth)
  check_name(kept.name, max_namespace_size)
  name = prefixes.element_name(kept.name)
  attributes = write_attributes(kept.attributes, edit prefixes, max_namespace_size)
  children = write_children(kept.children, depth + 1, edit prefixes, max_namespace_size)
  Element { name, attributes, children }
}

fn write_attributes(
  items: [KeptAttribute],
  edit prefixes: Prefixes,
  max_namespace_size: Size,
) -> List<Attribute> fails Error {
  claim if succeeds { are_xml_attributes(result) }
  claim prefixes.extends(old prefixes)
  claim if succeeds { declares_nothing(result) }
  claim every context: Context {
    if succeeds and prefixes.hold_in(context) { kept_attributes_match(context, result, items) }
  }

  var attributes = List<Attribute>(), seen = Set<Name>()
  for at, kept in items {
    invariant every earlier in items[..at] { seen.has(earlier.name) }

    attribute = write_attribute(kept, edit seen, edit prefixes, max_namespace_size) catch e {
      fail e.inside("attributes[{at}]")
    }

    attributes.push(attribute)
  }

  attributes
}

fn write_children(
  pieces: [KeptNode],
  depth: Int,
  edit prefixes: Prefixes,
  max_namespace_size: Size,
) -> List<Node> fails Error | TooDeep {
  claim if succeeds { are_xml_nodes(result) }
  claim prefixes.extends(old prefixes)
  claim if succeeds { kept_runs_match(result, pieces) }
  claim every context: Context {
    if succeeds and prefixes.hold_in(context) {
      kept_children_match(context, result, pieces, is_joined: false)
    }
  }

  var children = List<Node>(), run = ""
  for at, piece in pieces {
    spec seen = pieces[..at]
    spec gap = count_children(children)

    invariant prefixes.extends(old prefixes) and gap == kept_elements_in(seen).size
    invariant are_xml_nodes(children) and is_xml_text(run.bytes)
    invariant run == run_in_kept(seen, gap) and run_in_nodes(children, gap).is_empty()
    invariant every earlier in 0..gap {
      run_in_kept(seen, earlier) == run_in_nodes(children, earlier)
    }

    invariant every context: Context {
      if prefixes.hold_in(context) {
        kept_children_match(context, children, seen, is_joined: false)
      }
    }

    match piece {
      :text(text) => {
        check_characters(text) catch e { fail e.inside("children[{at}]") }
        run.add(text)
      }
      :element(kept) => {
        push_text(edit children, replace(edit run, ""))
        child = write_element(kept, depth, edit prefixes, max_namespace_size) catch Error(e) {
          fail e.inside("children[{at}]")
        }

        children.push(:element(child))
      }
    }
  }

  push_text(edit children, run)
  children
}
