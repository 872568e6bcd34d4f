// Reads and writes the content that a shape keeps without describing it.

import ./characters { check_characters }
import ./errors { Error, max_nesting }
import ./plan { AttributeSlot, ChildSlot }
import ./scalar { Scalar, read_name }
import ./scope { Scope, declared_prefix, nil_name, type_name }
import ./spec/keeping {
  kept_attribute_matches, kept_attributes_match, kept_children_match, kept_element_matches,
  kept_runs_match, kept_text_is_joined, other_attributes_match, other_child_matches,
  other_children_match, run_in_kept,
}
import ./spec/names { is_declaration }
import ./spec/pieces { count_children, run_in_nodes }
import ./tree { Attribute, Element, Name, Node }
import ./value { KeptAttribute, KeptElement, KeptNode, Value }

// Only an xsi:type is known to hold a name, so a prefix in any other attribute is just text.
internal fn scalar_of(attribute: Name) -> Scalar {
  if attribute == type_name { :name } else { :text(:preserve) }
}

// Two prefixes for one namespace can hide a repeat from the parser.
internal fn check_unseen(name: Name, edit seen: Set<Name>) fails Error {
  if seen.has(name) { fail Error { problem: :duplicate_attribute(name) } }
  seen.add(name)
}

// The records around a kept element count toward its depth, so `max_depth` alone isn't enough.
internal fn check_depth(depth: Int) fails TooDeep {
  if depth > max_nesting { fail TooDeep {} }
}

// Returns the attributes of a described element that have no slot, in the tree's order.
internal fn read_other_attributes(
  slots: [AttributeSlot],
  attributes: [Attribute],
  scope: Scope,
  max_namespace_size: Size,
) -> List<Value> fails Error {
  claim if succeeds {
    other_attributes_match(scope.context, slots, attributes, result)
  }

  var items = List<Value>(), seen = Set<Name>()
  for attribute in attributes {
    invariant every item in items { item is :kept_attribute(earlier) and seen.has(earlier.name) }

    if declared_prefix(attribute) is not none { continue }

    name = scope.attribute_name(attribute.name)
    if name.is_same(nil_name) or slots.any(slot => name.is_same(slot.name)) { continue }

    kept = read_attribute(attribute, scope, edit seen, max_namespace_size) catch e {
      fail e.inside("[{items.size}]")
    }

    items.push(:kept_attribute(kept))
  }

  items
}

fn read_attribute(
  attribute: Attribute,
  scope: Scope,
  edit seen: Set<Name>,
  max_namespace_size: Size,
) -> KeptAttribute fails Error {
  claim if succeeds and not is_declaration(attribute.name.bytes) {
    kept_attribute_matches(scope.context, attribute, result)
  }

  claim if succeeds {
    not (old seen).has(result.name) and seen.has(result.name) and seen.has_all(old seen)
  }

  name = read_name(scope.attribute_name(attribute.name), attribute.name, max_namespace_size)
  check_unseen(name, edit seen)
  value = scalar_of(name).read(attribute.value, scope, max_namespace_size)
  KeptAttribute { name, value }
}

// Returns the children of a described element that have no slot, in the tree's order.
internal fn read_other_children(
  slots: [ChildSlot],
  nodes: [Node],
  scope: Scope,
  max_namespace_size: Size,
) -> List<Value> fails Error | TooDeep {
  claim if succeeds {
    other_children_match(scope.context, slots, nodes, result, is_joined: true)
  }

  var items = List<Value>()
  for done, node in nodes {
    invariant other_children_match(scope.context, slots, nodes[..done], items, is_joined: true)

    :element(child) = node else continue
    inner = scope.enter(child.attributes)
    name = inner.element_name(child.name)
    if slots.any(slot => name.is_same(slot.name)) { continue }

    item = read_other_child(child, inner, max_namespace_size) catch Error(e) {
      fail e.inside("[{items.size}]")
    }

    items.push(item)
  }

  items
}

// Here and below, the scope is the one inside the element.
internal fn read_other_child(child: Element, scope: Scope, max_namespace_size: Size) -> Value
    fails Error | TooDeep {
  claim if succeeds {
    other_child_matches(scope.context, child, result, is_joined: true)
  }

  :kept_element(Box.of(read_element(child, scope, max_namespace_size)))
}

fn read_element(element: Element, scope: Scope, max_namespace_size: Size) -> KeptElement
    fails Error | TooDeep {
  max_depth max_nesting
  claim if succeeds {
    kept_element_matches(scope.context, element, result, is_joined: true)
  }

  check_depth(scope.depth)
  name = read_name(scope.element_name(element.name), element.name, max_namespace_size)
  attributes = read_attributes(element.attributes, scope, max_namespace_size)
  children = read_children(element.children, scope, max_namespace_size)
  KeptElement { name, attributes, children }
}

fn read_attributes(
  attributes: [Attribute],
  scope: Scope,
  max_namespace_size: Size,
) -> List<KeptAttribute> fails Error {
  claim if succeeds { kept_attributes_match(scope.context, attributes, result) }

  var items = List<KeptAttribute>(), seen = Set<Name>()
  for attribute in attributes {
    invariant every earlier in items { seen.has(earlier.name) }

    if declared_prefix(attribute) is not none { continue }

    kept = read_attribute(attribute, scope, edit seen, max_namespace_size) catch e {
      fail e.inside("attributes[{items.size}]")
    }

    items.push(kept)
  }

  items
}

// Each run of text is one piece, however the parser split it, and no piece of text is empty.
fn read_children(nodes: [Node], scope: Scope, max_namespace_size: Size) -> List<KeptNode>
    fails Error | TooDeep {
  claim if succeeds {
    kept_runs_match(nodes, result) and kept_text_is_joined(result)
  }

  claim if succeeds {
    kept_children_match(scope.context, nodes, result, is_joined: true)
  }

  var pieces = List<KeptNode>(), run = ""
  for done, node in nodes {
    spec seen = nodes[..done]
    spec gap = count_children(seen)

    invariant kept_children_match(scope.context, seen, pieces, is_joined: true)
    invariant run == run_in_nodes(seen, gap) and run_in_kept(pieces, gap).is_empty()
    invariant kept_text_is_joined(pieces) and pieces.last() is not some(:text(_))
    invariant every earlier in 0..gap {
      run_in_kept(pieces, earlier) == run_in_nodes(seen, earlier)
    }

    match node {
      :text(text) => {
        check_characters(text) catch e { fail e.inside("children[{pieces.size}]") }
        run.add(text)
      }
      :element(child) => {
        push_kept_text(edit pieces, replace(edit run, ""))
        kept = read_element(
          child,
          scope.enter(child.attributes),
          max_namespace_size,
        ) catch Error(e) {
          fail e.inside("children[{pieces.size}]")
        }

        pieces.push(:element(kept))
      }
    }
  }

  push_kept_text(edit pieces, run)
  pieces
}

fn push_kept_text(edit pieces: List<KeptNode>, take text: Text) {
  if not text.is_empty() { pieces.push(:text(text)) }
}
