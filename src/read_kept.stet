// Reads the content that a shape keeps without describing it. kept.stet explains the terms.

part of read

// Returns the attributes of a described element that have no slot, in the tree's order.
fn Reader.other_attributes(
  self,
  slots: [AttributeSlot],
  attributes: [Attribute],
  scope: Scope,
) -> List<Value> fails Error {
  claim if succeeds {
    other_attributes_match(scope.context, slots, attributes, result)
  }

  var items = List<Value>(), seen = Set<Name>()
  for attribute in attributes {
    invariant every item in items { item is :kept_attribute(earlier) and seen.has(earlier.name) }

    if declared_prefix(attribute) is not none { continue }

    name = scope.attribute_name(attribute.name)
    if name.is_same(nil_name) or slots.any(slot => name.is_same(slot.name)) { continue }

    kept = @kept_attribute(attribute, scope, edit seen) catch e { fail e.inside("[{items.size}]") }
    items.push(:kept_attribute(kept))
  }

  items
}

fn Reader.kept_attribute(
  self,
  attribute: Attribute,
  scope: Scope,
  edit seen: Set<Name>,
) -> KeptAttribute fails Error {
  claim if succeeds and not is_declaration(attribute.name.bytes) {
    kept_attribute_matches(scope.context, attribute, result)
  }

  claim if succeeds {
    not (old seen).has(result.name) and seen.has(result.name) and seen.has_all(old seen)
  }

  name = read_name(scope.attribute_name(attribute.name), attribute.name, @max_namespace_size)
  check_unseen(name, edit seen)
  value = scalar_of(name).read(attribute.value, scope, @max_namespace_size)
  KeptAttribute { name, value }
}

// Returns the children of a described element that have no slot, in the tree's order.
fn Reader.other_children(
  self,
  slots: [ChildSlot],
  nodes: [Node],
  scope: Scope,
  depth: Int,
) -> List<Value> fails Error | TooDeep {
  claim if succeeds {
    other_children_match(scope.context, slots, nodes, result, is_joined: true)
  }

  var items = List<Value>()
  for done, node in nodes {
    invariant other_children_match(scope.context, slots, nodes[..done], items, is_joined: true)

    :element(child) = node else continue
    inner = scope.enter(child.attributes)
    name = inner.element_name(child.name)
    if slots.any(slot => name.is_same(slot.name)) { continue }

    item = @other_child(child, inner, depth) catch Error(e) { fail e.inside("[{items.size}]") }
    items.push(item)
  }

  items
}

fn Reader.other_child(self, child: Element, scope: Scope, depth: Int) -> Value
    fails Error | TooDeep {
  claim if succeeds {
    other_child_matches(scope.context, child, result, is_joined: true)
  }

  :kept_element(Box.of(@kept_element(child, scope, depth)))
}

fn Reader.kept_element(self, element: Element, scope: Scope, depth: Int) -> KeptElement
    fails Error | TooDeep {
  claim if succeeds {
    kept_element_matches(scope.context, element, result, is_joined: true)
  }

  check_depth(depth)
  name = read_name(scope.element_name(element.name), element.name, @max_namespace_size)
  attributes = @kept_attributes(element.attributes, scope)
  children = @kept_nodes(element.children, scope, depth + 1)
  KeptElement { name, attributes, children }
}

fn Reader.kept_attributes(self, attributes: [Attribute], scope: Scope) -> List<KeptAttribute>
    fails Error {
  claim if succeeds { kept_attributes_match(scope.context, attributes, result) }

  var items = List<KeptAttribute>(), seen = Set<Name>()
  for attribute in attributes {
    invariant every earlier in items { seen.has(earlier.name) }

    if declared_prefix(attribute) is not none { continue }

    kept = @kept_attribute(attribute, scope, edit seen) catch e {
      fail e.inside("attributes[{items.size}]")
    }

    items.push(kept)
  }

  items
}

// Each run of text is one piece, however the parser split it, and no piece of text is empty.
fn Reader.kept_nodes(self, nodes: [Node], scope: Scope, depth: Int) -> List<KeptNode>
    fails Error | TooDeep {
  claim if succeeds {
    kept_runs_match(nodes, result) and kept_text_is_joined(result)
  }

  claim if succeeds {
    kept_children_match(scope.context, nodes, result, is_joined: true)
  }

  var pieces = List<KeptNode>(), run = ""
  for done, node in nodes {
    spec seen = nodes[..done]
    spec gap = count_children(seen)

    invariant kept_children_match(scope.context, seen, pieces, is_joined: true)
    invariant run == run_in_nodes(seen, gap) and run_in_kept(pieces, gap).is_empty()
    invariant kept_text_is_joined(pieces) and pieces.last() is not some(:text(_))
    invariant every earlier in 0..gap {
      run_in_kept(pieces, earlier) == run_in_nodes(seen, earlier)
    }

    match node {
      :text(text) => {
        check_characters(text) catch e { fail e.inside("children[{pieces.size}]") }
        run.add(text)
      }
      :element(child) => {
        push_kept_text(edit pieces, replace(edit run, ""))
        kept = @kept_element(child, scope.enter(child.attributes), depth) catch Error(e) {
          fail e.inside("children[{pieces.size}]")
        }

        pieces.push(:element(kept))
      }
    }
  }

  push_kept_text(edit pieces, run)
  pieces
}

fn push_kept_text(edit pieces: List<KeptNode>, take text: Text) {
  if not text.is_empty() { pieces.push(:text(text)) }
}
