// Writes the content that a shape keeps without describing it. kept.stet explains the terms.

part of write

// Writes the list in which a described element keeps the attributes that have no slot.
fn Writer.other_attributes(edit self, slots: [AttributeSlot], field: Value) -> List<Attribute>
    fails Error {
  claim if succeeds { are_xml_attributes(result) }
  claim if succeeds { field is :list(_) and declares_nothing(result) }
  claim every context: Context {
    if succeeds and @prefixes.hold_in(context) and field is :list(given) {
      other_attributes_match(context, slots, result, given)
        and every attribute in result { is_other_attribute(context, slots, attribute) }
    }
  }

  :list(items) = field else fail Error { problem: :expected(:list) }

  var attributes = List<Attribute>(), seen = Set<Name>()
  for at, item in items {
    invariant every each in items[..at] {
      each is :kept_attribute(earlier) and seen.has(earlier.name)
    }

    invariant every context: Context {
      if @prefixes.hold_in(context) {
        other_attributes_match(context, slots, attributes, items[..at])
          and every each in attributes { is_other_attribute(context, slots, each) }
      }
    }

    attribute = @kept_attribute(as_other_attribute(slots, item), edit seen) catch e {
      fail e.inside("[{at}]")
    }

    attributes.push(attribute)
  }

  attributes
}

// Returns the attribute that an item holds, unless reading would take it for a field or a null.
fn as_other_attribute(slots: [AttributeSlot], item: Value) -> read KeptAttribute fails Error {
  from item

  :kept_attribute(kept) = item else fail Error { problem: :expected(:kept_attribute) }
  if kept.name == nil_name { fail Error { problem: :reserved_attribute(kept.name) } }
  if slots.any(slot => slot.name == kept.name) {
    fail Error { problem: :described_name(kept.name) }
  }

  kept
}

fn Writer.kept_attribute(edit self, kept: KeptAttribute, edit seen: Set<Name>) -> Attribute
    fails Error {
  claim if succeeds { is_xml_attribute(result) }
  claim if succeeds { not is_declaration(result.name.bytes) }
  claim if succeeds {
    not (old seen).has(kept.name) and seen.has(kept.name) and seen.has_all(old seen)
  }

  claim every context: Context {
    if succeeds and @prefixes.hold_in(context) { kept_attribute_matches(context, result, kept) }
  }

  if would_declare(kept.name) { fail Error { problem: :reserved_attribute(kept.name) } }
  check_name(kept.name, @max_namespace_size)
  check_unseen(kept.name, edit seen)

  name = @prefixes.attribute_name(kept.name)
  value = scalar_of(kept.name).write(kept.value, edit @prefixes, @max_namespace_size)
  Attribute { name, value }
}

fn would_declare(attribute: Name) -> Bool {
  attribute.namespace == xmlns_namespace
    or (attribute.namespace.is_empty() and attribute.local == "xmlns")
}

// Writes the list in which a described element keeps the children that have no slot. The depth is
// theirs.
fn Writer.other_children(edit self, slots: [ChildSlot], field: Value, depth: Int) -> List<Node>
    fails Error | TooDeep {
  claim if succeeds { are_xml_nodes(result) }
  claim if succeeds { field is :list(_) }
  claim every context: Context {
    if succeeds and @prefixes.hold_in(context) and field is :list(given) {
      other_children_match(context, slots, result, given, is_joined: false)
        and all_lack_slots(context, slots, result)
    }
  }

  :list(items) = field else fail Error { problem: :expected(:list) }

  var children = List<Node>()
  for at, item in items {
    invariant @prefixes.extends(old @prefixes)
    invariant every context: Context {
      if @prefixes.hold_in(context) {
        other_children_match(context, slots, children, items[..at], is_joined: false)
          and all_lack_slots(context, slots, children)
      }
    }

    child = @other_child(slots, item, depth) catch Error(e) { fail e.inside("[{at}]") }
    children.push(:element(child))
  }

  children
}

fn Writer.other_child(edit self, slots: [ChildSlot], item: Value, depth: Int) -> Element
    fails Error | TooDeep {
  claim if succeeds { is_xml_element(result) }
  claim if succeeds { declares_nothing(result.attributes) }
  claim every context: Context {
    if succeeds and @prefixes.hold_in(context) {
      has_no_slot(context, slots, result)
        and other_child_matches(context.enter(result.attributes), result, item, is_joined: false)
    }
  }

  :kept_element(kept) = item else fail Error { problem: :expected(:kept_element) }
  if slots.any(slot => slot.name == kept.name) {
    fail Error { problem: :described_name(kept.name) }
  }

  @kept_element(kept.value, depth)
}

fn Writer.kept_element(edit self, kept: KeptElement, depth: Int) -> Element fails Error | TooDeep {
  claim if succeeds { is_xml_element(result) }
  claim if succeeds { declares_nothing(result.attributes) }
  claim every context: Context {
    if succeeds and @prefixes.hold_in(context) {
      kept_element_matches(context.enter(result.attributes), result, kept, is_joined: false)
    }
  }

  check_depth(depth)
  check_name(kept.name, @max_namespace_size)
  name = @prefixes.element_name(kept.name)
  attributes = @kept_attributes(kept.attributes)
  children = @kept_nodes(kept.children, depth + 1)
  Element { name, attributes, children }
}

fn Writer.kept_attributes(edit self, items: [KeptAttribute]) -> List<Attribute> fails Error {
  claim if succeeds { are_xml_attributes(result) }
  claim if succeeds { declares_nothing(result) }
  claim every context: Context {
    if succeeds and @prefixes.hold_in(context) { kept_attributes_match(context, result, items) }
  }

  var attributes = List<Attribute>(), seen = Set<Name>()
  for at, kept in items {
    invariant every earlier in items[..at] { seen.has(earlier.name) }

    attribute = @kept_attribute(kept, edit seen) catch e { fail e.inside("attributes[{at}]") }
    attributes.push(attribute)
  }

  attributes
}

fn Writer.kept_nodes(edit self, pieces: [KeptNode], depth: Int) -> List<Node>
    fails Error | TooDeep {
  claim if succeeds { are_xml_nodes(result) }
  claim if succeeds { kept_runs_match(result, pieces) }
  claim every context: Context {
    if succeeds and @prefixes.hold_in(context) {
      kept_children_match(context, result, pieces, is_joined: false)
    }
  }

  var children = List<Node>(), run = ""
  for at, piece in pieces {
    spec seen = pieces[..at]
    spec gap = count_children(children)

    invariant @prefixes.extends(old @prefixes) and gap == kept_elements_in(seen).size
    invariant are_xml_nodes(children) and is_xml_text(run.bytes)
    invariant run == run_in_kept(seen, gap) and run_in_nodes(children, gap).is_empty()
    invariant every earlier in 0..gap {
      run_in_kept(seen, earlier) == run_in_nodes(children, earlier)
    }

    invariant every context: Context {
      if @prefixes.hold_in(context) {
        kept_children_match(context, children, seen, is_joined: false)
      }
    }

    match piece {
      :text(text) => {
        check_characters(text) catch e { fail e.inside("children[{at}]") }
        run.add(text)
      }
      :element(kept) => {
        push_text(edit children, replace(edit run, ""))
        child = @kept_element(kept, depth) catch Error(e) { fail e.inside("children[{at}]") }
        children.push(:element(child))
      }
    }
  }

  push_text(edit children, run)
  children
}
