// Reads a tree into a record.

part read_kept

import ./characters { check_characters }
import ./checks { check_count, check_depth, check_required_attributes }
import ./errors { Error }
import ./kept { check_unseen, scalar_of }
import ./plan { AttributeSlot, ChildSlot, Layout, OtherSlot, Plan }
import ./scalar { read_bool, read_name }
import ./scope { NameView, Scope, declared_prefix, nil_name, xsi_namespace }
import ./spec/counts { allows }
import ./spec/keeping {
  kept_attribute_matches, kept_attributes_match, kept_children_match, kept_element_matches,
  kept_runs_match, kept_text_is_joined, other_attributes_match, other_child_matches,
  other_children_match, run_in_kept,
}
import ./spec/leaves {
  attributes_are_described, attributes_match, is_marked_null, null_mark_is_clear, spells_bool,
  text_in, text_is_blank,
}
import ./spec/matching {
  Rules, body_matches, child_matches, children_have_slots, field_matches, head_matches, items_match,
  keys_are_described, pieces_match, tree_matches,
}
import ./spec/names { is_declaration }
import ./spec/pieces {
  count_children, count_keyed, counts_are_allowed, run_in_nodes, run_in_pieces, runs_match,
  text_is_joined,
}
import ./spec/slots { attributes_differ, children_differ, other_key_is_free }
import ./spec/spacing { settled }
import ./tree { Attribute, Element, Name, Node }
import ./value { KeptAttribute, KeptElement, KeptNode, Record, Value }
import ./whitespace { Whitespace, is_whitespace }

// What to do with an attribute or a child that's neither described nor kept. Text is never
// skipped, and nor is an element inside text, which would leave a hole in it.
pub type Unknown = refuse | skip

pub fn read_tree(plan: Plan, root: Element, unknown: Unknown) -> Record fails Error {
  claim if succeeds {
    tree_matches(plan, root, result, may_skip: unknown is :skip, is_joined: true)
  }

  outermost = Scope.outermost()
  scope = outermost.enter(root.attributes)
  name = scope.element_name(root.name)
  if not name.is_same(plan.root) { fail Error { problem: :wrong_root(name.to_name()) } }
  if is_null(root, scope) { fail Error { problem: :not_nullable } }

  reader = Reader { layouts: plan.layouts, max_namespace_size: plan.max_namespace_size, unknown }
  reader.record(plan.layouts[plan.root_layout], root, scope, 1) catch TooDeep(_) {
    fail Error { problem: :too_deep }
  }
}

// Each method takes an element along with the scope inside it. A depth is that of the elements that
// become the method's result, and the root's is 1.
type Reader { layouts: [Layout], max_namespace_size: Size, unknown: Unknown }

spec fn Reader.rules(self) -> Rules {
  Rules { layouts: @layouts, may_skip: @unknown is :skip, is_joined: true }
}

// The methods that lead back to this one are `inline`. Each level then takes a single frame of the
// stack, which is about half of what they'd take apart.
fn Reader.record(self, layout: Layout, element: Element, scope: Scope, depth: Int) -> Record {
  claim if succeeds {
    head_matches(
      @rules(),
      scope.context,
      layout.attributes,
      layout.other_attributes,
      element.attributes,
      result,
    )
  }

  claim if succeeds {
    body_matches(@rules(), scope.context, layout, element.children, result)
  }

  check_depth(depth)
  var record = @head(layout.attributes, layout.other_attributes, element, scope)
  check_required_attributes(layout, record)

  match layout.body {
    :elements => {
      keeps_others = layout.other_children is not none
      groups = @described_children(layout.children, keeps_others, element, scope, depth + 1)
      for at, items in take groups {
        invariant every slot in layout.children[..at] {
          field_matches(@rules(), scope.context, slot, element.children, record.get(slot.key))
        }

        invariant keys_are_described(layout, record)
        invariant head_matches(
          @rules(),
          scope.context,
          layout.attributes,
          layout.other_attributes,
          element.attributes,
          record,
        )

        invariant every slot in layout.children[at..] { not record.has(slot.key) }

        slot = layout.children[at]
        if field_value(slot, items) is some(value) { record[slot.key] = value }
      }

      // The others are read last, so that a mistake in what's described is the one reported.
      if layout.other_children is some(other) {
        others = @other_children(
          layout.children,
          element.children,
          scope,
          depth + 1,
        ) catch Error(e) {
          fail e.inside(other.key)
        }

        record[other.key] = :list(others)
      }
    }
    :text(key, scalar) => {
      text = only_text(element, scope) catch e { fail e.inside(key) }
      record[key] = scalar.read(text, scope, @max_namespace_size) catch e { fail e.inside(key) }
    }
    :mixed(key, whitespace) => {
      pieces = @mixed_pieces(
        layout.children,
        layout.other_children,
        whitespace,
        element,
        scope,
        depth + 1,
      ) catch Error(e) {
        fail e.inside(key)
      }

      record[key] = :list(pieces)
    }
  }

  record
}

// Returns the fields for all of an element's attributes. The key is for those that have no slot.
fn Reader.head(
  self,
  slots: [AttributeSlot],
  other_key: Text?,
  element: Element,
  scope: Scope,
) -> Record {
  proved require attributes_differ(slots), every slot in slots { other_key != slot.key }
  claim if succeeds {
    head_matches(@rules(), scope.context, slots, other_key, element.attributes, result)
  }

  claim if succeeds {
    every key, _ in result { other_key == key or slots.any(slot => slot.key == key) }
  }

  keeps_others = other_key is not none
  var record = @described_attributes(slots, keeps_others, element, scope)
  key = other_key else return record

  // As with children, the others are read last.
  others = @other_attributes(slots, element.attributes, scope) catch e { fail e.inside(key) }
  record[key] = :list(others)
  record
}

// With `keeps_others`, the attributes that have no slot are left for `other_attributes`.
fn Reader.described_attributes(
  self,
  slots: [AttributeSlot],
  keeps_others: Bool,
  element: Element,
  scope: Scope,
) -> Record {
  proved require attributes_differ(slots)
  claim if succeeds {
    attributes_match(scope.context, slots, element.attributes, result)
  }

  claim if succeeds and not keeps_others and @unknown is :refuse {
    attributes_are_described(scope.context, slots, element.attributes)
  }

  claim if succeeds {
    every key, _ in result {
      any slot in slots { slot.key == key }
    }
  }

  var record = Record()
  for done, attribute in element.attributes {
    invariant attributes_match(scope.context, slots, element.attributes[..done], record)

    if declared_prefix(attribute) is not none { continue }

    name = scope.attribute_name(attribute.name)
    if name.is_same(nil_name) { continue }

    slot = slots.first_where(slot => name.is_same(slot.name)) else {
      if keeps_others or @unknown is :skip or is_schema_hint(name) { continue }
      fail Error { problem: :unknown_attribute(name.to_name()) }
    }

    // Two prefixes for one namespace can hide a repeat from the parser.
    if record.has(slot.key) { fail Error { problem: :duplicate_attribute(slot.name) } }
    record[slot.key] = slot.scalar.read(attribute.value, scope, @max_namespace_size) catch e {
      fail e.inside(slot.key)
    }
  }

  record
}

// XML Schema allows these on any element. They tell a validator where to look, and aren't data.
fn is_schema_hint(name: NameView) -> Bool {
  name.namespace == xsi_namespace and name.local is "schemaLocation" | "noNamespaceSchemaLocation"
}

// Returns the values of the children that fill each slot, in the tree's order.
// With `keeps_others`, those that have no slot are left for `other_children`.
inline fn Reader.described_children(
  self,
  slots: [ChildSlot],
  keeps_others: Bool,
  element: Element,
  scope: Scope,
  depth: Int,
) -> List<List<Value>> {
  proved require children_differ(slots)
  claim if succeeds {
    result.size == slots.size and text_is_blank(element.children)
  }

  claim if succeeds and not keeps_others and @unknown is :refuse {
    children_have_slots(scope.context, slots, element.children)
  }

  claim if succeeds {
    every at, slot in slots {
      items_match(@rules(), scope.context, slot, element.children, result[at])
    }
  }

  claim if succeeds {
    every group in result {
      every value in group { value is not :list(_) }
    }
  }

  var groups = List.filled(slots.size, List<Value>())
  for done, node in element.children {
    invariant every at, slot in slots {
      items_match(@rules(), scope.context, slot, element.children[..done], groups[at])
    }

    match node {
      :text(text) => if not is_whitespace(text) { fail Error { problem: :unexpected_text(text) } }
      :element(child) => {
        inner = scope.enter(child.attributes)
        name = inner.element_name(child.name)
        at = slots.find_where(slot => name.is_same(slot.name)) else {
          if keeps_others or @unknown is :skip { continue }
          fail Error { problem: :unknown_element(name.to_name()) }
        }

        value = @described_child(slots[at], child, inner, depth) catch Error(e) {
          fail e.inside(slots[at].step(groups[at].size))
        }

        groups[at].push(value)
      }
    }
  }

  groups
}

// Returns an element's text and children in the tree's order. Each run of text is one piece,
// however the parser split it, and no piece of text is empty.
inline fn Reader.mixed_pieces(
  self,
  slots: [ChildSlot],
  other: OtherSlot?,
  whitespace: Whitespace,
  element: Element,
  scope: Scope,
  depth: Int,
) -> List<Value> {
  proved require children_differ(slots), other_key_is_free(slots, other)
  claim if succeeds { counts_are_allowed(slots, result) }
  claim if succeeds { text_is_joined(result) }

  claim if succeeds { runs_match(whitespace, element.children, result) }
  claim if succeeds {
    pieces_match(@rules(), scope.context, slots, other, element.children, result)
  }

  var pieces = List<Value>(), run = "", counts = List.filled(slots.size, Size(0))
  var kept_count = 0
  for done, node in element.children {
    spec seen = element.children[..done]
    spec gap = count_children(seen)

    invariant every at in 0..slots.size { counts[at] == count_keyed(pieces, slots[at].key) }
    invariant pieces_match(@rules(), scope.context, slots, other, seen, pieces)
    invariant run == run_in_nodes(seen, gap) and run_in_pieces(pieces, gap).is_empty()
    invariant pieces.is_empty() == (gap == 0)
    invariant text_is_joined(pieces) and pieces.last() is not some(:text(_))
    invariant every earlier in 0..gap {
      run_in_pieces(pieces, earlier)
        == settled(whitespace, run_in_nodes(seen, earlier), earlier == 0, false)
    }

    match node {
      :text(text) => {
        check_characters(text)
        run.add(text)
      }
      :element(child) => {
        push_text(edit pieces, whitespace.apply_to_run(run, pieces.is_empty(), false))
        run.clear()

        inner = scope.enter(child.attributes)
        name = inner.element_name(child.name)
        at = slots.find_where(slot => name.is_same(slot.name)) else {
          key = other?.key else fail Error { problem: :unknown_element(name.to_name()) }
          kept = @other_child(child, inner, depth) catch Error(e) {
            fail e.inside("{key}[{kept_count}]")
          }

          pieces.push(:element(key, kept))
          kept_count += 1
          continue
        }

        value = @described_child(slots[at], child, inner, depth) catch Error(e) {
          fail e.inside(slots[at].step(counts[at]))
        }

        pieces.push(:element(slots[at].key, value))
        counts[at] += 1
      }
    }
  }

  push_text(edit pieces, whitespace.apply_to_run(run, pieces.is_empty(), true))
  for at, slot in slots { check_count(slot, counts[at]) }
  pieces
}

fn push_text(edit pieces: List<Value>, take text: Text) {
  if not text.is_empty() { pieces.push(:text(text)) }
}

inline fn Reader.described_child(
  self,
  slot: ChildSlot,
  element: Element,
  scope: Scope,
  depth: Int,
) -> Value {
  claim if succeeds {
    child_matches(@rules(), scope.context, slot, element, result)
  }

  claim if succeeds { result is not :list(_) }

  if is_null(element, scope) { return @null(slot, element, scope) }

  match slot.holds {
    :layout(at) => :record(@record(@layouts[at], element, scope, depth))
    :scalar(scalar) => {
      // A scalar has nowhere to put attributes, so this only checks them.
      _ = @described_attributes([], keeps_others: false, element, scope)
      scalar.read(only_text(element, scope), scope, @max_namespace_size)
    }
  }
}

// A null element keeps its attributes, which may say why it's null. None of them is required, since
// many serializers write xsi:nil and nothing else.
fn Reader.null(self, slot: ChildSlot, element: Element, scope: Scope) -> Value {
  if not slot.is_nullable { fail Error { problem: :not_nullable } }
  if not element.children.all(node => node is :text(text) and is_whitespace(text)) {
    fail Error { problem: :null_with_content }
  }

  :null(@head(slot.attributes_in(@layouts), slot.other_attributes_in(@layouts), element, scope))
}

fn is_null(element: Element, scope: Scope) -> Bool fails Error {
  claim if succeeds { result == is_marked_null(scope.context, element.attributes) }
  claim if succeeds { null_mark_is_clear(scope.context, element.attributes) }

  var nil: Bool? = none
  for done, attribute in element.attributes {
    invariant every earlier in element.attributes[..done] {
      if scope.context.spells_attribute(earlier.name.bytes, nil_name) {
        nil is some(flag) and spells_bool(earlier.value.bytes, flag)
      }
    }

    if declared_prefix(attribute) is not none { continue }
    if not scope.attribute_name(attribute.name).is_same(nil_name) { continue }
    if nil is not none { fail Error { problem: :duplicate_attribute(nil_name) } }
    nil = read_bool(attribute.value)
  }

  nil else false
}

// Returns the field for the children that filled a slot, or none if it's absent. The description
// alone decides whether it's a list.
fn field_value(slot: ChildSlot, take items: List<Value>) -> Value? fails Error {
  claim fails == not allows(slot.occurs, (old items).size)
  claim if succeeds {
    (result is none) == (slot.occurs is :optional and (old items).is_empty())
  }

  check_count(slot, items.size)
  if slot.occurs.is_list() { return :list(items) }
  items.pop()
}

// A parser may split text at a comment, an entity or a CDATA section, so the runs are joined.
fn only_text(element: Element, scope: Scope) -> Text fails Error {
  claim if succeeds {
    element.children.all(node => node is :text(_)) and result == text_in(element.children)
  }

  var joined = ""
  for node in element.children {
    match node {
      :text(text) => joined.add(text)
      :element(child) => {
        inner = scope.enter(child.attributes)
        fail Error { problem: :unknown_element(inner.element_name(child.name).to_name()) }
      }
    }
  }

  joined
}
