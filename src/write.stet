// Writes a record as a tree. It refuses a record that the tree wouldn't read back as.

part write_kept

import ./characters { check_characters }
import ./checks { check_count, check_depth, check_required_attributes }
import ./description { Namespace }
import ./errors { Error }
import ./indenting { IndentWidth, can_be_indented, indented }
import ./kept { check_unseen, scalar_of }
import ./plan { AttributeSlot, ChildSlot, Layout, OtherSlot, Plan }
import ./prefixes { Prefixes, can_be_declared }
import ./scalar { Scalar, check_name }
import ./scope { nil_name, xmlns_namespace }
import ./spec/counts { allows, is_as_declared }
import ./spec/indentation { is_indented }
import ./spec/joining
import ./spec/keeping {
  all_lack_slots, has_no_slot, is_other_attribute, kept_attribute_matches, kept_attributes_match,
  kept_children_match, kept_element_matches, kept_elements_in, kept_runs_match,
  other_attributes_match, other_child_matches, other_children_match, run_in_kept,
}
import ./spec/leaves {
  all_have_slots, attributes_match, has_no_null_mark, is_marked_null, null_mark_is_clear,
  text_is_blank,
}
import ./spec/matching {
  Rules, body_matches, child_matches, children_have_slots, field_matches, fields_match,
  head_matches, is_named, items_match, keys_are_described, others_match, pieces_match, tree_matches,
}
import ./spec/names { Context, declares_nothing, is_declaration, is_name_part }
import ./spec/pieces {
  count_children, count_keyed, counts_are_allowed, run_in_nodes, run_in_pieces, runs_match,
  without_text,
}
import ./spec/slots { attributes_differ, children_differ, other_key_is_free }
import ./spec/spacing { settled }
import ./spec/xml_text {
  are_xml_attributes, are_xml_nodes, is_xml_attribute, is_xml_element, is_xml_name, is_xml_text,
}
import ./tree { Attribute, Element, Name, Node, push_text }
import ./value { KeptAttribute, KeptElement, KeptNode, Record, Value }
import ./whitespace { Whitespace }

pub fn write_tree(plan: Plan, record: Record, indent: IndentWidth?) -> Element fails Error {
  claim if succeeds { is_xml_element(result) }
  claim if succeeds {
    tree_matches(plan, result, record, may_skip: false, is_joined: false)
  }

  if write_with(plan.namespaces, plan, record, indent) is some(root) { return root }

  prefixed = plan.namespaces.filter(namespace => not namespace.prefix.is_empty())
  write_with(prefixed, plan, record, indent)
    else panic("only a default namespace can clash with a name")
}

// Returns none if the record has a name that can't be spelled under the default namespace.
fn write_with(namespaces: [Namespace], plan: Plan, record: Record, indent: IndentWidth?) -> Element?
    fails Error {
  proved require can_be_declared(namespaces)
  claim if succeeds and result is some(written) { is_xml_element(written) }
  claim if succeeds and result is some(written) {
    tree_matches(plan, written, record, may_skip: false, is_joined: false)
  }

  var writer = Writer {
    layouts: plan.layouts,
    max_namespace_size: plan.max_namespace_size,
    prefixes: Prefixes.new(namespaces),
  }

  top = Level { depth: 1, indent }
  root = writer.record(plan.root, plan.layouts[plan.root_layout], record, top) catch TooDeep(_) {
    fail Error { problem: :too_deep }
  }

  if writer.prefixes.clashes_with_default { return none }

  proof joining.declarations_are_not_data(
    writer.rules(),
    plan.layouts[plan.root_layout].attributes,
    plan.layouts[plan.root_layout].other_attributes,
    writer.prefixes.declarations(),
    root.attributes,
    record,
  )

  Element {
    name: root.name,
    attributes: writer.prefixes.declarations() + root.attributes,
    children: root.children,
  }
}

// Where an element is in the tree. The root's depth is 1. The indent is none if the caller gave
// none, or if the element is inside a mixed body that isn't indented.
type Level { depth: Int, indent: IndentWidth? }

fn Level.below(self) -> Level { Level { ..self, depth: @depth + 1 } }

// The root's declarations aren't known until the end. So the claims are about every context in
// which the prefixes that have been used so far hold, and the root's turns out to be one of those.
type Writer { layouts: [Layout], max_namespace_size: Size, prefixes: Prefixes }
  claim every method { @prefixes.extends(old @prefixes) }

spec fn Writer.rules(self) -> Rules { Rules { layouts: @layouts } }

// The methods that lead back to this one are `inline`, so that each level takes a single frame.
fn Writer.record(edit self, name: Name, layout: Layout, record: Record, level: Level) -> Element {
  proved require is_name_part(name.local.bytes), is_xml_name(name)
  claim if succeeds { is_xml_element(result) }
  claim if succeeds { declares_nothing(result.attributes) }
  claim every context: Context {
    if succeeds and @prefixes.hold_in(context) {
      context.spells_element(result.name.bytes, name)
        and head_matches(
          @rules(),
          context,
          layout.attributes,
          layout.other_attributes,
          result.attributes,
          record,
        )
        and has_no_null_mark(context, result.attributes)
        and (layout.other_attributes is not none
          or all_have_slots(context, layout.attributes, result.attributes))
        and body_matches(@rules(), context, layout, result.children, record)
    }
  }

  claim if succeeds and layout.body is :mixed(key, _) {
    record.get(key) is some(:list(pieces))
      and counts_are_allowed(layout.children, pieces)
      and count_children(result.children) == without_text(pieces).size
      and (runs_match(:preserve, result.children, pieces)
        or (level.indent is some(width) and is_indented(result.children, width, level.depth)))
  }

  check_depth(level.depth)
  check_keys(record, key => layout.keys.has(key))
  prove keys_are_described(layout, record)
  check_required_attributes(layout, record)
  spelled = @prefixes.element_name(name)
  attributes = @head(layout.attributes, layout.other_attributes, record)

  children = match layout.body {
    :elements => @elements_body(layout, record, level)
    :text(key, scalar) => {
      field = required(record, key)
      @text_body(scalar, field) catch e { fail e.inside(key) }
    }
    :mixed(key, whitespace) => {
      field = required(record, key)
      :list(pieces) = field else fail Error { path: key, problem: :expected(:list) }
      @mixed_body(layout, whitespace, pieces, level) catch Error(e) { fail e.inside(key) }
    }
  }

  Element { name: spelled, attributes, children }
}

// Returns all of an element's attributes. The key is for those that have no slot.
fn Writer.head(
  edit self,
  slots: [AttributeSlot],
  other_key: Text?,
  record: Record,
) -> List<Attribute> {
  proved require attributes_differ(slots)
  claim if succeeds { are_xml_attributes(result) }
  claim if succeeds { declares_nothing(result) }
  claim every context: Context {
    if succeeds and @prefixes.hold_in(context) {
      head_matches(@rules(), context, slots, other_key, result, record)
        and has_no_null_mark(context, result)
        and (other_key is not none or all_have_slots(context, slots, result))
    }
  }

  var attributes = @described_attributes(slots, record)
  key = other_key else return attributes

  field = required(record, key)
  others = @other_attributes(slots, field) catch e { fail e.inside(key) }
  attributes.append(others)
  attributes
}

fn Writer.described_attributes(
  edit self,
  slots: [AttributeSlot],
  record: Record,
) -> List<Attribute> {
  proved require attributes_differ(slots)
  claim if succeeds { are_xml_attributes(result) }
  claim if succeeds { declares_nothing(result) }
  claim every context: Context {
    if succeeds and @prefixes.hold_in(context) {
      attributes_match(context, slots, result, record) and all_have_slots(context, slots, result)
    }
  }

  var attributes = List<Attribute>()
  for done, slot in slots {
    invariant @prefixes.extends(old @prefixes) and declares_nothing(attributes)
    invariant every context: Context {
      if @prefixes.hold_in(context) {
        attributes_match(context, slots[..done], attributes, record)
          and all_have_slots(context, slots[..done], attributes)
      }
    }

    field = record.get(slot.key) else continue
    value = slot.scalar.write(field, edit @prefixes, @max_namespace_size) catch e {
      fail e.inside(slot.key)
    }

    attributes.push(Attribute { name: @prefixes.attribute_name(slot.name), value })
  }

  attributes
}

// For each kind of body, the level is that of the element which has the body.
inline fn Writer.elements_body(
  edit self,
  layout: Layout,
  record: Record,
  level: Level,
) -> List<Node> {
  claim if succeeds { are_xml_nodes(result) and text_is_blank(result) }
  claim every context: Context {
    if succeeds and @prefixes.hold_in(context) {
      fields_match(@rules(), context, layout, result, record)
    }
  }

  children = @described_and_other_children(layout, record, level.below())
  width = level.indent else return children

  spec plain = children
  lines = indented(children, width, level.depth)
  prove every context: Context {
    if @prefixes.hold_in(context) { fields_match(@rules(), context, layout, lines, record) }
  } by {
    indentation.fields_ignore_text(@rules(), context, layout, plain, lines, record)
  }

  lines
}

fn Writer.text_body(edit self, scalar: Scalar, value: Value) -> List<Node> {
  var children = List<Node>()
  push_text(edit children, scalar.write(value, edit @prefixes, @max_namespace_size))
  children
}

inline fn Writer.mixed_body(
  edit self,
  layout: Layout,
  whitespace: Whitespace,
  pieces: [Value],
  level: Level,
) -> List<Node> {
  claim if succeeds { are_xml_nodes(result) }
  claim if succeeds {
    counts_are_allowed(layout.children, pieces)
      and count_children(result) == without_text(pieces).size
      and runs_match(whitespace, result, pieces)
      and (runs_match(:preserve, result, pieces)
        or (level.indent is some(width) and is_indented(result, width, level.depth)))
  }

  claim every context: Context {
    if succeeds and @prefixes.hold_in(context) {
      pieces_match(@rules(), context, layout.children, layout.other_children, result, pieces)
    }
  }

  // A line break anywhere inside a body that can't take its own could split a word.
  takes_breaks =
    level.indent is some(width) and can_be_indented(pieces, whitespace, width, level.depth)
  inside = if takes_breaks { level.below() } else { Level { ..level.below(), indent: none } }
  children = @mixed_pieces(layout.children, layout.other_children, whitespace, pieces, inside)
  width = inside.indent else return children

  spec plain = children
  lines = indented(children, width, level.depth)

  // The line breaks replace the text, and `can_be_indented` found that they read back as it.
  proof indentation.breaks_stand_for_text(whitespace, plain, lines, pieces, width, level.depth)
  lines
}

// Returns the children of an `:elements` body, with any that are kept together at their place.
// In the methods from here on, the level is that of the children.
inline fn Writer.described_and_other_children(
  edit self,
  layout: Layout,
  record: Record,
  level: Level,
) -> List<Node> {
  claim if succeeds { are_xml_nodes(result) }
  claim if succeeds { text_is_blank(result) }
  claim every context: Context {
    if succeeds and @prefixes.hold_in(context) {
      fields_match(@rules(), context, layout, result, record)
    }
  }

  other = layout.other_children else return @described_children(layout.children, record, level)

  var children = @described_children(layout.children[..other.place], record, level)
  field = required(record, other.key)
  others = @other_children(layout.children, field, level.depth) catch Error(e) {
    fail e.inside(other.key)
  }

  after = @described_children(layout.children[other.place..], record, level)
  prove every context: Context {
    if @prefixes.hold_in(context) {
      every slot in layout.children {
        field_matches(@rules(), context, slot, children + others + after, record.get(slot.key))
      }
    }
  } by {
    joining.kept_between_fields(
      @rules(),
      context,
      layout.children,
      other.place,
      children,
      others,
      after,
      record,
    )
  }

  children.append(others)
  children.append(after)
  prove every context: Context {
    if @prefixes.hold_in(context) { others_match(@rules(), context, layout, children, record) }
  }

  children
}

inline fn Writer.described_children(
  edit self,
  slots: [ChildSlot],
  record: Record,
  level: Level,
) -> List<Node> {
  proved require children_differ(slots)
  claim if succeeds { are_xml_nodes(result) }
  claim if succeeds { text_is_blank(result) }
  claim every context: Context {
    if succeeds and @prefixes.hold_in(context) {
      children_have_slots(context, slots, result) and every slot in slots {
        field_matches(@rules(), context, slot, result, record.get(slot.key))
      }
    }
  }

  var children = List<Node>()
  for done, slot in slots {
    invariant every context: Context {
      if @prefixes.hold_in(context) {
        children_have_slots(context, slots[..done], children) and every earlier in slots[..done] {
          field_matches(@rules(), context, earlier, children, record.get(earlier.key))
        }
      }
    }

    spec before = children
    @add_occurrences(slot, record, level, edit children)
    prove every context: Context {
      if @prefixes.hold_in(context) {
        every each in slots[..done + 1] {
          field_matches(@rules(), context, each, children, record.get(each.key))
        }
      }
    } by {
      joining.one_more_field(
        @rules(),
        context,
        slots,
        done,
        before,
        children[before.size..],
        record,
      )
    }
  }

  children
}

// Adds a child for each value that the record has for one slot.
inline fn Writer.add_occurrences(
  edit self,
  slot: ChildSlot,
  record: Record,
  level: Level,
  edit children: List<Node>,
) {
  claim if succeeds and are_xml_nodes(old children) { are_xml_nodes(children) }
  claim if succeeds { is_as_declared(slot.occurs, record.get(slot.key)) }
  claim if succeeds { allows(slot.occurs, children.size - (old children).size) }

  // It only adds this slot's children, after those that were there.
  claim (old children).is_prefix_of(children)
  claim if succeeds and text_is_blank(old children) { text_is_blank(children) }
  claim every context: Context {
    added = children[(old children).size..]
    if succeeds and @prefixes.hold_in(context) {
      children_have_slots(context, [slot], added)
        and field_matches(@rules(), context, slot, added, record.get(slot.key))
    }
  }

  if slot.occurs is :optional and not record.has(slot.key) { return }

  field = required(record, slot.key)
  if not slot.occurs.is_list() {
    return children.push(@described_child(slot, 0, field, level))
  }

  :list(items) = field else fail Error { path: slot.key, problem: :expected(:list) }
  check_count(slot, items.size)
  for index, item in items {
    invariant @prefixes.extends(old @prefixes) and (old children).is_prefix_of(children)
    invariant every context: Context {
      added = children[(old children).size..]
      if @prefixes.hold_in(context) {
        children_have_slots(context, [slot], added)
          and items_match(@rules(), context, slot, added, items[..index])
      }
    }

    children.push(@described_child(slot, index, item, level))
  }
}

inline fn Writer.mixed_pieces(
  edit self,
  slots: [ChildSlot],
  other: OtherSlot?,
  whitespace: Whitespace,
  pieces: [Value],
  level: Level,
) -> List<Node> {
  proved require children_differ(slots), other_key_is_free(slots, other)
  claim if succeeds { are_xml_nodes(result) }
  claim if succeeds { counts_are_allowed(slots, pieces) }

  claim if succeeds {
    count_children(result) == without_text(pieces).size
      and runs_match(:preserve, result, pieces)
      and runs_match(whitespace, result, pieces)
  }

  claim every context: Context {
    if succeeds and @prefixes.hold_in(context) {
      pieces_match(@rules(), context, slots, other, result, pieces)
    }
  }

  var children = List<Node>(), run = "", counts = List.filled(slots.size, Size(0))
  var kept_count = 0
  for done, piece in pieces {
    spec seen = pieces[..done]
    spec gap = count_children(children)

    invariant every at in 0..slots.size { counts[at] == count_keyed(seen, slots[at].key) }
    invariant gap == without_text(seen).size and children.is_empty() == (gap == 0)
    invariant are_xml_nodes(children) and is_xml_text(run.bytes)
    invariant run == run_in_pieces(seen, gap) and run_in_nodes(children, gap).is_empty()
    invariant every earlier in 0..gap {
      written = run_in_nodes(children, earlier)
      written == run_in_pieces(seen, earlier)
        and written == settled(whitespace, written, earlier == 0, false)
    }

    invariant @prefixes.extends(old @prefixes)
    invariant every context: Context {
      if @prefixes.hold_in(context) {
        pieces_match(@rules(), context, slots, other, children, seen)
      }
    }

    match piece {
      :text(text) => {
        check_characters(text)
        run.add(text)
      }
      :element(key, value) => {
        whitespace.check_run(run, children.is_empty(), false)
        push_text(edit children, replace(edit run, ""))

        at = slots.find_where(slot => slot.key == key) else {
          if other?.key != key { fail Error { path: key, problem: :unknown_field } }
          kept = @other_child(slots, value, level.depth) catch Error(e) {
            fail e.inside("{key}[{kept_count}]")
          }

          children.push(:element(kept))
          kept_count += 1
          continue
        }

        children.push(@described_child(slots[at], counts[at], value, level))
        counts[at] += 1
      }
      else => fail Error { problem: :expected(:piece) }
    }
  }

  whitespace.check_run(run, children.is_empty(), true)
  push_text(edit children, run)
  for at, slot in slots { check_count(slot, counts[at]) }
  prove every at, slot in slots { allows(slot.occurs, counts[at]) }
  prove counts_are_allowed(slots, pieces)
  children
}

// The index says which of the slot's children this is, for the path in an error.
inline fn Writer.described_child(
  edit self,
  slot: ChildSlot,
  index: Size,
  value: Value,
  level: Level,
) -> Node {
  claim if succeeds { result is :element(child) and is_xml_element(child) }
  claim if succeeds {
    result is :element(child) and declares_nothing(child.attributes) and value is not :list(_)
  }

  claim every context: Context {
    if succeeds and @prefixes.hold_in(context) and result is :element(child) {
      is_named(context, child, slot.name)
        and child_matches(@rules(), context.enter(child.attributes), slot, child, value)
    }
  }

  element = {
    if value is :null(attributes) { return :element(@null(slot, attributes)) }

    match slot.holds {
      :layout(at) => {
        :record(record) = value else fail Error { problem: :expected(:record) }
        @record(slot.name, @layouts[at], record, level)
      }
      :scalar(scalar) => {
        name = @prefixes.element_name(slot.name)
        Element { name, children: @text_body(scalar, value) }
      }
    }
  } catch Error(e) {
    fail e.inside(slot.step(index))
  }

  :element(element)
}

fn Writer.null(edit self, slot: ChildSlot, record: Record) -> Element {
  claim if succeeds { is_xml_element(result) }
  claim if succeeds { declares_nothing(result.attributes) }
  claim every context: Context {
    if succeeds and @prefixes.hold_in(context) {
      context.spells_element(result.name.bytes, slot.name)
        and child_matches(@rules(), context, slot, result, :null(record))
    }
  }

  if not slot.is_nullable { fail Error { problem: :not_nullable } }

  slots = slot.attributes_in(@layouts)
  other_key = slot.other_attributes_in(@layouts)
  check_keys(record, key => other_key == key or slots.any(attribute => attribute.key == key))
  name = @prefixes.element_name(slot.name)
  nil = Attribute { name: @prefixes.attribute_name(nil_name), value: "true" }
  attributes = @head(slots, other_key, record)

  // Without this step, the proof takes a minute.
  prove every context: Context {
    if @prefixes.hold_in(context) {
      head_matches(@rules(), context, slots, other_key, attributes + [nil], record)
        and is_marked_null(context, attributes + [nil])
        and null_mark_is_clear(context, attributes + [nil])
    }
  } by {
    joining.null_mark_is_not_data(@rules(), context, slots, other_key, attributes, nil, record)
  }

  Element { name, attributes: attributes + [nil] }
}

fn check_keys(record: Record, is_known: fn(Text) -> Bool) fails Error {
  claim if succeeds {
    every key, _ in record { is_known(key) }
  }

  for key, _ in record {
    if not is_known(key) { fail Error { path: key, problem: :unknown_field } }
  }
}

fn required(record: Record, key: Str) -> read Value fails Error {
  from record

  record.get(key) else fail Error { path: key, problem: :missing }
}
