// Lemmas for the writer, which joins parts of an element that it wrote separately.

import ../plan { AttributeSlot, ChildSlot }
import ../tree { Attribute, Name, Node }
import ../value { Record }
import ./keeping { all_lack_slots, other_attributes }
import ./leaves { attributes_named, has_no_null_mark, is_marked_null, null_mark_is_clear, xsi_nil }
import ./matching { Rules, children_have_slots, children_named, field_matches, head_matches }
import ./names { Context, declares_nothing, is_declaration }
import ./slots { children_differ }

// Adding one slot's children leaves the fields of the slots before it as they were.
pub proof fn one_more_field(
  rules: Rules,
  context: Context,
  slots: [ChildSlot],
  at: Int,
  earlier: [Node],
  added: [Node],
  record: Record,
) {
  require children_differ(slots), 0 <= at < slots.size
  require children_have_slots(context, slots[..at], earlier)
  require children_have_slots(context, [slots[at]], added)
  require every slot in slots[..at] {
    field_matches(rules, context, slot, earlier, record.get(slot.key))
  }

  require field_matches(rules, context, slots[at], added, record.get(slots[at].key))
  claim every slot in slots[..at + 1] {
    field_matches(rules, context, slot, earlier + added, record.get(slot.key))
  }

  prove every before in 0..at {
    children_named(context, earlier + added, slots[before].name)
      == children_named(context, earlier, slots[before].name)
  } by {
    named_in_both(context, earlier, added, slots[before].name)
    none_are_named(context, [slots[at]], added, slots[before].name)
  }

  // And the earlier children add nothing to the new field.
  named_in_both(context, earlier, added, slots[at].name)
  none_are_named(context, slots[..at], earlier, slots[at].name)  // Their names all differ from it.
}

// Putting the kept children between the described ones leaves every field as it was.
pub proof fn kept_between_fields(
  rules: Rules,
  context: Context,
  slots: [ChildSlot],
  place: Int,
  before: [Node],
  kept: [Node],
  after: [Node],
  record: Record,
) {
  require children_differ(slots), 0 <= place <= slots.size, all_lack_slots(context, slots, kept)
  require children_have_slots(context, slots[..place], before)
  require children_have_slots(context, slots[place..], after)
  require every slot in slots[..place] {
    field_matches(rules, context, slot, before, record.get(slot.key))
  }

  require every slot in slots[place..] {
    field_matches(rules, context, slot, after, record.get(slot.key))
  }

  claim every slot in slots {
    field_matches(rules, context, slot, before + kept + after, record.get(slot.key))
  }

  prove every at, slot in slots {
    children_named(context, before + kept + after, slot.name)
      == children_named(context, if at < place { before } else { after }, slot.name)
  } by {
    named_in_both(context, before + kept, after, slot.name)
    named_in_both(context, before, kept, slot.name)  // So each of the three parts counts alone.
    no_kept_child_is_named(context, slots, kept, at)

    // The children on the other side of the kept ones belong to other slots.
    if at < place {
      none_are_named(context, slots[place..], after, slot.name)
    } else {
      none_are_named(context, slots[..place], before, slot.name)
    }
  }
}

proof fn no_kept_child_is_named(context: Context, slots: [ChildSlot], kept: [Node], at: Int) {
  require all_lack_slots(context, slots, kept), 0 <= at < slots.size
  claim children_named(context, kept, slots[at].name).is_empty()

  if not kept.is_empty() {
    no_kept_child_is_named(context, slots, kept[..kept.size - 1], at)
  }
}

proof fn named_in_both(context: Context, earlier: [Node], added: [Node], name: Name) {
  claim children_named(context, earlier + added, name)
    == children_named(context, earlier, name) + children_named(context, added, name)

  if not added.is_empty() {
    named_in_both(context, earlier, added[..added.size - 1], name)
  }
}

proof fn none_are_named(context: Context, slots: [ChildSlot], nodes: [Node], name: Name) {
  require children_have_slots(context, slots, nodes), every slot in slots { slot.name != name }
  claim children_named(context, nodes, name).is_empty()

  if not nodes.is_empty() {
    none_are_named(context, slots, nodes[..nodes.size - 1], name)
  }
}

// Putting the declarations in front of the root's attributes changes none of its fields.
pub proof fn declarations_are_not_data(
  rules: Rules,
  slots: [AttributeSlot],
  other_key: Text?,
  declarations: [Attribute],
  attributes: [Attribute],
  record: Record,
) {
  spec context = Context { declarations }

  require every each in declarations { is_declaration(each.name.bytes) }
  require declares_nothing(attributes), has_no_null_mark(context, attributes)
  require head_matches(rules, context, slots, other_key, attributes, record)

  claim Context {}.enter(declarations + attributes) == context
  claim head_matches(rules, context, slots, other_key, declarations + attributes, record)
  claim not is_marked_null(context, declarations + attributes)
  claim null_mark_is_clear(context, declarations + attributes)

  prove other_attributes(context, slots, declarations + attributes)
    == other_attributes(context, slots, attributes)
  prove every slot in slots {
    attributes_named(context, declarations + attributes, slot.name)
      == attributes_named(context, attributes, slot.name)
  }
}

// Nor does putting an xsi:nil after a null's attributes.
pub proof fn null_mark_is_not_data(
  rules: Rules,
  context: Context,
  slots: [AttributeSlot],
  other_key: Text?,
  attributes: [Attribute],
  nil: Attribute,
  record: Record,
) {
  require context.spells_attribute(nil.name.bytes, xsi_nil), nil.value == "true"
  require has_no_null_mark(context, attributes)
  require head_matches(rules, context, slots, other_key, attributes, record)

  claim head_matches(rules, context, slots, other_key, attributes + [nil], record)
  claim is_marked_null(context, attributes + [nil])
    and null_mark_is_clear(context, attributes + [nil])
}
