// Lemmas for the writer, which joins parts of an element that it wrote separately.

import ../plan { AttributeSlot, ChildSlot, children_differ }
import ../tree { Attribute, Name, Node }
import ../value { Record }
import ./leaves {
  all_have_slots, attributes_match, attributes_named, is_marked_null, null_mark_is_clear,
}
import ./matching { Rules, children_have_slots, children_named, field_matches }
import ./names { Context, declares_nothing, is_declaration }

// Adding one slot's children leaves the fields of the slots before it as they were.
pub proof fn one_more_field(
  rules: Rules,
  context: Context,
  slots: [ChildSlot],
  at: Int,
  earlier: [Node],
  added: [Node],
  record: Record,
) {
  require children_differ(slots), 0 <= at < slots.size
  require children_have_slots(context, slots[..at], earlier)
  require children_have_slots(context, [slots[at]], added)
  require every slot in slots[..at] {
    field_matches(rules, context, slot, earlier, record.get(slot.key))
  }

  require field_matches(rules, context, slots[at], added, record.get(slots[at].key))
  claim every slot in slots[..at + 1] {
    field_matches(rules, context, slot, earlier + added, record.get(slot.key))
  }

  prove every before in 0..at {
    children_named(context, earlier + added, slots[before].name)
      == children_named(context, earlier, slots[before].name)
  } by {
    named_in_both(context, earlier, added, slots[before].name)
    none_are_named(context, [slots[at]], added, slots[before].name)
  }

  // And the earlier children add nothing to the new field.
  named_in_both(context, earlier, added, slots[at].name)
  none_are_named(context, slots[..at], earlier, slots[at].name)  // Their names all differ from it.
}

proof fn named_in_both(context: Context, earlier: [Node], added: [Node], name: Name) {
  claim children_named(context, earlier + added, name)
    == children_named(context, earlier, name) + children_named(context, added, name)

  if not added.is_empty() {
    named_in_both(context, earlier, added[..added.size - 1], name)
  }
}

proof fn none_are_named(context: Context, slots: [ChildSlot], nodes: [Node], name: Name) {
  require children_have_slots(context, slots, nodes), every slot in slots { slot.name != name }
  claim children_named(context, nodes, name).is_empty()

  if not nodes.is_empty() {
    none_are_named(context, slots, nodes[..nodes.size - 1], name)
  }
}

// Putting the declarations in front of the root's attributes changes none of its fields.
pub proof fn declarations_are_not_data(
  slots: [AttributeSlot],
  declarations: [Attribute],
  attributes: [Attribute],
  record: Record,
) {
  spec context = Context { declarations }

  require every each in declarations { is_declaration(each.name.bytes) }
  require declares_nothing(attributes), all_have_slots(context, slots, attributes)
  require attributes_match(context, slots, attributes, record)

  claim Context {}.enter(declarations + attributes) == context
  claim attributes_match(context, slots, declarations + attributes, record)
  claim not is_marked_null(context, declarations + attributes)
  claim null_mark_is_clear(context, declarations + attributes)
}
