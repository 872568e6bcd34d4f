// The terms that claims use for the names and keys in a layout.

import ../description { Body }
import ../plan { AttributeSlot, ChildSlot, OtherSlot }

// Whether the key is that of a described attribute, or of a field that the body fills.
pub spec fn is_key_of(
  attributes: [AttributeSlot],
  children: [ChildSlot],
  other_children: OtherSlot?,
  body: Body,
  key: Str,
) -> Bool {
  attributes.any(slot => slot.key == key) or match body {
    :elements => children.any(slot => slot.key == key) or other_children?.key == key
    :text(body_key, _) | :mixed(body_key, _) => body_key == key
  }
}

// Whether each child has a name and a key of its own.
pub spec fn children_differ(slots: [ChildSlot]) -> Bool {
  every i in 0..slots.size {
    every j in 0..i {
      slots[i].key != slots[j].key and slots[i].name != slots[j].name
    }
  }
}

pub spec fn other_key_is_free(slots: [ChildSlot], other: OtherSlot?) -> Bool {
  every slot in slots { other?.key != slot.key }
}

// Whether each attribute has a name and a key of its own.
pub spec fn attributes_differ(slots: [AttributeSlot]) -> Bool {
  every i in 0..slots.size {
    every j in 0..i {
      slots[i].key != slots[j].key and slots[i].name != slots[j].name
    }
  }
}
