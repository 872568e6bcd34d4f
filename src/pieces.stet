// The terms that claims use for the order and the counts in mixed content.

import ./description { allows }
import ./plan { ChildSlot }
import ./tree { Node }
import ./value { Value }

// Returns the bytes of an element's text, with a none wherever a child stands.
pub spec fn outline_of_nodes(nodes: [Node]) -> [u8?] {
  last = nodes.last() else return []
  outline_of_nodes(nodes[..nodes.size - 1])
    + if last is :text(text) { outline_of_text(text.bytes) } else { [none] }
}

// Returns the same for the list that a record keeps mixed content in.
pub spec fn outline_of_pieces(pieces: [Value]) -> [u8?] {
  last = pieces.last() else return []
  outline_of_pieces(pieces[..pieces.size - 1])
    + if last is :text(text) { outline_of_text(text.bytes) } else { [none] }
}

pub spec fn outline_of_text(bytes: [u8]) -> [u8?] { bytes.map(byte => some(byte)) }

// Returns how many of the pieces are children with this key.
pub spec fn count_keyed(pieces: [Value], key: Str) -> Int {
  pieces.count(piece => piece is :element(other, _) and other == key)
}

pub spec fn counts_are_allowed(slots: [ChildSlot], pieces: [Value]) -> Bool {
  every slot in slots { allows(slot.occurs, count_keyed(pieces, slot.key)) }
}
