// The terms that claims use for the order and the counts in mixed content.

import ../plan { ChildSlot }
import ../tree { Node }
import ../value { Value }
import ../whitespace { Whitespace }
import ./counts { allows }
import ./spacing { settled }

// Whether the text in each gap between the children is what the rule leaves of the tree's.
pub spec fn runs_match(rule: Whitespace, nodes: [Node], pieces: [Value]) -> Bool {
  last_gap = count_children(nodes)
  every gap in 0..=last_gap {
    run_in_pieces(pieces, gap) == settled(rule, run_in_nodes(nodes, gap), gap == 0, gap == last_gap)
  }
}

// Whether no piece of text is empty, or beside another.
pub spec fn text_is_joined(pieces: [Value]) -> Bool {
  every at, piece in pieces {
    if piece is :text(text) {
      not text.is_empty() and (at == 0 or pieces[at - 1] is not :text(_))
    }
  }
}

// Returns all the text that has exactly `gap` children before it.
pub spec fn run_in_nodes(nodes: [Node], gap: Int) -> [u8] {
  claim if gap > count_children(nodes) { result.is_empty() }

  last = nodes.last() else return []
  earlier = nodes[..nodes.size - 1]
  run_in_nodes(earlier, gap)
    + if last is :text(text) and count_children(earlier) == gap { text.bytes } else { [] }
}

// Returns the same for the list that a record keeps mixed content in.
pub spec fn run_in_pieces(pieces: [Value], gap: Int) -> [u8] {
  claim if gap > without_text(pieces).size { result.is_empty() }

  last = pieces.last() else return []
  earlier = pieces[..pieces.size - 1]
  run_in_pieces(earlier, gap)
    + if last is :text(text) and without_text(earlier).size == gap { text.bytes } else { [] }
}

pub spec fn count_children(nodes: [Node]) -> Int { nodes.count(node => node is :element(_)) }

pub spec fn without_text(pieces: [Value]) -> [Value] {
  pieces.filter(piece => piece is not :text(_))
}

// Returns how many of the pieces are children with this key.
pub spec fn count_keyed(pieces: [Value], key: Str) -> Int {
  pieces.count(piece => piece is :element(other, _) and other == key)
}

pub spec fn counts_are_allowed(slots: [ChildSlot], pieces: [Value]) -> Bool {
  every slot in slots { allows(slot.occurs, count_keyed(pieces, slot.key)) }
}
