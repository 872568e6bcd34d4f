// The rules for kept content that reading and writing share. The code uses three terms:
//
// - An attribute or a child is "described" if its element's shape has a slot for it.
// - The rest of that element's own attributes and children are the "others". A shape may keep them,
//   so the code for others takes the slots, to tell which they are.
// - "Kept" is the form that the record holds them in: a KeptAttribute, or a KeptElement and all
//   that's inside it. No shape applies in there, so the code for kept content takes no slots.

import ./errors { Error }
import ./scalar { Scalar }
import ./scope { type_name }
import ./tree { Name }

// Only an xsi:type is known to hold a name, so a prefix in any other attribute is just text.
internal fn scalar_of(attribute: Name) -> Scalar {
  if attribute == type_name { :name } else { :text(:preserve) }
}

// Two prefixes for one namespace can hide a repeat from the parser.
internal fn check_unseen(name: Name, edit seen: Set<Name>) fails Error {
  if seen.has(name) { fail Error { problem: :duplicate_attribute(name) } }
  seen.add(name)
}
