// The checks that reading and writing share, so that each refuses what the other would.

import ./errors { Error, max_nesting }
import ./plan { ChildSlot, Layout }
import ./spec/counts { allows }
import ./value { Record }

// Each record and each kept element is a level, and the root's depth is 1. The failure only becomes
// an Error at the root, so it has no path.
internal fn check_depth(depth: Int) fails TooDeep {
  if depth > max_nesting { fail TooDeep {} }
}

internal fn check_required_attributes(layout: Layout, record: Record) fails Error {
  for slot in layout.attributes {
    if not slot.is_optional and not record.has(slot.key) {
      fail Error { path: slot.key, problem: :missing }
    }
  }
}

internal fn check_count(slot: ChildSlot, count: Size) fails Error {
  claim fails == not allows(slot.occurs, count)

  min = slot.occurs.min()
  if count < min { fail Error { path: slot.key, problem: :too_few(count, min) } }
  if slot.occurs.max() is some(max) and count > max {
    fail Error { path: slot.key, problem: :too_many(count, max) }
  }
}
