// Puts the children of an element that's being written on lines of their own.

import ./tree { Node }

// The number of spaces for each level.
pub type IndentWidth = Int where 0 <= it <= 8

// Returns an element's children with a line break before each, and one after the last. The depth is
// the element's own, and the root's is 1.
internal fn indented(take nodes: List<Node>, width: IndentWidth, depth: Int) -> List<Node> {
  if nodes.is_empty() { return nodes }

  before_child = line_break(width * depth)
  var lines = List<Node>()
  lines.reserve(2 * nodes.size + 1)
  for node in take nodes {
    lines.push(:text(before_child))
    lines.push(node)
  }

  lines.push(:text(line_break(width * (depth - 1))))
  lines
}

fn line_break(spaces: Int) -> Text { "\n" + " ".repeat(spaces) }
