// Puts the children of an element that's being written on lines of their own.

import ./tree { Node }
import ./whitespace { Whitespace }

// The number of spaces for each level.
pub type IndentWidth = Int where 0 <= it <= 8

// Returns an element's children with a line break before each, and one after the last, in place of
// any text. Here and below, the depth is the element's own, and the root's is 1.
internal fn indented(take nodes: List<Node>, width: IndentWidth, depth: Int) -> List<Node> {
  if nodes.is_empty() { return nodes }

  before_child = line_break(width * depth)
  var lines = List<Node>()
  lines.reserve(2 * nodes.size + 1)
  for node in take nodes {
    if node is :text(_) { continue }
    lines.push(:text(before_child))
    lines.push(node)
  }

  lines.push(:text(line_break(width * (depth - 1))))
  lines
}

// Whether a mixed body has children, and would read back with the same text if it were indented.
internal fn can_be_indented(
  nodes: [Node],
  rule: Whitespace,
  width: IndentWidth,
  depth: Int,
) -> Bool {
  var run = "", is_first = true
  for node in nodes {
    match node {
      :text(text) => run.add(text)
      :element(_) => {
        if not line_break_reads_as(run, rule, width * depth, is_at_end: is_first) { return false }
        run.clear()
        is_first = false
      }
    }
  }

  not is_first and line_break_reads_as(run, rule, width * (depth - 1), is_at_end: true)
}

// This takes no longer than reading the run, since a line break that isn't written may be far
// larger.
fn line_break_reads_as(run: Str, rule: Whitespace, spaces: Int, is_at_end: Bool) -> Bool {
  if rule.trims and is_at_end { return run.is_empty() }
  if rule.squeezes { return run == " " }
  run.size == 1 + spaces and run == line_break(spaces)
}

fn line_break(spaces: Int) -> Text { "\n" + " ".repeat(spaces) }
