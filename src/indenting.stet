// Puts the children of an element that's being written on lines of their own.

import ./spec/leaves { text_is_blank }
import ./spec/indentation { breaks_read_as_text, is_indented, line_feed_and }
import ./spec/matching { children_in }
import ./spec/pieces { count_children, run_in_nodes, run_in_pieces, without_text }
import ./spec/spacing { settled }
import ./spec/xml_text { are_xml_nodes }
import ./tree { Node }
import ./value { Value }
import ./whitespace { Whitespace }

// The number of spaces for each level.
pub type IndentWidth = Int where 0 <= it <= 8

// Returns an element's children with a line break before each, and one after the last, in place of
// any text. Here and below, the depth is the element's own, and the root's is 1.
internal fn indented(take nodes: List<Node>, width: IndentWidth, depth: Int) -> List<Node> {
  require depth >= 1
  claim if are_xml_nodes(old nodes) { are_xml_nodes(result) }
  claim children_in(result) == children_in(old nodes) and text_is_blank(result)
  claim if (old nodes).is_empty() { result.is_empty() } else { is_indented(result, width, depth) }

  if nodes.is_empty() { return nodes }

  before_child = line_break(width * depth)
  var lines = List<Node>()
  lines.reserve(2 * nodes.size + 1)
  for done, node in take nodes {
    invariant children_in(lines) == children_in((old nodes)[..done]) and text_is_blank(lines)
    invariant run_in_nodes(lines, count_children(lines)).is_empty()
    invariant every gap in 0..count_children(lines) { run_in_nodes(lines, gap) == before_child }

    if node is :text(_) { continue }
    lines.push(:text(before_child))
    lines.push(node)
  }

  lines.push(:text(line_break(width * (depth - 1))))
  lines
}

// Whether a mixed body has children, and would read back with the same text if it were indented.
internal fn can_be_indented(
  pieces: [Value],
  rule: Whitespace,
  width: IndentWidth,
  depth: Int,
) -> Bool {
  require depth >= 1
  claim result
    == (without_text(pieces).size > 0 and breaks_read_as_text(rule, pieces, width, depth))

  var run = "", is_first = true
  for done, piece in pieces {
    spec seen = pieces[..done]
    spec gap = without_text(seen).size

    invariant run == run_in_pieces(seen, gap) and is_first == (gap == 0)
    invariant every earlier in 0..gap {
      run_in_pieces(seen, earlier)
        == settled(rule, line_feed_and(width * depth), earlier == 0, false)
    }

    match piece {
      :text(text) => run.add(text)
      else => {
        proof indentation.run_ends_at_child(pieces, done)
        if not line_break_reads_as(run, rule, width * depth, is_first, false) { return false }
        run.clear()
        is_first = false
      }
    }
  }

  not is_first and line_break_reads_as(run, rule, width * (depth - 1), false, true)
}

// This takes no longer than reading the run, since a line break that isn't written may be far
// larger.
fn line_break_reads_as(
  run: Str,
  rule: Whitespace,
  spaces: Int,
  is_first: Bool,
  is_last: Bool,
) -> Bool {
  require spaces >= 0
  claim result == (run == settled(rule, line_feed_and(spaces), is_first, is_last))

  proof spacing.blank_run_settles(rule, line_feed_and(spaces), is_first, is_last)
  if rule.trims and (is_first or is_last) { return run.is_empty() }
  if rule.squeezes { return run == " " }
  run.size == 1 + spaces and run == line_break(spaces)
}

fn line_break(spaces: Int) -> Text {
  require spaces >= 0
  claim result == line_feed_and(spaces)

  "\n" + " ".repeat(spaces)
}
