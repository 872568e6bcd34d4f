// Says what an indented element holds, and why indenting leaves its record as it was.

import ../plan { ChildSlot, Layout }
import ../tree { Name, Node }
import ../value { Record, Value }
import ../whitespace { Whitespace }
import ./keeping { other_children }
import ./matching { Rules, children_have_slots, children_in, children_named, fields_match }
import ./names { Context }
import ./pieces { count_children, run_in_nodes, run_in_pieces, runs_match, without_text }
import ./spacing { settled }

pub spec fn line_feed_and(spaces: Int) -> [u8] { ['\n'] + repeated_byte(' ', spaces) }

// The line break that goes after `gap` of an element's `count` children. The root's depth is 1.
pub spec fn break_in_gap(count: Int, gap: Int, width: Int, depth: Int) -> [u8] {
  line_feed_and(if gap < count { width * depth } else { width * (depth - 1) })
}

// Whether the only text in each gap between the children is its line break.
pub spec fn is_indented(nodes: [Node], width: Int, depth: Int) -> Bool {
  every gap in 0..=count_children(nodes) {
    run_in_nodes(nodes, gap) == break_in_gap(count_children(nodes), gap, width, depth)
  }
}

// Whether the text in each gap is what the rule would leave of its line break.
pub spec fn breaks_read_as_text(rule: Whitespace, pieces: [Value], width: Int, depth: Int) -> Bool {
  last_gap = without_text(pieces).size
  every gap in 0..=last_gap {
    run_in_pieces(pieces, gap)
      == settled(rule, break_in_gap(last_gap, gap, width, depth), gap == 0, gap == last_gap)
  }
}

// An `:elements` body's fields depend on its children, and not on the text between them.
pub proof fn fields_ignore_text(
  rules: Rules,
  context: Context,
  layout: Layout,
  plain: [Node],
  lines: [Node],
  record: Record,
) {
  require children_in(lines) == children_in(plain)
  require fields_match(rules, context, layout, plain, record)
  claim fields_match(rules, context, layout, lines, record)

  same_children_are_others(context, layout.children, plain, lines)
  prove every slot in layout.children {
    children_named(context, lines, slot.name) == children_named(context, plain, slot.name)
  } by {
    same_children_are_named(context, plain, lines, slot.name)
  }
}

proof fn same_children_are_named(context: Context, a: [Node], b: [Node], name: Name) {
  require children_in(a) == children_in(b)
  decreases a.size + b.size
  claim children_named(context, a, name) == children_named(context, b, name)

  if a.last() is some(:text(_)) {
    same_children_are_named(context, a[..a.size - 1], b, name)
  } else if b.last() is some(:text(_)) {
    same_children_are_named(context, a, b[..b.size - 1], name)
  } else if not a.is_empty() {
    same_children_are_named(context, a[..a.size - 1], b[..b.size - 1], name)
  }
}

proof fn same_children_are_others(context: Context, slots: [ChildSlot], a: [Node], b: [Node]) {
  require children_in(a) == children_in(b)
  decreases a.size + b.size
  claim other_children(context, slots, a) == other_children(context, slots, b)
  claim children_have_slots(context, slots, a) == children_have_slots(context, slots, b)

  if a.last() is some(:text(_)) {
    same_children_are_others(context, slots, a[..a.size - 1], b)
  } else if b.last() is some(:text(_)) {
    same_children_are_others(context, slots, a, b[..b.size - 1])
  } else if not a.is_empty() {
    same_children_are_others(context, slots, a[..a.size - 1], b[..b.size - 1])
  }
}

// A mixed body that can be indented has the same pieces of text afterward.
pub proof fn breaks_stand_for_text(
  rule: Whitespace,
  plain: [Node],
  lines: [Node],
  pieces: [Value],
  width: Int,
  depth: Int,
) {
  require children_in(lines) == children_in(plain), is_indented(lines, width, depth)
  require count_children(plain) == without_text(pieces).size
  require breaks_read_as_text(rule, pieces, width, depth)
  claim runs_match(rule, lines, pieces)
}

// Nothing after a child adds to the text before it.
pub proof fn run_ends_at_child(pieces: [Value], at: Int) {
  spec gap = without_text(pieces[..at]).size

  require 0 <= at < pieces.size, pieces[at] is not :text(_)

  claim gap < without_text(pieces).size
  claim run_in_pieces(pieces, gap) == run_in_pieces(pieces[..at], gap)

  if at < pieces.size - 1 { run_ends_at_child(pieces[..pieces.size - 1], at) }
}
