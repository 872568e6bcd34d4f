// A slow model of indenting, which knows nothing of bodies or whitespace rules. It tries the line
// breaks on each element in turn, and keeps them if the tree still reads as the same record.

import treebind { Binding, Element, Node }

pub fn model_indented(binding: Binding, plain: Element, width: Int) -> Element {
  record = binding.read(plain)
  var root = copy plain
  for path in parents_in(plain) {
    var tried = copy root
    break_lines(edit tried, path, width, 0)
    if binding.read(tried) == record { root = tried }
  }

  root
}

// Returns the path of each element that has children. An element comes after those inside it, whose
// paths its line breaks would change.
fn parents_in(element: Element) -> List<List<Int>> {
  var paths = List<List<Int>>()
  for at, node in element.children {
    :element(child) = node else continue
    for path in parents_in(child) { paths.push([Int(at)] + path) }
  }

  if element.children.any(node => node is :element(_)) { paths.push([]) }
  paths
}

fn break_lines(edit element: Element, path: [Int], width: Int, around: Int) {
  if path.first() is some(at) {
    :element(child) = edit element.children[at] else panic("a path only leads through elements")
    return break_lines(edit child, path[1..], width, around + 1)
  }

  level = " ".repeat(width)
  var nodes = List<Node>()
  for node in element.children.filter(each => each is :element(_)) {
    nodes.push(:text("\n{level.repeat(around + 1)}"))
    nodes.push(node)
  }

  nodes.push(:text("\n{level.repeat(around)}"))
  element.children = nodes
}
