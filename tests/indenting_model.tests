// A slow model of indenting, which knows nothing of bodies or whitespace rules. From the root down,
// it tries the line breaks on an element, and keeps them if the tree still reads as the same
// record. If it doesn't, the element and all that's inside it stay as they are without a width.

import treebind { Binding, Element, Node }

pub fn model_indented(binding: Binding, plain: Element, width: Int) -> Element {
  record = binding.read(plain)
  var root = copy plain, paths: List<List<Int>> = [[]]
  while paths.pop() is some(path) {
    var tried = copy root
    positions = break_lines(edit tried, path, width, 0)
    if positions.is_empty() or binding.read(tried) != record { continue }

    root = tried
    for at in positions { paths.push(path + [at]) }
  }

  root
}

// Returns the new positions of the children of the element that the path leads to.
fn break_lines(edit element: Element, path: [Int], width: Int, around: Int) -> List<Int> {
  if path.first() is some(at) {
    :element(child) = edit element.children[at] else panic("a path only leads through elements")
    return break_lines(edit child, path[1..], width, around + 1)
  }

  level = " ".repeat(width)
  var nodes = List<Node>(), positions = List<Int>()
  for node in element.children.filter(each => each is :element(_)) {
    nodes.push(:text("\n{level.repeat(around + 1)}"))
    positions.push(nodes.size)
    nodes.push(node)
  }

  nodes.push(:text("\n{level.repeat(around)}"))
  element.children = nodes
  positions
}
