// Chains of elements named r, each inside the last. A depth counts the root.

import treebind { Binding, ChildField, Element, Shape }
import ./helpers { bind }

// The next elements of a chain, for a shape whose id is "R".
pub const inner_r = ChildField { name: "r", content: :record("R"), occurs: :list }

pub fn bind_chain(child: ChildField = inner_r) -> Binding {
  bind([Shape { id: "R", children: [child] }])
}

pub fn nest<T: Owned>(depth: Int, take innermost: T, wrap: fn(take T) -> T) -> T {
  var value = take innermost
  for _ in 1..depth { value = wrap(value) }
  value
}

pub fn chain_of_elements(depth: Int, name: Str = "r") -> Element {
  nest(depth, Element { name }, inner => Element { name, children: [:element(inner)] })
}

pub data Folder { r: List<Folder> = [] }

pub fn chain_of_folders(depth: Int) -> Folder {
  nest(depth, Folder {}, inner => Folder { r: [inner] })
}
