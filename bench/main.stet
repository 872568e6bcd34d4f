// Times reading and writing on large trees. Its arguments are the number of items in each, and
// any width to indent by.

import treebind {
  Attribute, AttributeField, Binding, ChildField, Description, Element, IndentWidth, Namespace,
  Node, OtherChildren, Shape,
}

const catalog = Description {
  namespaces: [Namespace { uri: "urn:catalog" }],
  root: "item",
  root_shape: "Item",
  shapes: [
    Shape {
      id: "Item",
      attributes: [AttributeField { name: "id", scalar: :int, is_optional: true }],
      children: [
        ChildField { name: "title", content: :scalar(:text(:collapse)), occurs: :optional },
        ChildField { name: "kind", content: :scalar(:name), occurs: :optional },
        ChildField { name: "prose", content: :record("Prose"), occurs: :optional },
        ChildField { name: "item", content: :record("Item"), occurs: :list },
      ],
    },
    Shape {
      id: "Prose",
      children: [ChildField { name: "b", occurs: :list }],
      body: :mixed("pieces", :collapse),
    },
  ],
}

// The same trees are all kept under this one.
const keeper = Description {
  namespaces: [Namespace { uri: "urn:catalog" }],
  root: "item",
  root_shape: "Item",
  shapes: [
    Shape { id: "Item", other_attributes: "more", other_children: OtherChildren { key: "extra" } },
  ],
}

const default_namespace = Attribute { name: "xmlns", value: "urn:catalog" }

fn leaf(name: Str, text: Str) -> Node { :element(Element { name, children: [:text(text)] }) }

fn item(id: Int, take child: Node) -> Node {
  :element(Element {
    name: "item",
    attributes: [Attribute { name: "id", value: "{id}" }],
    children: [child],
  })
}

fn root_of(take children: List<Node>) -> Element {
  Element { name: "item", attributes: [default_namespace], children }
}

fn long_list(count: Int) -> Element {
  root_of(List.filled_by(count, id => item(id, leaf("title", "  A title,\n  number {id} "))))
}

fn long_prose(count: Int) -> Element {
  children =
    List.filled_by(count * 2, at => if at % 2 == 0 { leaf("b", "bold") } else { :text(" and  ") })
  root_of([:element(Element { name: "prose", children })])
}

fn many_namespaces(count: Int) -> Element {
  var root = root_of(List.filled_by(count, id => item(id, leaf("kind", "p{id}:x"))))
  for id in 0..count {
    root.attributes.push(Attribute { name: "xmlns:p{id}", value: "urn:{id}" })
  }

  root
}

fn many_attributes(count: Int) -> Element {
  var root = root_of([])
  for id in 0..count {
    root.attributes.push(Attribute { name: "xmlns:p{id}", value: "urn:{id}" })
    root.attributes.push(Attribute { name: "p{id}:x", value: "{id}" })
  }

  root
}

// The worst case for finding a prefix, since every level declares another.
fn deep_declarations(count: Int) -> Element {
  var root = long_list(count)
  root.attributes.clear()
  for level in 0..254 {
    root.attributes.push(Attribute { name: "xmlns:p{level}", value: "urn:unused" })
    root = Element { name: "item", children: [:element(root)] }
  }

  root.attributes.push(default_namespace)
  root
}

fn time(label: Str, binding: Binding, root: Element, indent: IndentWidth?) {
  start = Clock.monotonic()
  record = binding.read(root)
  read_at = Clock.monotonic()
  written = binding.write(record, indent)
  written_at = Clock.monotonic()
  if binding.read(written) != record { panic("{label} didn't read back") }
  Console.print(
    "{label}: read in {(read_at - start).ms()} ms, written in {(written_at - read_at).ms()} ms"
  )
}

fn main() -> u8 {
  arguments = Env.args()
  count = arguments.first()?.to_int() else return usage()
  if count < 0 or arguments.size > 2 { return usage() }

  var indent: IndentWidth? = none
  if arguments.get(1) is some(width) {
    indent = IndentWidth.of(width.to_int() else return usage()) else return usage()
  }

  binding = Binding.new(catalog)
  time("a long list", binding, long_list(count), indent)
  time("long prose", binding, long_prose(count), indent)
  time("many namespaces", binding, many_namespaces(count), indent)
  time("deep declarations", binding, deep_declarations(count), indent)

  keeping = Binding.new(keeper)
  time("a long list, kept", keeping, long_list(count), indent)
  time("many attributes, kept", keeping, many_attributes(count), indent)
  0
}

fn usage() -> u8 {
  Log.line("usage: bench ITEMS [WIDTH]")
  2
}
