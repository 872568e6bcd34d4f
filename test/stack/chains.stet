// A library that reads chains of elements and writes them back, for host.py to call.

import treebind {
  Bindable, Binding, ChildField, Description, Element, IndentWidth, KeptElement, Nullable,
  OtherChildren, Shape,
}

// How each level holds the next.
type Link = listed | mixed | kept

data Listed { r: List<Listed> }
data Mixed { r: List<Piece> }
type Piece = text(Text) | r(Nullable<Mixed>)
data Kept { r: List<KeptElement> }

fn Link.binding(self) -> Binding {
  inner = ChildField { name: "r", content: :record("R"), occurs: :list, is_nullable: true }
  shape = match self {
    :listed => Shape { id: "R", children: [inner] }
    :mixed => Shape { id: "R", children: [inner], body: :mixed("r", :collapse) }
    :kept => Shape { id: "R", other_children: OtherChildren { key: "r" } }
  }

  Binding.new(Description { root: "r", root_shape: "R", shapes: [shape] })
}

fn chain(depth: Int) -> Element {
  var root = Element { name: "r" }
  for _ in 1..depth { root = Element { name: "r", children: [:element(root)] } }
  root
}

export fn links() -> List<Text> { Link.all.map(link => copy link.name) }

// Returns "written", or the error.
export fn round_trip(link_name: Str, depth: Int, is_typed: Bool, indent: IndentWidth?) -> Text {
  link = Link.from_name(link_name) else panic("the name is one of links()")
  {
    binding = link.binding()
    root = chain(depth)
    match link {
      _ if not is_typed => _ = binding.write(binding.read(root), indent)
      :listed => through<Listed>(binding, root, indent)
      :mixed => through<Mixed>(binding, root, indent)
      :kept => through<Kept>(binding, root, indent)
    }
  } catch e {
    return "{e}"
  }

  "written"
}

fn through<T: Bindable>(binding: Binding, root: Element, indent: IndentWidth?) {
  _ = binding.write_from(binding.read_as<T>(root), indent)
}
