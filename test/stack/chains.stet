// A library that reads and writes chains of elements, for host.py to call.

import treebind {
  Bindable, Binding, ChildField, Description, Element, IndentWidth, KeptElement, Name, Nullable,
  OtherChildren, Record, Shape, Value,
}

// How each level holds the next. There's one for each way that reading or writing can recurse.
type Link = listed | single | mixed | before_kept | after_kept | kept

// Returns the names of the links.
export fn links() -> List<Text> { Link.all.map(link => copy link.name) }

// Returns "ok" or the error, for reading a chain and then for writing one.
export fn outcomes(link_name: Str, depth: Int, is_typed: Bool, indent: IndentWidth?) -> List<Text> {
  link = Link.from_name(link_name) else panic("the name is one of links()")
  description = Description { root: "r", root_shape: "R", shapes: [link.shape()] }
  chain = Chain { binding: Binding.new(description) catch e { return ["{e}"] }, depth, indent }
  if not is_typed { return chain.plain(inner => link.field(inner)) }

  match link {
    :listed => chain.typed<Listed>(inner => Listed(AtSizeLimit { r: [inner] }))
    :single => chain.typed<Single>(inner => Single(AtSizeLimit { r: :value(Box.of(inner)) }))
    :mixed => chain.typed<Mixed>(inner => Mixed(AtSizeLimit { r: [:r(:value(inner))] }))
      + chain.typed<Inlinable>(inner => Inlinable { r: [:r(:value(inner))] })
      + chain.typed<Prose>(inner => Prose { r: [:r(:value(inner))] })
    :before_kept | :after_kept => chain.typed<Keeping>(inner => Keeping { r: [inner] })
    :kept => chain.typed<AtSizeLimit<List<KeptElement>>>(inner => AtSizeLimit {
      r: [kept_around(inner.r.first())],
    })
  }
}

fn Link.shape(self) -> Shape {
  r = ChildField { name: "r", content: :record("R"), occurs: :list, is_nullable: true }
  listed = Shape { id: "R", children: [r] }
  match self {
    :listed => listed
    :single => Shape { id: "R", children: [ChildField { ..r, occurs: :optional }] }
    :mixed => Shape { ..listed, body: :mixed("r", :collapse) }
    :before_kept => Shape { ..listed, other_children: OtherChildren { key: "extra" } }
    :after_kept => Shape { ..listed, other_children: OtherChildren { key: "extra", before: "r" } }
    :kept => Shape { id: "R", other_children: OtherChildren { key: "r" } }
  }
}

// Returns the field `r` of a record that's one level deeper than this one.
fn Link.field(self, take inner: Record) -> Value {
  match self {
    :listed | :before_kept | :after_kept => :list([:record(inner)])
    :single => :record(inner)
    :mixed => :list([:element("r", :record(inner))])
    :kept => {
      child: KeptElement? = if inner["r"] is :list([:kept_element(kept)]) {
        kept.value
      } else {
        none
      }

      :list([:kept_element(Box.of(kept_around(child)))])
    }
  }
}

fn kept_around(take child: KeptElement?) -> KeptElement {
  var kept = KeptElement { name: Name { local: "r" } }
  if take child is some(inner) { kept.children.push(:element(inner)) }
  kept
}

// The depth counts the root.
type Chain { binding: Binding, depth: Int, indent: IndentWidth? }

const innermost = Element { name: "r" }

fn Chain.tree(self) -> Element {
  var root = innermost
  for _ in 1..@depth { root = Element { name: "r", children: [:element(root)] } }
  root
}

fn Chain.plain(self, field: fn(take Record) -> Value) -> List<Text> {
  reading = outcome(() => { _ = @binding.read(@tree()) })
  writing = outcome(() => {
    var record = @binding.read(innermost)
    for _ in 1..@depth {
      inner = replace(edit record, @binding.read(innermost))
      record["r"] = field(inner)
    }

    _ = @binding.write(record, @indent)
  })

  [reading, writing]
}

fn Chain.typed<T: Bindable>(self, wrap: fn(take T) -> T) -> List<Text> {
  reading = outcome(() => { _ = @binding.read_as<T>(@tree()) })
  writing = outcome(() => {
    var record = @binding.read_as<T>(innermost)
    for _ in 1..@depth { record = wrap(record) }
    _ = @binding.write_from(record, @indent)
  })

  [reading, writing]
}

fn outcome(call: fn() fails treebind.Error) -> Text {
  call() catch e { return "{e}" }
  "ok"
}

data Keeping { r: List<Keeping>, extra: List<KeptElement> = [] }

// These are at least as large as README.md says will fit.
type Listed = distinct AtSizeLimit<List<Listed>>
type Single = distinct AtSizeLimit<Nullable<Box<Single>>?>
type Mixed = distinct AtSizeLimit<List<Piece<Mixed>>>
type Piece<T> = text(Text) | r(Nullable<T>)

// Most of this type's size is in cases, where the others have fields.
data Prose { r: List<Span> }

type Span =
  | text(Text)
  | r(Nullable<Prose>)
  | a(Nullable<Prose>)
  | b(Nullable<Prose>)
  | i(Nullable<Prose>)
  | q(Nullable<Prose>)
  | s(Nullable<Prose>)
  | u(Nullable<Prose>)
  | em(Nullable<Prose>)
  | sub(Nullable<Prose>)

// This alone has the 30 fields that README.md allows a whole type.
data AtSizeLimit<T> {
  r: T,
  f01: Text? = none,
  f02: Text? = none,
  f03: Text? = none,
  f04: Text? = none,
  f05: Text? = none,
  f06: Text? = none,
  f07: Text? = none,
  f08: Text? = none,
  f09: Text? = none,
  f10: Text? = none,
  f11: Text? = none,
  f12: Text? = none,
  f13: Text? = none,
  f14: Text? = none,
  f15: Text? = none,
  f16: Text? = none,
  f17: Text? = none,
  f18: Text? = none,
  f19: Text? = none,
  f20: Text? = none,
  f21: Text? = none,
  f22: Text? = none,
  f23: Text? = none,
  f24: Text? = none,
  f25: Text? = none,
  f26: Text? = none,
  f27: Text? = none,
  f28: Text? = none,
  f29: Text? = none,
}

// With 20 fields, this is small enough for more of its code to be inlined, which can take more
// stack.
data Inlinable {
  r: List<Piece<Inlinable>>,
  f01: Text? = none,
  f02: Text? = none,
  f03: Text? = none,
  f04: Text? = none,
  f05: Text? = none,
  f06: Text? = none,
  f07: Text? = none,
  f08: Text? = none,
  f09: Text? = none,
  f10: Text? = none,
  f11: Text? = none,
  f12: Text? = none,
  f13: Text? = none,
  f14: Text? = none,
  f15: Text? = none,
  f16: Text? = none,
  f17: Text? = none,
  f18: Text? = none,
  f19: Text? = none,
  f20: Text? = none,
}
