// A type that leads back to itself without using up any of the value is refused, and never panics.

import treebind { Bindable, Binding, ChildField, Error, Nullable, Shape, Value }
import ./helpers { Holder, Paragraph, bind, tree, xsi }

fn prose() -> Binding {
  b = ChildField { name: "b", occurs: :list }
  bind([Shape { id: "R", children: [b], body: :mixed("pieces", :preserve) }])
}

type Direct = text(Direct) | b(Text)
type Boxed = text(Box<Boxed>?) | b(Text)
type First = text(Second) | b(Text)
type Second = text(First) | other

// Expects text to be refused, and a child to be read and written.
fn expect_no_text<T: Bindable>() {
  binding = prose()
  (text, child) = (tree("<r>a</r>"), tree("<r><b>x</b></r>"))
  refused = Error { path: "pieces[0]", problem: :expected(:text) }
  expect binding.read_as<Paragraph<T>>(text) fails refused
  expect binding.write_from(binding.read_as<Paragraph<T>>(child)).children == child.children
}

test "text isn't read into a variant whose case for it holds that variant" {
  expect_no_text<Direct>()
  expect_no_text<Boxed>()
  expect_no_text<First>()
}

type Outer = text(Box<Inner>?) | b(Outer)
type Inner = text(Text) | back(Outer)

test "text is still read through variants that end at text" {
  a: Outer = :text(Box.of(:text("a")))
  root = tree("<r>a<b>a</b></r>")
  typed = prose().read_as<Paragraph<Outer>>(root)
  expect typed.pieces == [a, :b(a)]
  expect prose().write_from(typed).children == root.children
}

// Between them, these go around through each kind of type that hands a value on whole.
type Boxes = distinct Box<Boxes>
type Shares = distinct Frozen<Shares>
type Maybes = distinct Box<Maybes?>
type Nulls = distinct Nullable<Box<Nulls>>
type Layers = distinct Frozen<Nullable<Layered>?>
type Layered = text(Layers) | b(Layered)
type Doomed = text(Boxes) | b(Direct)

// Returns how many documents are accepted, of some that give the type each kind of value, or none.
fn count_read<T: Bindable>() -> Int {
  b = ChildField { name: "b", key: "v", occurs: :optional, is_nullable: true }
  shapes = [
    Shape { id: "R", children: [b] },
    Shape { id: "R", children: [ChildField { ..b, content: :scalar(:int) }] },
    Shape { id: "R", children: [ChildField { ..b, content: :record("R") }] },
    Shape { id: "R", children: [ChildField { ..b, occurs: :list }] },
    Shape { id: "R", children: [ChildField { ..b, key: none }], body: :mixed("v", :trim) },
    Shape { id: "R", body: :text("v", :text(:trim)) },
  ]

  var count = 0
  for shape in shapes {
    binding = bind([shape])
    for content in ["", "a", "<b/>", "<b>1</b>", "<b i:nil='true'/>"] {
      root = tree("<r xmlns:i='{xsi}'>{content}</r>")
      _ = binding.read_as<T>(root) catch Error(_) { continue }
      count += 1
    }
  }

  count
}

// Two of the documents have an empty list, and three have no field.
fn expect_no_value<T: Bindable>(may_be_absent: Bool = false) {
  expect count_read<T>() == 0
  expect count_read<Holder<List<T>>>() == 2
  expect count_read<Holder<T>>() == if may_be_absent { 3 } else { 0 }
}

test "a circle of wrappers gets no value from any document" {
  expect_no_value<Boxes>()
  expect_no_value<Shares>()
  expect_no_value<Nulls>()
  expect_no_value<Maybes>(may_be_absent: true)
}

test "a circle through a case for text gets no value from any document" {
  expect_no_value<Layered>()
  expect_no_value<Doomed>()
}

test "a null is still read if it's taken before it reaches such a circle" {
  expect count_read<Layers>() == 0
  expect count_read<Holder<List<Layers>>>() == 2 + 1
  expect count_read<Holder<Layers>>() == 3 + 3
}

data Titled<T> { title: T }
type Trapped = text(Boxes) | b(Boxes)

fn expect_missing<T: Bindable>() {
  binding = bind([Shape { id: "R", children: [ChildField { name: "title", occurs: :optional }] }])
  expect binding.read_as<Titled<T>>(tree("<r/>")) fails Error { path: "title", problem: :missing }
}

test "a circle has one error for an absent field, one for text and one for a child" {
  expect_missing<Boxes>()
  expect prose().read_as<Paragraph<Trapped>>(tree("<r>a</r>")) fails Error {
    path: "pieces[0]",
    problem: :expected(:text),
  }

  expect prose().read_as<Paragraph<Trapped>>(tree("<r><b>x</b></r>")) fails Error {
    path: "pieces[0].b",
    problem: :too_deep,
  }
}

type ByHand<T> { inner: T }
type ThroughHand = distinct Box<ByHand<ThroughHand>>

ByHand<T: Bindable> is Bindable {
  fn from_value(value: Value) -> ByHand<T> { ByHand { inner: T.from_value(value) } }
  fn to_value(self) -> Value? { @inner.to_value() }
  fn when_absent() -> ByHand<T>? { ByHand { inner: try T.when_absent() } }
}

test "an absent field is missing even if its circle goes through a conversion of my own" {
  expect_missing<ThroughHand>()
}
