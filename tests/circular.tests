// A type that leads back to itself without using up any of the value is refused, and never panics.

import treebind { Bindable, Binding, ChildField, Error, Shape }
import ./helpers { bind, tree }

data Holder<T> { pieces: T }

fn prose() -> Binding {
  b = ChildField { name: "b", occurs: :list }
  bind([Shape { id: "R", children: [b], body: :mixed("pieces", :preserve) }])
}

type Direct = text(Direct) | b(Text)
type Boxed = text(Box<Boxed>?) | b(Text)
type First = text(Second) | b(Text)
type Second = text(First) | other

// Expects text to be refused, and a child to be read and written.
fn expect_no_text<T: Bindable>() {
  binding = prose()
  (text, child) = (tree("<r>a</r>"), tree("<r><b>x</b></r>"))
  refused = Error { path: "pieces[0]", problem: :expected(:text) }
  expect binding.read_as<Holder<List<T>>>(text) fails refused
  expect binding.write_from(binding.read_as<Holder<List<T>>>(child)).children == child.children
}

test "text isn't read into a variant whose case for it holds that variant" {
  expect_no_text<Direct>()
  expect_no_text<Boxed>()
  expect_no_text<First>()
}

type Outer = text(Box<Inner>?) | b(Outer)
type Inner = text(Text) | back(Outer)

test "text is still read through variants that end at text" {
  a: Outer = :text(Box.of(:text("a")))
  root = tree("<r>a<b>a</b></r>")
  typed = prose().read_as<Holder<List<Outer>>>(root)
  expect typed.pieces == [a, :b(a)]
  expect prose().write_from(typed).children == root.children
}
