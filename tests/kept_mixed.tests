// A mixed body keeps each child that it doesn't describe as a piece, in its place.

import treebind {
  Binding, ChildField, Description, Element, Error, InvalidDescription, KeptElement, Name,
  OtherChildren, Shape, Unknown, Value,
}
import ./helpers { Paragraph, markup_of, outcome, refusal, show, tree }

fn paragraphs(key: Str = "other") -> Binding {
  shape = Shape {
    id: "P",
    children: [ChildField { name: "b", occurs: :list_between(0, 2) }],
    body: :mixed("pieces", :collapse),
    other_children: OtherChildren { key },
  }

  Binding.new(Description { root: "p", root_shape: "P", shapes: [shape] })
}

const untidy = "<p> a <i> x  y </i> <b>c</b> </p>"
const tidy = "<p>a <i> x  y </i> <b>c</b></p>"

test "a kept child stays in its place, and the whitespace rule stops at it" {
  record = paragraphs().read(tree(untidy), each(Unknown.all))
  expect show(record) == "(pieces: ['a ', <other><i>[' x  y '], ' ', <b>'c'])"
  expect markup_of(paragraphs().write(record)) == tidy
  expect outcome(paragraphs(), "<p> <i/> a </p>") == "(pieces: [<other><i>[], ' a'])"
}

type Piece = text(Text) | b(Text) | other(KeptElement)

fn kept(local: Str) -> KeptElement { KeptElement { name: Name { local } } }

test "a variant of my own has a case for the kept children" {
  italic = KeptElement { ..kept("i"), children: [:text(" x  y ")] }
  paragraph = paragraphs().read_as<Paragraph<Piece>>(tree(untidy))
  expect paragraph.pieces == [:text("a "), :other(italic), :text(" "), :b("c")]
  expect markup_of(paragraphs().write_from(paragraph)) == tidy
}

test "a described child is counted, and never kept instead" {
  expect outcome(paragraphs(), "<p><b/><i/><b/><b/></p>")
    == "pieces.b: found 3, but the most allowed is 2"
  expect outcome(paragraphs(), "<p><b><i/></b></p>")
    == "pieces.b[0]: the element i isn't in the description"
}

test "an error's path says which kept child it's in" {
  expect outcome(paragraphs(), "<p><i/>a<b/><i 1=''/></p>")
    == `pieces.other[1].attributes[0]: "1" isn't a valid name`

  pieces: List<Piece> = [:other(kept("i")), :text("a"), :b(""), :other(kept("b"))]
  expect paragraphs().write_from(Paragraph { pieces }) fails Error {
    path: "pieces.other[1]",
    problem: :described_name(Name { namespace: "", local: "b" }),
  }
}

fn write_child(key: Str, value: Value) -> Element {
  paragraphs().write_from(Paragraph { pieces: [Value.element(key, value)] })
}

test "a kept child is only written under its own key" {
  italic: Value = :kept_element(Box.of(kept("i")))
  expect refusal(() => write_child("other", italic)) == "accepted"
  expect refusal(() => write_child("b", italic)) == "pieces.b[0]: expected text"
  expect refusal(() => write_child("i", italic)) == "pieces.i: there's no such field"
  expect refusal(() => write_child("other", :text("a")))
    == "pieces.other[0]: expected a kept element"
}

test "the key isn't a field of the record" {
  var record = paragraphs().read(tree("<p/>"))
  record["other"] = :list([])
  expect paragraphs().write(record) fails Error { path: "other", problem: :unknown_field }
}

test "the key clashes only with another child's" {
  expect paragraphs("b") fails InvalidDescription { shape: "P", flaw: :duplicate_key("b") }
  expect outcome(paragraphs("pieces"), "<p><i/></p>") == "(pieces: [<pieces><i>[]])"
}
