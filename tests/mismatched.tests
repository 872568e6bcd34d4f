// A user's type that doesn't suit the description is refused, and never filled by a guess.

import treebind { AttributeField, Bindable, Binding, ChildField, Error, Name, Shape }
import ./helpers { Holder, bind, refusal, tree, xsi }

fn single() -> Binding {
  bind([
    Shape { id: "R", children: [ChildField { name: "v", occurs: :optional, is_nullable: true }] },
  ])
}

fn read<T: Bindable>(child: Str) -> Holder<T> {
  single().read_as<Holder<T>>(tree("<r xmlns:i='{xsi}'>{child}</r>"))
}

test "text isn't read as another kind of value" {
  child: Str = each("<v/>", "<v>1</v>")
  expect read<Text>(child) succeeds
  expect refusal(() => read<Int>(child)) == "v: expected a whole number"
  expect refusal(() => read<Bool>(child)) == "v: expected true or false"
  expect refusal(() => read<Name>(child)) == "v: expected a name"
}

test "a single child isn't read into a list, or written from one" {
  expect refusal(() => read<List<Text>>("<v>a</v>")) == "v: expected a list"
  expect single().write_from(Holder<List<Text>> { v: ["a"] }) fails Error {
    path: "v",
    problem: :expected(:text),
  }
}

test "an optional is only none if its element is absent" {
  expect read<Text?>("").v is none
  expect read<Text?>("<v/>").v == ""
  expect refusal(() => read<Text?>("<v i:nil='true'/>")) == "v: expected text"
  expect refusal(() => read<Int?>("<v/>")) == "v: expected a whole number"
}

test "a none inside a some isn't written as absent" {
  expect single().write_from(Holder<Text??> { v: some(none) }) fails Error {
    path: "v",
    problem: :missing,
  }
}

test "only a record can be the root" {
  expect single().write_from(7) fails Error { problem: :expected(:record), .. }
}

fn mixed() -> Binding {
  children = [
    ChildField { name: "u", occurs: :list },
    ChildField { name: "br", content: :record("Break"), occurs: :list },
  ]

  bind([
    Shape { id: "R", children, body: :mixed("v", :preserve) },
    Shape { id: "Break", attributes: [AttributeField { name: "clear", is_optional: true }] },
  ])
}

type Lossy = u(Text, Text) | br

test "a case that holds two values is refused" {
  refused = Error { path: "v[0]", problem: :no_such_case("u") }
  expect mixed().read_as<Holder<List<Lossy>>>(tree("<r><u>a</u></r>")) fails refused
  expect mixed().write_from(Holder<List<Lossy>> { v: [:u("a", "b")] }) fails refused
}

test "a case that holds nothing can't drop a child's attributes" {
  refused = Error { path: "v[0]", problem: :no_such_case("br") }
  expect mixed().read_as<Holder<List<Lossy>>>(tree("<r><br/></r>")).v == [:br]
  expect mixed().read_as<Holder<List<Lossy>>>(tree("<r><br clear='all'/></r>")) fails refused
}

data Break { clear: Text? }
type Unsure = text(Text) | br(Break?)

test "a none in a case isn't written as an empty child" {
  refused = Error { path: "v[0].br", problem: :missing }
  expect mixed().write_from(Holder<List<Unsure>> { v: [:br(none)] }) fails refused
}

test "a tuple's values aren't written over each other, or read from one field" {
  binding = bind([Shape { id: "R", body: :text("", :int) }])
  refused = Error { problem: :unnamed_fields }
  expect binding.write_from((1, 2)) fails refused
  expect binding.read_as<(Int, Int)>(tree("<r>2</r>")) fails refused
}

type Numbered = text(Text) | u(Int)

test "a variant is only read from a piece that its case can hold" {
  expect refusal(() => read<Numbered>("<v i:nil='true'/>")) == "v: expected text or an element"
  expect mixed().read_as<Holder<List<Numbered>>>(tree("<r>a<u>1</u></r>")) fails Error {
    path: "v[1].u",
    problem: :expected(:int),
  }
}
