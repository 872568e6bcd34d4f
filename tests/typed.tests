import treebind { AttributeField, Binding, ChildField, Error, Name, Nullable, Record, Shape, Value }
import ./helpers { bind, is_xml_character, refusal, tree, xsi }

type Quantity = Int where it > 0

data Line { quantity: Quantity, is_gift: Bool? }
data Order { kind: Name, note: Nullable<Text>?, lines: List<Line> }

fn orders() -> Binding {
  bind([
    Shape {
      id: "Order",
      attributes: [AttributeField { name: "kind", scalar: :name }],
      children: [
        ChildField { name: "note", occurs: :optional, is_nullable: true },
        ChildField { name: "line", key: "lines", content: :record("Line"), occurs: :list },
      ],
    },
    Shape {
      id: "Line",
      attributes: [
        AttributeField { name: "gift", key: "is_gift", scalar: :bool, is_optional: true },
      ],
      body: :text("quantity", :int),
    },
  ])
}

fn read<T: treebind.Bindable>(content: Str) -> T {
  orders().read_as<T>(tree("<r xmlns:i='{xsi}' xmlns:p='urn:a' kind='p:rush'>{content}</r>"))
}

test "a tree is read into the user's own types" {
  expect read<Order>("<line gift='1'>2</line><line>3</line>") == Order {
    kind: Name { namespace: "urn:a", local: "rush" },
    note: none,
    lines: [Line { quantity: 2, is_gift: true }, Line { quantity: 3, is_gift: none }],
  }
}

test "absent, empty and null stay apart" {
  expect read<Order>("").note is none
  expect read<Order>("<note/>").note is some(:value(""))
  expect read<Order>("<note i:nil='true'/>").note is some(:null(_))
}

// Expects the order back, unless XML can't hold the text of its note.
fn expect_read_back<T: treebind.Bindable + Equal>(order: T, note: Str) {
  binding = orders()
  if note.chars.first_where(each => not is_xml_character(each)) is some(character) {
    refused = Error { path: "note", problem: :forbidden_character(Int(character)) }
    expect binding.write_from(order) fails refused
  } else {
    expect binding.read_as<T>(binding.write_from(order)) == order
  }
}

test "an order is written and read back" (lines: List<Line>, text: Text) {
  notes: List<Nullable<Text>?> = [none, :null(Record()), :value(text)]
  for note in notes {
    order = Order { kind: Name { local: "rush" }, note, lines }
    expect_read_back(order, if note is some(:value(_)) { text } else { "" })
  }
}

data Loose { kind: Value, note: Text = "", lines: List<Value> }
data Single { kind: Name, lines: Line }
data Narrow { kind: Name, lines: List<Line> } where lines.size < 2

test "a type that would blur or lose something is refused" {
  expect refusal(() => read<Loose>("<note/>")) == "accepted"
  expect refusal(() => read<Loose>("")) == "note: it's missing"
  expect refusal(() => read<Loose>("<note i:nil='true'/>")) == "note: expected text"
  expect refusal(() => read<Single>("<line>1</line>")) == "lines: expected a record"
  expect refusal(() => read<Narrow>("<note/>")) == "note: there's no such field"
}

test "a type's own rules are checked" {
  expect refusal(() => read<Order>("<line>1</line><line>0</line>"))
    == "lines[1].quantity: it breaks its type's rule, it > 0"
  expect refusal(() => read<Narrow>("<line>1</line><line>1</line>"))
    == "it breaks its type's rule, lines.size < 2"
}

data Gappy { kind: Name, lines: List<Line?> }

test "a none in a list is refused, and not dropped" {
  expect orders().write_from(Gappy { kind: Name { local: "rush" }, lines: [none] }) fails Error {
    path: "lines[0]",
    problem: :missing,
  }
}

data Noted { kind: Name, note: Nullable<Text?>, lines: List<Line> }

test "a none in a Nullable is refused, and not written as absent" {
  noted = Noted { kind: Name { local: "rush" }, note: :value(none), lines: [] }
  expect orders().write_from(noted) fails Error { path: "note", problem: :missing }
}

data RawNoted { kind: Name, note: Nullable<Value>, lines: List<Line> }

test "a Nullable's value is never written as null" {
  var noted = RawNoted { kind: Name { local: "rush" }, note: :value(:text("")), lines: [] }
  expect orders().read_as<RawNoted>(orders().write_from(noted)) == noted

  noted.note = :value(:null(Record()))
  expect orders().write_from(noted) fails Error { path: "note", problem: :not_nullable }
}

test "what isn't described is refused, unless the caller skips it" {
  extra = Name { local: "extra" }
  (root, refused) = each(
    (tree("<r kind='rush' extra='x'/>"), Error { problem: :unknown_attribute(extra) }),
    (tree("<r kind='rush'><extra/></r>"), Error { problem: :unknown_element(extra) }),
  )

  expect orders().read_as<Order>(root) fails refused
  expect orders().read_as<Order>(root, :refuse) fails refused
  expect orders().read_as<Order>(root, :skip)
    == Order { kind: Name { local: "rush" }, note: none, lines: [] }
}

data Tag { why: Text }
data Tagged { tag: Nullable<Tag> }

test "a Nullable keeps a null's attributes, reading and writing" {
  binding = bind([
    Shape {
      id: "R",
      children: [ChildField { name: "tag", content: :record("Tag"), is_nullable: true }],
    },
    Shape { id: "Tag", attributes: [AttributeField { name: "why" }] },
  ])

  root = tree("<r xmlns:a='urn:a' xmlns:xsi='{xsi}'><tag why='withheld' xsi:nil='true'/></r>")
  var attributes = Record()
  attributes["why"] = :text("withheld")
  tagged = Tagged { tag: :null(attributes) }
  expect binding.read_as<Tagged>(root) == tagged
  expect binding.write_from(tagged) == root
}

data Boxed { kind: Name, note: Box<Text?>, lines: List<Line> }

test "an optional in a wrapper reads back, even if it's absent" (note: Text?) {
  boxed = Boxed { kind: Name { local: "rush" }, note: Box.of(note), lines: [] }
  expect_read_back(boxed, note else "")
}

data AlwaysBoxed { kind: Name, note: Box<Text>, lines: List<Line> }

test "only a wrapper that holds an optional may be absent" {
  expect refusal(() => read<Boxed>("")) == "accepted"
  expect refusal(() => read<AlwaysBoxed>("")) == "note: it's missing"
}

type Inline = text(Text) | br | em(Prose)
data Prose { pieces: List<Inline> }

fn prose() -> Binding {
  children = [
    ChildField { name: "em", content: :record("Prose"), occurs: :list },
    ChildField { name: "br", content: :record("Empty"), occurs: :list, is_nullable: true },
    ChildField { name: "u", occurs: :list },
    ChildField { name: "text", occurs: :list },
  ]

  bind([Shape { id: "Prose", children, body: :mixed("pieces", :preserve) }, Shape { id: "Empty" }])
}

test "mixed content is a list of the user's variant" {
  markup = "<r>one<br/><em>two <em/></em> three</r>"
  emphasized = Prose { pieces: [:text("two "), :em(Prose { pieces: [] })] }
  expected = Prose { pieces: [:text("one"), :br, :em(emphasized), :text(" three")] }
  expect prose().read_as<Prose>(tree(markup)) == expected
  expect prose().write_from(expected).children == tree(markup).children
}

test "a child that the variant can't hold is refused" {
  expect prose().read_as<Prose>(tree("<r>a<u>b</u></r>")) fails Error {
    path: "pieces[1]",
    problem: :no_such_case("u"),
  }

  expect prose().read_as<Prose>(tree("<r xmlns:i='{xsi}'><br i:nil='true'/></r>")) fails Error {
    path: "pieces[0]",
    problem: :no_such_case("br"),
  }

  expect prose().read_as<Prose>(tree("<r><text>a</text></r>")) fails Error {
    path: "pieces[0]",
    problem: :child_keyed_text,
  }
}

type RawInline = text(Value) | u(Text)
data RawProse { pieces: List<RawInline> }

test "a variant's text is never written as a child" {
  words = RawProse { pieces: [:text(:text("a")), :u("b")] }
  expect prose().read_as<RawProse>(prose().write_from(words)) == words

  disguised = RawProse { pieces: [:text(:element("u", :text("b")))] }
  expect prose().write_from(disguised) fails Error { path: "pieces[0]", problem: :expected(:text) }
}
