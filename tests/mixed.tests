import treebind { AttributeField, ChildField, Shape, Whitespace }
import ./helpers { bind, outcome, xsi }

fn read(whitespace: Whitespace, content: Str) -> Text {
  bold = ChildField { name: "b", content: :record("Bold"), occurs: :list }
  binding = bind([
    Shape {
      id: "Paragraph",
      attributes: [AttributeField { name: "xml:lang", is_optional: true }],
      children: [bold, ChildField { name: "n", occurs: :list_between(0, 2), is_nullable: true }],
      body: :mixed("p", whitespace),
    },
    Shape { id: "Bold", children: [bold], body: :mixed("in", :squeeze) },
  ])

  outcome(binding, "<r xmlns:i='{xsi}'>{content}</r>")
}

test "text and children keep their order" {
  expect read(:preserve, "a<n>1</n>b<b>c<b>d</b></b><n>2</n>e")
    == "(p: ['a', <n>'1', 'b', <b>(in: ['c', <b>(in: ['d'])]), <n>'2', 'e'])"
}

test "mixed content is a list even with one piece or none" {
  expect read(:preserve, "") == "(p: [])"
  expect read(:preserve, "a") == "(p: ['a'])"
  expect read(:preserve, "<n/>") == "(p: [<n>''])"
  expect read(:preserve, "<n i:nil='true'/>") == "(p: [<n>null])"
}

test "how the parser split the text makes no difference" {
  expect read(:collapse, "| | a |  |b<n/>|<n/> | ") == "(p: ['a b', <n>'', <n>''])"
}

test "a space beside a child is never lost" {
  content = "  a  <n>1</n>\n<n>2</n>  b  "
  expect read(:preserve, content) == "(p: ['  a  ', <n>'1', '\n', <n>'2', '  b  '])"
  expect read(:trim, content) == "(p: ['a  ', <n>'1', '\n', <n>'2', '  b'])"
  expect read(:squeeze, content) == "(p: [' a ', <n>'1', ' ', <n>'2', ' b '])"
  expect read(:collapse, content) == "(p: ['a ', <n>'1', ' ', <n>'2', ' b'])"
  expect read(:collapse, " <b>one  </b>two") == "(p: [<b>(in: ['one ']), 'two'])"
}

test "children are counted and checked in mixed content too" {
  expect read(:preserve, "<n/>a<n/>b<n/>") == "p.n: found 3, but the most allowed is 2"
  expect read(:preserve, "<b/><b>a<u/></b>") == "p.b[1].in: the element u isn't in the description"
}
