import treebind {
  AttributeField, Binding, ChildField, Description, Namespace, Occurs, Shape, Unknown,
}
import ./helpers { bind, outcome, xsi }

fn order() -> Binding {
  bind([
    Shape {
      id: "Order",
      attributes: [AttributeField { name: "id", scalar: :int }],
      children: [
        ChildField { name: "note", content: :scalar(:text(:collapse)), occurs: :optional },
        ChildField { name: "price", key: "prices", content: :record("Price"), occurs: :list },
      ],
    },
    Shape {
      id: "Price",
      attributes: [AttributeField { name: "a:unit", is_optional: true }],
      body: :text("cents", :int),
    },
  ])
}

test "attributes, children and text become fields" {
  markup = """
    <r id='7' xmlns:p='urn:a'>
      <price p:unit='EUR'>250</price>
      <note> Ring  twice </note>
      <price>1|00</price>
    </r>
    """

  expect outcome(order(), markup)
    == "(id: 7, note: 'Ring twice', prices: [(cents: 250, unit: 'EUR'), (cents: 100)])"
}

fn with_items(occurs: Occurs, count: Int) -> Text {
  binding = bind([Shape { id: "R", children: [ChildField { name: "i", occurs }] }])
  outcome(binding, "<r>{"<i>x</i>".repeat(count)}</r>")
}

test "a declared list is a list with one item or none" {
  expect with_items(:list, 0) == "(i: [])"
  expect with_items(:list, 1) == "(i: ['x'])"
  expect with_items(:list_between(0, 1), 0) == "(i: [])"
  expect with_items(:list_between(1, 1), 1) == "(i: ['x'])"
}

test "a single value is never a list" {
  expect with_items(:optional, 0) == "()"
  expect with_items(each(Occurs.once, Occurs.optional), 1) == "(i: 'x')"
  expect with_items(each(Occurs.once, Occurs.optional), 2)
    == "i: found 2, but the most allowed is 1"
}

test "counts are checked at both ends" {
  expect with_items(:once, 0) == "i: found 0, but the least allowed is 1"
  expect with_items(:list_at_least(2), 1) == "i: found 1, but the least allowed is 2"
  expect with_items(:list_at_least(2), 2) == "(i: ['x', 'x'])"
  expect with_items(:list_between(2, 3), 1) == "i: found 1, but the least allowed is 2"
  expect with_items(:list_between(2, 3), 3) == "(i: ['x', 'x', 'x'])"
  expect with_items(:list_between(2, 3), 4) == "i: found 4, but the most allowed is 3"
}

test "a name is matched by its namespace, and not by its prefix" {
  expect outcome(order(), "<r id='1' xmlns:a='urn:b'><price a:unit='x'>1</price></r>")
    == `prices[0]: the attribute {urn:b}unit isn't in the description`
  expect outcome(order(), "<r id='1'><note xmlns='urn:a'/></r>")
    == `the element {urn:a}note isn't in the description`
  expect outcome(order(), "<r id='1' xmlns='urn:a'/>") == `the root can't be {urn:a}r`
}

test "a declaration doesn't reach the next sibling" {
  markup = "<r id='1'><price xmlns:p='urn:a'>1</price><price p:unit='x'>2</price></r>"
  expect outcome(order(), markup) == `prices[1]: the prefix "p" isn't declared`
}

test "an attribute can't be repeated under another prefix" {
  markup = "<r id='1' xmlns:p='urn:a' xmlns:q='urn:a'><price p:unit='x' q:unit='y'>1</price></r>"
  expect outcome(order(), markup) == `prices[0]: the attribute {urn:a}unit is repeated`
}

test "what has no field is refused, and not dropped" {
  expect outcome(order(), "<r id='1'>hello</r>") == `the text "hello" isn't in the description`
  expect outcome(order(), "<r id='1'><note to='Al'/></r>")
    == "note: the attribute to isn't in the description"
  expect outcome(order(), "<r id='1'><note>a<b/>c</note></r>")
    == "note: the element b isn't in the description"
}

test "unknown attributes and children are skipped on request" {
  markup = "<r id='1' new='x'><extra>y<price>1</price></extra><note to='Al'>z</note></r>"
  expect outcome(order(), markup, :skip) == "(id: 1, note: 'z', prices: [])"
}

test "skipping never leaves a hole in text" {
  prose = bind([Shape { id: "R", body: :mixed("p", :preserve) }])
  expect outcome(prose, "<r>do <b>not</b> go</r>", :skip)
    == "p: the element b isn't in the description"
  expect outcome(order(), "<r id='1'><note>do <b>not</b> go</note></r>", :skip)
    == "note: the element b isn't in the description"
  expect outcome(order(), "<r id='1'>hi</r>", :skip) == `the text "hi" isn't in the description`
}

test "a schema's location isn't data, but xsi:type is" {
  hints = "xmlns:i='{xsi}' i:schemaLocation='urn:a a.xsd' i:noNamespaceSchemaLocation='b.xsd'"
  expect outcome(order(), "<r id='1' {hints}/>") == "(id: 1, prices: [])"
  expect outcome(order(), "<r id='1' {hints} i:type='Rush'/>")
    == "the attribute \{{xsi}}type isn't in the description"
}

test "an attribute that's only named like a schema's location is data" {
  local: Str = each("schemaLocation", "noNamespaceSchemaLocation")
  expect outcome(order(), "<r id='1' {local}='a.xsd'/>")
    == "the attribute {local} isn't in the description"
  expect outcome(order(), "<r id='1' xmlns:xsi='urn:b' xsi:{local}='a.xsd'/>")
    == "the attribute \{urn:b}{local} isn't in the description"
}

test "a schema's location is kept if it's described" {
  binding = Binding.new(Description {
    namespaces: [Namespace { prefix: "s", uri: xsi }],
    root: "r",
    root_shape: "R",
    shapes: [Shape { id: "R", attributes: [AttributeField { name: "s:schemaLocation" }] }],
  })

  expect outcome(binding, "<r xmlns:i='{xsi}' i:schemaLocation='a.xsd'/>", each(Unknown.all))
    == "(schemaLocation: 'a.xsd')"
}

test "xml:space is an attribute like any other, and doesn't override the whitespace rule" {
  attributes = [AttributeField { name: "xml:space" }]
  binding = bind([Shape { id: "R", attributes, body: :text("value", :text(:collapse)) }])
  expect outcome(binding, "<r xml:space='preserve'> a  b </r>")
    == "(space: 'preserve', value: 'a b')"
}

test "a failure says which field is wrong" {
  expect outcome(order(), "<r/>") == "id: it's missing"
  expect outcome(order(), "<r id='1'><price>1</price><price/></r>")
    == `prices[1].cents: "" isn't a whole number that fits in 64 bits`
}
