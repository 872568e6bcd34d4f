fn describe(shape: Shape) -> Description {
  Description {
    namespaces: [Namespace { uri: "urn:a" }, Namespace { prefix: "a", uri: "urn:a" }],
    root: "root",
    root_shape: shape.id,
    shapes: [shape],
  }
}

fn flaw_in(description: Description) -> Flaw? {
  _ = Plan.new(description) catch e { return e.flaw }
  none
}

fn flaw_with(
  attributes: [AttributeField],
  children: [ChildField],
  body: Body = :elements,
) -> Flaw? {
  flaw_in(describe(Shape { id: "S", attributes, children, body }))
}

test "names are resolved, and a key is the local name unless it's given" {
  plan = Plan.new(describe(Shape {
    id: "S",
    attributes: [AttributeField { name: "x" }, AttributeField { name: "xml:lang" }],
    children: [ChildField { name: "x", key: "inner", content: :record("S"), occurs: :optional }],
  }))

  layout = plan.layouts[plan.root_layout]
  expect layout.keys.keys() == ["x", "lang", "inner"]
  expect layout.attributes[0].name == Name { local: "x" }
  expect layout.children[0].name == Name { namespace: "urn:a", local: "x" }
  expect layout.children[0].holds == :layout(plan.root_layout)
}

test "two fields can't share a key" {
  id = AttributeField { name: "id" }
  expect flaw_with([id], [ChildField { name: "id" }]) == :duplicate_key("id")
  expect flaw_with([id], [], :text("id", :int)) == :duplicate_key("id")
}

test "two fields can't share a name, however it's spelled" {
  name = Name { namespace: "urn:a", local: "x" }
  children = [ChildField { name: "x" }, ChildField { name: "a:x", key: "other" }]
  attributes = [AttributeField { name: "a:x" }, AttributeField { name: "a:x", key: "other" }]
  expect flaw_with([], children) == :duplicate_name(name)
  expect flaw_with(attributes, []) == :duplicate_name(name)
}

test "a name that couldn't be written is refused" {
  name: Text = each("", "two words", "1st", "b:x", "a:", "xmlns:a")
  expect flaw_with([AttributeField { name }], []) == :invalid_name(name)
  expect flaw_with([], [ChildField { name }]) == :invalid_name(name)
  expect flaw_in(Description { ..describe(Shape { id: "S" }), root: name }) == :invalid_name(name)
}

expect flaw_with([AttributeField { name: "xmlns" }], []) == :invalid_name("xmlns")
expect flaw_with([], [ChildField { name: "x" }], :text("value", :int)) == :text_with_children
expect flaw_with([], [ChildField { name: "x", occurs: :list_between(2, 2) }]) is none

expect flaw_with([], [ChildField { name: "x", occurs: :list_between(3, 2) }])
  == :impossible_count("x")

test "each shape id names exactly one shape" {
  shape = Shape { id: "S" }
  expect flaw_with([], [ChildField { name: "x", content: :record("T") }]) == :unknown_shape("T")
  expect flaw_in(Description { ..describe(shape), root_shape: "T" }) == :unknown_shape("T")
  expect flaw_in(Description { ..describe(shape), shapes: [shape, shape] }) == :duplicate_shape
}

test "a prefix that couldn't be declared is refused" {
  var description = describe(Shape { id: "S" })
  description.namespaces.push(Namespace { prefix: each("", "a", "xml", "a b"), uri: "urn:b" })
  expect flaw_in(description) == :invalid_namespaces
}

test "a namespace that couldn't be declared is refused" {
  var description = describe(Shape { id: "S" })
  description.namespaces.push(Namespace { prefix: "b", uri: each("", xml_namespace) })
  expect flaw_in(description) == :invalid_namespaces
}

expect "{InvalidDescription { shape: "Order", flaw: :duplicate_key("id") }}"
  == `shape Order: the key "id" is already in use`

test "xsi:nil can't be a field, since it already means null" {
  var description = describe(Shape { id: "S", attributes: [AttributeField { name: "i:nil" }] })
  description.namespaces.push(Namespace { prefix: "i", uri: nil_name.namespace })
  expect flaw_in(description) == :invalid_name("i:nil")
}

test "the children of mixed content have keys of their own" {
  body: Body = :mixed("content", :preserve)
  children = [ChildField { name: "id" }, ChildField { name: "other", key: "id" }]
  expect flaw_with([AttributeField { name: "id" }], children[..1], body) is none
  expect flaw_with([], children, body) == :duplicate_key("id")
}

test "the key for other attributes clashes as an attribute's does" {
  shape = each(
    Shape { id: "S", attributes: [AttributeField { name: "more" }] },
    Shape { id: "S", children: [ChildField { name: "more" }] },
    Shape { id: "S", body: :text("more", :int) },
    Shape { id: "S", body: :mixed("more", :trim) },
  )

  expect flaw_in(describe(Shape { ..shape, other_attributes: "more" })) == :duplicate_key("more")
  expect flaw_in(describe(Shape { ..shape, other_attributes: "other" })) is none
}
