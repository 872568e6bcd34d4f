fn declare(name: Str, value: Str) -> Attribute { Attribute { name, value } }

fn Scope.element(self, written: Str) -> Text { "{@element_name(written).to_name()}" }

test "the nearest declaration of a prefix wins" {
  outer_attributes = [declare("xmlns:a", "urn:outer"), declare("xmlns:b", "urn:b")]
  inner_attributes = [declare("xmlns:a", "urn:inner")]
  top = Scope.outermost()
  outer = top.enter(outer_attributes)
  between = outer.enter([])
  inner = between.enter(inner_attributes)
  expect inner.element("a:x") == `{urn:inner}x`
  expect inner.element("b:x") == `{urn:b}x`
  expect between.element("a:x") == `{urn:outer}x`
}

test "the default namespace applies to elements, and not to attributes" {
  attributes = [declare("xmlns", "urn:default")]
  top = Scope.outermost()
  scope = top.enter(attributes)
  expect scope.element("x") == `{urn:default}x`
  expect scope.attribute_name("x").to_name() == Name { local: "x" }
}

test "an empty declaration undoes an outer one" {
  declared = [declare("xmlns", "urn:default"), declare("xmlns:a", "urn:a")]
  undone = [declare("xmlns", ""), declare("xmlns:a", "")]
  top = Scope.outermost()
  outer = top.enter(declared)
  inner = outer.enter(undone)
  expect inner.element("x") == "x"
  expect inner.element("a:x") fails Error { problem: :undeclared_prefix("a"), .. }
}

test "xml is the only prefix that needs no declaration" {
  top = Scope.outermost()
  expect top.attribute_name("xml:lang").namespace == xml_namespace
  expect top.attribute_name("xsi:nil") fails Error { problem: :undeclared_prefix("xsi"), .. }
}

test "xml may be declared, with its own namespace" {
  attributes = [declare("xmlns:xml", xml_namespace)]
  top = Scope.outermost()
  scope = top.enter(attributes)
  expect scope.attribute_name("xml:lang").namespace == xml_namespace
}

test "a name has at most one colon, with something on each side" {
  written = each("", ":", ":a", "a:", "a:b:c")
  top = Scope.outermost()
  expect top.element_name(written) fails Error { problem: :malformed_name(_), .. }
  expect top.attribute_name(written) fails Error { problem: :malformed_name(_), .. }
}

test "a reserved or malformed declaration is refused" {
  attribute = each(
    declare("xmlns:xml", "urn:other"),
    declare("xmlns:xmlns", "urn:other"),
    declare("xmlns:a", xmlns_namespace),
    declare("xmlns:", "urn:a"),
    declare("xmlns:a:b", "urn:a"),
  )

  expect Scope.outermost().enter([attribute]) fails Error { problem: :invalid_declaration(_), .. }
}

test "an element can't declare a prefix twice" {
  twice = [declare("xmlns:a", "urn:one"), declare("xmlns:a", "urn:two")]
  expect Scope.outermost().enter(twice) fails Error { problem: :invalid_declaration("xmlns:a"), .. }
}
