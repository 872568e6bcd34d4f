import ./scope { Scope }

fn name_in(namespace: Str) -> Name { Name { namespace, local: "x" } }

test "the description's prefixes are used, and others are made up around them" {
  var prefixes =
    Prefixes.new([Namespace { uri: "urn:default" }, Namespace { prefix: "ns1", uri: "urn:a" }])

  expect prefixes.element_name(name_in("urn:default")) == "x"
  expect prefixes.element_name(name_in("urn:a")) == "ns1:x"
  expect prefixes.attribute_name(name_in("urn:default")) == "ns2:x"
  expect prefixes.attribute_name(name_in(xsi_namespace)) == "xsi:x"
  expect prefixes.attribute_name(name_in(xml_namespace)) == "xml:x"
  expect prefixes.attribute_name(name_in("")) == "x"
  expect prefixes.declarations().map(each => each.name)
    == ["xmlns", "xmlns:ns1", "xmlns:ns2", "xmlns:xsi"]
  expect not prefixes.clashes_with_default
}

test "every spelling resolves to its name, unless a clash is reported" {
  uris: List<Text> = ["", "urn:a", "urn:b", xsi_namespace, xml_namespace]
  preferred = Namespace { prefix: each("", "xsi", "ns1", "ns2"), uri: "urn:a" }
  element = name_in(each(uris))
  attribute = name_in(each(uris))
  var prefixes = Prefixes.new([preferred])
  element_spelling = prefixes.element_name(element)
  attribute_spelling = prefixes.attribute_name(attribute)

  declarations = prefixes.declarations()
  outermost = Scope.outermost()
  scope = outermost.enter(declarations)
  expect scope.attribute_name(attribute_spelling).is_same(attribute)
  expect scope.element_name(element_spelling).is_same(element) != prefixes.clashes_with_default
}

test "a made-up prefix never replaces one of the description's, however many are taken" {
  taken = each(0..=5)
  var preferred = List.filled_by(taken, at => Namespace { prefix: "ns{at + 1}", uri: "urn:{at}" })
  preferred.push(Namespace { prefix: "xsi", uri: "urn:not-xsi" })
  namespace: Str = each("urn:new", xsi_namespace)
  var prefixes = Prefixes.new(preferred)

  expect prefixes.attribute_name(name_in(namespace)) == "ns{taken + 1}:x"
  expect prefixes.declarations()
    == preferred.map(given => declaration(given.prefix, given.uri))
      + [declaration("ns{taken + 1}", namespace)]
}
