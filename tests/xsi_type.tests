// The value of an xsi:type is a name, so a record never holds its prefix.

import treebind {
  AttributeField, Binding, ChildField, Description, InvalidDescription, Name, Namespace, Scalar,
  Shape,
}
import ./helpers { outcome, tree, xsi }

fn pets(attributes: [AttributeField], uri: Str = xsi) -> Description {
  Description {
    namespaces: [Namespace { prefix: "xsi", uri }],
    root: "pet",
    root_shape: "Pet",
    shapes: [Shape { id: "Pet", attributes }],
  }
}

fn expect_not_a_name(description: Description, shape: Text) {
  refused = InvalidDescription { shape, flaw: :xsi_type_not_a_name }
  expect Binding.new(description) fails refused
  expect "{refused}" == "shape {shape}: xsi:type has to be a :name"
}

test "an xsi:type that isn't described as a name is refused" {
  scalar = each(Scalar.text(:collapse), Scalar.int, Scalar.bool)
  expect_not_a_name(pets([AttributeField { name: "xsi:type" }]), "Pet")
  expect_not_a_name(pets([AttributeField { name: "xsi:type", scalar }]), "Pet")
}

test "an xsi:type is known under any prefix and key, even if it's optional and never used" {
  kind = AttributeField { name: "i:type", key: "kind", is_optional: true }
  var description = pets([])
  description.namespaces.push(Namespace { prefix: "i", uri: xsi })
  description.shapes.push(Shape { id: "Spare", attributes: [kind] })
  expect_not_a_name(description, "Spare")
}

test "an xsi:type reads the same under another prefix, and is written back" {
  binding = Binding.new(pets([AttributeField { name: "xsi:type", scalar: :name }]))
  prefix: Str = each("a", "b")
  record =
    binding.read(tree("<pet xmlns:xsi='{xsi}' xmlns:{prefix}='urn:zoo' xsi:type='{prefix}:Dog'/>"))

  expect record["type"] == :name(Name { namespace: "urn:zoo", local: "Dog" })
  expect binding.read(binding.write(record)) == record
}

test "any other attribute called type may be text" {
  attributes = [AttributeField { name: "type" }, AttributeField { name: "xsi:type", key: "other" }]
  binding = Binding.new(pets(attributes, "urn:other"))
  expect outcome(binding, "<pet xmlns:o='urn:other' type='a:Dog' o:type='b:Cat'/>")
    == "(other: 'b:Cat', type: 'a:Dog')"
}

test "a child called xsi:type may be text" {
  var description = pets([])
  description.shapes[0].children.push(ChildField { name: "xsi:type" })
  expect outcome(Binding.new(description), "<pet xmlns:i='{xsi}'><i:type>a:Dog</i:type></pet>")
    == "(type: 'a:Dog')"
}
