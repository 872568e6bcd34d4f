// A character that XML can't hold is refused, and never dropped or replaced.

import treebind {
  Attribute, AttributeField, Binding, ChildField, Description, Element, InvalidDescription,
  KeptElement, Name, Namespace, OtherChildren, Record, Shape,
}
import ./helpers { bind, is_xml_character, one, outcome, refusal }

data Order { by: Text? = none, note: Text? = none, code: Name? = none }
data KeepingOrder { extra: List<KeptElement> }

fn order_description(other_children: OtherChildren? = none) -> Description {
  shape = Shape {
    id: "Order",
    attributes: [AttributeField { name: "by", is_optional: true }],
    children: [
      ChildField { name: "note", occurs: :optional },
      ChildField { name: "code", content: :scalar(:name), occurs: :optional },
    ],
    other_children,
  }

  Description { root: "order", root_shape: "Order", shapes: [shape] }
}

fn orders() -> Binding { Binding.new(order_description()) }

fn keeping_orders() -> Binding {
  Binding.new(order_description(OtherChildren { key: "extra" }))
}

// Expects the same error from a plain record and from a type, with a width and without.
fn expect_refused(record: Record, order: Order, message: Str) {
  binding = orders()
  expect binding.write(record) fails
  _ = binding.write(record) catch refused {
    expect "{refused}" == message
    expect binding.write(record, indent: 2) fails refused
    expect binding.write_from(order) fails refused
    expect binding.write_from(order, indent: 2) fails refused
  }
}

test "text that XML can't hold isn't written" {
  (text, number) = each<(Str, Str)>(
    ("a\u{b}b", "000B"),
    ("a\u{0}b", "0000"),
    ("a\u{1b}b", "001B"),
    ("a\u{fffe}b", "FFFE"),
    ("a\u{ffff}b", "FFFF"),
    ("\u{fffd}\u{ffff}\u{1}", "FFFF"),
  )

  (key, order) = each<(Str, Order)>(("note", Order { note: text }), ("by", Order { by: text }))
  expect_refused(one(key, :text(text)), order, "{key}: XML can't hold the character U+{number}")
}

test "a namespace that XML can't hold isn't written or described" {
  code = Name { namespace: "urn:\u{0}", local: "x" }
  record = one("code", :name(code))
  expect_refused(record, Order { code }, "code: XML can't hold the character U+0000")

  namespaces = [Namespace { prefix: each("", "p"), uri: code.namespace }]
  expect Binding.new(Description { ..order_description(), namespaces }) fails InvalidDescription {
    shape: "",
    flaw: :invalid_namespaces,
  }
}

test "the odd characters that XML can hold are written, and read back" {
  order = Order { note: "\t\n\r\u{7f}\u{85}\u{fffd}\u{1fffe}" }
  expect orders().read_as<Order>(orders().write_from(order)) == order
}

test "reading refuses such a character only if it would reach the record" {
  expect outcome(orders(), "<order><note>\u{1b}</note></order>")
    == "note: XML can't hold the character U+001B"
  expect outcome(keeping_orders(), "<order><k>\u{0}</k></order>")
    == "extra[0].children[0]: XML can't hold the character U+0000"

  expect outcome(orders(), "<order><k>\u{0}</k></order>", :skip) == "()"
  expect outcome(orders(), "<order xmlns:p='urn:\u{0}'/>") == "()"
  expect outcome(orders(), "<order xmlns:p='urn:\u{0}' p:k='\u{0}'><p:k/></order>", :skip) == "()"
}

test "kept text that XML can't hold isn't written" {
  order = KeepingOrder {
    extra: [KeptElement { name: Name { local: "k" }, children: [:text("\u{0}")] }],
  }

  expect refusal(() => keeping_orders().write_from(order))
    == "extra[0].children[0]: XML can't hold the character U+0000"
}

test "in mixed text, the path of such a character is the body's key" {
  b = ChildField { name: "b", occurs: :list }
  binding = bind([Shape { id: "R", children: [b], body: :mixed("pieces", :preserve) }])
  record = one("pieces", :list([:text("a"), :element("b", :text("")), :text("\u{b}")]))
  message = "pieces: XML can't hold the character U+000B"
  expect outcome(binding, "<r>a<b/>\u{b}</r>") == message
  expect refusal(() => binding.write(record)) == message
}

test "of all the characters, reading and writing accept just those that XML does" {
  binding = orders()
  for number in 0..=0x10_ffff {
    character = Char.of(u32(number)) else continue
    order = Order { by: "{character}" }
    root = Element { name: "order", attributes: [Attribute { name: "by", value: "{character}" }] }
    if is_xml_character(character) {
      expect binding.write_from(order) == root and binding.read_as<Order>(root) == order
    } else {
      expect binding.write_from(order) fails
      expect binding.read(root) fails
    }
  }
}
