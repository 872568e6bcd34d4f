// A shape can keep the attributes that it doesn't describe.

import treebind {
  AttributeField, Binding, ChildField, Description, KeptAttribute, Name, Nullable, Record, Shape,
  Value,
}
import ./helpers { bind, markup_of, one, outcome, refusal, text_attribute, tree, xsi }

fn prices() -> Binding {
  bind([
    Shape {
      id: "R",
      children: [ChildField { name: "price", content: :record("Price"), is_nullable: true }],
    },
    Shape {
      id: "Price",
      attributes: [AttributeField { name: "a:tax", scalar: :int, is_optional: true }],
      body: :text("value", :int),
      other_attributes: "more",
    },
  ])
}

fn document(price: Str) -> Text {
  "<r xmlns:xsi='{xsi}' xmlns:m='urn:m' xmlns:n='urn:m' xmlns:t='urn:a'>{price}</r>"
}

// Expects that skipping makes no difference, and that what's read is written and reads back equal.
fn read(price: Str) -> Text {
  shown = outcome(prices(), document(price))
  expect outcome(prices(), document(price), :skip) == shown

  record = prices().read(tree(document(price))) catch _ { return shown }
  expect prices().read(prices().write(record)) == record
  shown
}

test "other attributes are a list in the tree's order, even of one or none" {
  expect read("<price>5</price>") == "(price: (more: [], value: 5))"
  expect read("<price z=' a  b '>5</price>") == "(price: (more: [z=' a  b '], value: 5))"
  expect read("<price z='' t:tax='1' xmlns:p='urn:p' p:b='p:c' tax='x'>5</price>")
    == "(price: (more: [z='', \{urn:p}b='p:c', tax='x'], tax: 1, value: 5))"
}

test "xsi:nil is never kept, and a null has its list" {
  expect read("<price xsi:nil='true' why='tbd'/>") == "(price: null(more: [why='tbd']))"
  expect read("<price xsi:nil='true'/>") == "(price: null(more: []))"
  expect read("<price xsi:nil='false' xsi:schemaLocation='u v'>5</price>")
    == "(price: (more: [\{{xsi}}schemaLocation='u v'], value: 5))"
  expect read("<price xsi:nil='true'>5</price>") == "price: it's null, but has content"
  expect read("<price xsi:nil='maybe'/>") == `price: "maybe" isn't true, false, 1 or 0`
}

test "a null's xsi:nil is written after its kept attributes, but its prefix is declared first" {
  c = ChildField { name: "c", content: :record("C"), is_nullable: true }
  shapes = [Shape { id: "R", children: [c] }, Shape { id: "C", other_attributes: "more" }]
  binding = Binding.new(Description { root: "r", root_shape: "R", shapes })
  record = binding.read(tree("<r xmlns:m='urn:m' xmlns:i='{xsi}'><c i:nil='1' m:why='x'/></r>"))
  expect markup_of(binding.write(record))
    == "<r xmlns:xsi='{xsi}' xmlns:ns1='urn:m'><c ns1:why='x' xsi:nil='true'/></r>"
}

test "a kept xsi:type is the resolved name" {
  prefix: Str = each("m", "n")
  expect read("<price xsi:type=' {prefix}:Net '>5</price>")
    == "(price: (more: [\{{xsi}}type=\{urn:m}Net], value: 5))"
  expect read("<price xsi:type='q:Net'>5</price>") == `price.more[0]: the prefix "q" isn't declared`
  expect read("<price xsi:type=''>5</price>") == `price.more[0]: "" isn't a valid name`
}

test "a described attribute with a bad value isn't kept instead" {
  expect read("<price t:tax='x'>5</price>")
    == `price.tax: "x" isn't a whole number that fits in 64 bits`
}

test "reading refuses an attribute that couldn't be written back" {
  expect read("<price u='' m:1st=''>5</price>") == `price.more[1]: "m:1st" isn't a valid name`
  expect read("<price m:u='' n:u=''>5</price>")
    == "price.more[1]: the attribute \{urn:m}u is repeated"
}

test "a shape's key is only for its own attributes" {
  markup = "<r u=''><price>5</price></r>"
  expect outcome(prices(), markup) == "the attribute u isn't in the description"
  expect outcome(prices(), markup, :skip) == "(price: (more: [], value: 5))"
}

data Price { tax: Int? = none, value: Int = 5, more: List<KeptAttribute> }
data Priced { price: Nullable<Price> }

test "a type of my own holds them, and they're written after the described ones" {
  priced = Priced { price: :value(Price { tax: 1, more: [text_attribute("urn:m", "u")] }) }
  expect prices().read_as<Priced>(tree(document("<price m:u='a:b' t:tax='1'>5</price>"))) == priced
  expect markup_of(prices().write_from(priced))
    == "<r xmlns:a='urn:a' xmlns:ns1='urn:m'><price a:tax='1' ns1:u='a:b'>5</price></r>"
}

// Returns the refusal for this field `more`, which has to be the same in a null.
fn write_field(more: Value?) -> Text {
  var fields = if more is some(list) { one("more", list) } else { Record() }
  with_null = one("price", :null(fields))
  fields["value"] = :int(5)

  binding = prices()
  refusal(() => binding.write(one("price", :record(fields))) catch e {
    expect binding.write(with_null) fails e
    fail e
  })
}

fn write_kept(more: [KeptAttribute]) -> Text {
  write_field(:list(more.map(kept => Value.kept_attribute(kept))))
}

test "writing needs a list of kept attributes" {
  expect write_field(none) == "price.more: it's missing"
  expect write_field(:text("")) == "price.more: expected a list"
  expect write_field(:list([:text("")])) == "price.more[0]: expected a kept attribute"
}

test "writing refuses an attribute that would be read as something else" {
  expect write_kept([text_attribute("urn:a", "tax")])
    == "price.more[0]: \{urn:a}tax is in the description, so it can't be kept"

  reserved = each(
    text_attribute(xsi, "nil"),
    text_attribute("", "xmlns"),
    text_attribute("http://www.w3.org/2000/xmlns/", "p"),
  )

  expect write_kept([reserved])
    == "price.more[0]: the attribute {reserved.name} is reserved, so it can't be kept"
  expect write_kept([text_attribute("urn:a", "xmlns"), text_attribute("", "nil")]) == "accepted"
}

test "writing refuses an attribute that reading would" {
  local: Str = each("", "a b", "xmlns:p", "1st")
  expect write_kept([text_attribute("", local)]) == "price.more[0]: \"{local}\" isn't a valid name"
  expect write_kept([text_attribute("", "u"), text_attribute("", "v"), text_attribute("", "u")])
    == "price.more[2]: the attribute u is repeated"
}

test "only an xsi:type holds a name, and every other attribute holds text" {
  expect write_kept([text_attribute(xsi, "type")]) == "price.more[0]: expected a name"

  value = each(Value.name(Name { local: "n" }), Value.int(1))
  expect write_kept([KeptAttribute { name: Name { local: "type" }, value }])
    == "price.more[0]: expected text"
}
