import treebind {
  AttributeField, Binding, ChildField, Description, Name, Namespace, Record, Shape, Value,
}
import ./helpers { markup_of, one, xsi }

fn letter() -> Binding {
  Binding.new(Description {
    namespaces: [Namespace { uri: "urn:mail" }],
    root: "letter",
    root_shape: "Letter",
    shapes: [
      Shape {
        id: "Letter",
        attributes: [
          AttributeField { name: "id", scalar: :int },
          AttributeField { name: "kind", scalar: :name, is_optional: true },
        ],
        children: [
          ChildField { name: "to", content: :scalar(:text(:trim)), occurs: :list_between(1, 2) },
          ChildField {
            name: "body",
            content: :record("Body"),
            occurs: :optional,
            is_nullable: true,
          },
        ],
      },
      Shape {
        id: "Body",
        attributes: [AttributeField { name: "xml:lang", is_optional: true }],
        children: [ChildField { name: "ok", content: :scalar(:bool), occurs: :optional }],
        body: :mixed("words", :collapse),
      },
    ],
  })
}

fn plain() -> Record {
  var record = one("to", :list([:text("Al")]))
  record["id"] = :int(7)
  record
}

// Returns the markup for a record, or the message that it's refused with.
fn written(record: Record) -> Text {
  root = letter().write(record) catch e { return "{e}" }
  markup_of(root)
}

fn written_with(key: Str, value: Value) -> Text {
  var record = plain()
  record[key] = value
  written(record)
}

fn with_words(pieces: [Value]) -> Text {
  written_with("body", :record(one("words", :list(pieces))))
}

const start = "<letter xmlns='urn:mail' id='7'><to>Al</to>"
const ok: Value = :element("ok", :bool(true))

test "absent, empty and null are written differently" {
  expect written(plain()) == "{start}</letter>"
  expect with_words([]) == "{start}<body/></letter>"
  expect written_with("body", :null(one("lang", :text("cy"))))
    == "<letter xmlns='urn:mail' xmlns:xsi='{xsi}' id='7'><to>Al</to>"
      + "<body xml:lang='cy' xsi:nil='true'/></letter>"
}

test "mixed content is written in order, and neighboring text is joined" {
  expect with_words([:text("a "), :text(""), :text("b "), ok, :text(" c")])
    == "{start}<body>a b <ok>true</ok> c</body></letter>"
}

test "a name that's a value gets a prefix" {
  expect written_with("kind", :name(Name { namespace: "urn:other", local: "bill" }))
    == "<letter xmlns='urn:mail' xmlns:ns1='urn:other' id='7' kind='ns1:bill'><to>Al</to></letter>"
}

test "the default namespace is given up for a name that's in none" {
  expect written_with("kind", :name(Name { local: "bill" }))
    == "<ns1:letter xmlns:ns1='urn:mail' id='7' kind='bill'><ns1:to>Al</ns1:to></ns1:letter>"
}

test "the other prefixes are kept when the default namespace is given up" {
  binding = Binding.new(Description {
    namespaces: [Namespace { uri: "urn:mail" }, Namespace { prefix: "m", uri: "urn:mail" }],
    root: "kind",
    root_shape: "Kind",
    shapes: [Shape { id: "Kind", body: :text("name", :name) }],
  })

  expect markup_of(binding.write(one("name", :name(Name { local: "bill" }))))
    == "<m:kind xmlns:m='urn:mail'>bill</m:kind>"
}

test "a name is refused if no prefix may stand for its namespace" {
  name = Name { namespace: "http://www.w3.org/2000/xmlns/", local: "bill" }
  expect written_with("kind", :name(name)) == "kind: \"{name}\" isn't a valid name"
}

test "counts are checked" {
  expect written_with("to", :list([])) == "to: found 0, but the least allowed is 1"
  expect written_with("to", :list(List.filled(3, Value.text("x"))))
    == "to: found 3, but the most allowed is 2"
  expect with_words([ok, ok]) == "body.words.ok: found 2, but the most allowed is 1"
}

test "a field that's missing, unknown or of another kind is refused" {
  expect written(one("id", :int(7))) == "to: it's missing"
  expect written(one("to", :list([:text("Al")]))) == "id: it's missing"
  expect written_with("body", :record(Record())) == "body.words: it's missing"
  expect written_with("cc", :text("Bo")) == "cc: there's no such field"
  expect written_with("body", :null(one("words", :list([])))) == "body.words: there's no such field"
  expect with_words([:element("no", :int(1))]) == "body.words.no: there's no such field"
  expect written_with("id", :text("7")) == "id: expected a whole number"
  expect written_with("to", :text("Al")) == "to: expected a list"
  expect written_with("body", :list([])) == "body: expected a record"
  expect with_words([:int(1)]) == "body.words: expected text or an element"
  expect written_with("to", :list([:text("Al"), :null(Record())])) == "to[1]: it can't be null"
  expect written_with("kind", :name(Name { local: "a:b" })) == `kind: "a:b" isn't a valid name`
}

test "whitespace that wouldn't survive is refused" {
  reason = "has whitespace that reading would change"
  expect written_with("to", :list([:text("Al ")])) == "to[0]: \"Al \" {reason}"
  expect with_words([:text(" a"), ok]) == "body.words: \" a\" {reason}"
  expect with_words([ok, :text("a "), :text(" b")]) == "body.words: \"a  b\" {reason}"
}
