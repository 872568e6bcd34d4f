// Lets tests write trees as markup, and records as text.

import scan
import treebind {
  Attribute, Binding, Description, Element, KeptAttribute, KeptElement, Name, Namespace, Record,
  Shape, Unknown, Value,
}

pub const xsi = "http://www.w3.org/2001/XMLSchema-instance"

// Binds a root named "r" to the first shape. The prefix "a" means urn:a.
pub fn bind(shapes: [Shape]) -> Binding {
  namespaces = [Namespace { prefix: "a", uri: "urn:a" }]
  Binding.new(Description { namespaces, root: "r", root_shape: shapes[0].id, shapes })
}

pub data Holder<T> { v: T }
pub data Paragraph<T> { pieces: List<T> }

// Returns a record that has just this field.
pub fn one(key: Str, take value: Value) -> Record {
  var record = Record()
  record[key] = value
  record
}

pub fn text_attribute(namespace: Str, local: Str, text: Str = "a:b") -> KeptAttribute {
  KeptAttribute { name: Name { namespace, local }, value: :text(text) }
}

// The production Char of XML 1.0.
pub fn is_xml_character(character: Char) -> Bool {
  Int(character) is 0x9 | 0xa | 0xd | 0x20..=0xd7ff | 0xe000..=0xfffd | 0x1_0000..=0x10_ffff
}

// Parses just enough XML for these tests. Attributes are in single quotes, there are no escapes,
// and a | splits text into two nodes.
pub fn tree(markup: Str) -> Element {
  var input = scan.new(markup)
  input.expect_token("<")
  root = parse_element(edit input)
  input.expect_end()
  root
}

fn parse_element(edit input: scan.Scanner) -> Element {
  var element = Element { name: input.eat_until_one_of(ascii_set(" \n/>")) }
  while not input.eat_token(">") {
    if input.eat("/>") { return element }
    name = input.eat_until('=')
    input.expect_token("='")
    element.attributes.push(Attribute { name, value: input.eat_until('\'') })
    input.expect_token("'")
  }

  loop {
    text = input.eat_until('<')
    if not text.is_empty() {
      for run in text.split('|') { element.children.push(:text(run)) }
    }

    if input.eat("</{element.name}>") { return element }
    input.expect_token("<")
    element.children.push(:element(parse_element(edit input)))
  }
}

// The opposite of `tree`.
pub fn markup_of(element: Element) -> Text {
  attributes = element.attributes.map(each => " {each.name}='{each.value}'").join("")
  if element.children.is_empty() { return "<{element.name}{attributes}/>" }

  content: List<Text> = element.children.map(node => match node {
    :text(text) => copy text
    :element(child) => markup_of(child)
  })

  "<{element.name}{attributes}>{content.join("")}</{element.name}>"
}

// Shows a record with its keys in order, as in (id: 7, tags: ['new']).
pub fn show(record: Record) -> Text {
  "({record.keys().sorted().map(key => "{key}: {show_value(record[key])}").join(", ")})"
}

fn show_value(value: Value) -> Text {
  match value {
    :text(text) => "'{text}'"
    :int(number) => "{number}"
    :bool(flag) => "{flag}"
    :name(name) => "{name}"
    :record(record) => show(record)
    :null(attributes) => if attributes.is_empty() { "null" } else { "null{show(attributes)}" }
    :element(key, content) => "<{key}>{show_value(content)}"
    :list(items) => "[{items.map(show_value).join(", ")}]"
    :kept_attribute(kept) => show_attribute(kept)
    :kept_element(kept) => show_element(kept.value)
  }
}

fn show_element(kept: KeptElement) -> Text {
  attributes = kept.attributes.map(each => " {show_attribute(each)}").join("")
  children: List<Text> = kept.children.map(node => match node {
    :text(text) => "'{text}'"
    :element(child) => show_element(child)
  })

  "<{kept.name}{attributes}>[{children.join(", ")}]"
}

fn show_attribute(kept: KeptAttribute) -> Text { "{kept.name}={show_value(kept.value)}" }

// Returns the record that markup is read as, or the message that it's refused with.
pub fn outcome(binding: Binding, markup: Str, unknown: Unknown = :refuse) -> Text {
  root = tree(markup)
  show(binding.read(root, unknown) catch e { return "{e}" })
}

// Returns the message that a call is refused with, or "accepted".
pub fn refusal<T, E: Shown>(call: fn() -> T fails E) -> Text {
  _ = call() catch e { return "{e}" }
  "accepted"
}
