// Makes up descriptions, and documents along with the records that they mean. A record's values are
// chosen first and then spelled in some awkward way, so none of the package's logic is repeated.

import random { Rng }
import treebind {
  Attribute, AttributeField, Body, ChildField, Content, Description, Element, Name, Namespace, Node,
  Occurs, Record, Scalar, Shape, Value, Whitespace,
}
import ./helpers { xsi }

const names: List<Text> = ["x", "y", "a:x", "b:x"]

const scalars: List<Scalar> = [
  :text(:preserve),
  :text(:trim),
  :text(:squeeze),
  :text(:collapse),
  :int,
  :bool,
  :name,
]

const may_be_absent: List<Occurs> = [:optional, :list, :list_between(0, 1)]
const must_be_present: List<Occurs> = [:once, :list_at_least(1), :list_between(2, 3)]

pub fn pick<T: Copy + Owned>(edit rng: Rng, choices: [T]) -> T { choices[rng.below(choices.size)] }

// The root has the shape "0". Elements that have no prefix are in urn:c or in no namespace.
pub fn any_description(edit rng: Rng) -> Description {
  var namespaces: List<Namespace> = [
    Namespace { uri: if rng.below(2) == 0 { "urn:c" } else { "" } },
    Namespace { prefix: "a", uri: "urn:a" },
    Namespace { prefix: "b", uri: "urn:b" },
  ]

  // These get in the way of the prefixes that writing makes up.
  for prefix in ["xsi", "ns1", "ns2", "ns3"] {
    if rng.below(3) > 0 {
      namespaces.push(Namespace { prefix, uri: pick(edit rng, ["urn:a", "urn:b"]) })
    }
  }

  rng.shuffle(edit namespaces[1..])
  shapes = List.filled_by(3, id => any_shape(edit rng, id))
  Description { namespaces, root: pick(edit rng, names), root_shape: "0", shapes }
}

fn any_shape(edit rng: Rng, id: Int) -> Shape {
  var shape = Shape { id: "{id}" }
  for name in names {
    if rng.below(3) > 0 { continue }
    scalar = pick(edit rng, scalars)
    is_optional = rng.below(2) == 0
    shape.attributes.push(AttributeField { name, key: "@{name}", scalar, is_optional })
  }

  match rng.below(5) {
    0 => return Shape { ..shape, body: :text("body", pick(edit rng, scalars)) }
    1 | 2 => shape.body = :mixed("body", pick(edit rng, Whitespace.all))
    else => {}
  }

  for name in names {
    if rng.below(3) == 0 { continue }
    inner = rng.below(6)
    content: Content = if inner < 3 { :record("{inner}") } else { :scalar(pick(edit rng, scalars)) }

    // A shape can only require a later one, or its documents would never end.
    is_required = inner > id and rng.below(2) == 0
    occurs = pick(edit rng, if is_required { must_be_present } else { may_be_absent })
    is_nullable = rng.below(2) == 0
    shape.children.push(ChildField { name, key: name, content, occurs, is_nullable })
  }

  shape
}

// Returns a document that fits the description, and the record that it means.
pub fn any_document(edit rng: Rng, description: Description) -> (Element, Record) {
  var author = Author { rng: random.new(u64(rng.below(1 << 60))), description }
  root = ChildField { name: description.root, content: :record("0") }
  (element, value) = author.element(root, Map(), 0)
  :record(record) = value else panic("the root isn't nullable")
  (element, record)
}

type Author { rng: Rng, description: Description }

// The namespace of each prefix that's in scope.
type InScope = Map<Text, Text>

fn Author.flip(edit self) -> Bool { @rng.below(2) == 0 }

fn Author.element(edit self, field: ChildField, outer: InScope, depth: Int) -> (Element, Value) {
  name = described_name(field.name, @description.namespaces[0].uri)
  scope = @redeclare(outer, name.namespace.is_empty())
  var element = Element { name: @spell(name, scope, true) }
  for prefix, uri in scope {
    if (outer.get(prefix) else "") == uri { continue }
    element.attributes.push(Attribute { name: "xmlns:{prefix}".trim_suffix(":"), value: uri })
  }

  is_null = field.is_nullable and @rng.below(3) == 0
  if is_null or @rng.below(8) == 0 {
    nil = @spell(Name { namespace: xsi, local: "nil" }, scope, false)
    element.attributes.push(Attribute { name: nil, value: "{is_null}" })
  }

  match field.content {
    :scalar(scalar) => {
      if is_null { return (element, :null(Record())) }
      (text, value) = @scalar(scalar, scope)
      @add_text(edit element, text)
      (element, value)
    }
    :record(id) => {
      shape = @description.shapes.first_where(each => each.id == id) else panic("ids are 0 to 2")
      var record = @add_attributes(edit element, shape.attributes, scope)
      if is_null { return (element, :null(record)) }
      @add_body(edit element, edit record, shape, scope, depth)
      (element, :record(record))
    }
  }
}

fn described_name(written: Str, default_namespace: Str) -> Name {
  (prefix, rest) = written.cut(':')
  local = rest else return Name { namespace: default_namespace, local: written }
  Name { namespace: "urn:{prefix}", local }
}

// Often deals the prefixes out again, so that they shadow outer ones and mislead.
fn Author.redeclare(edit self, outer: InScope, needs_no_default: Bool) -> InScope {
  var scope = copy outer
  if outer.is_empty() or @flip() {
    var uris: List<Text> = ["urn:a", "urn:a", "urn:b", "urn:c", xsi]
    @rng.shuffle(edit uris)
    for at, prefix in ["a", "b", "p", "ns1", "xsi"] { scope[prefix] = uris[at] }
    scope[""] = if @flip() { uris[0] } else { "" }
  }

  if needs_no_default { scope[""] = "" }
  scope
}

fn Author.spell(edit self, name: Name, scope: InScope, may_use_default: Bool) -> Text {
  if name.namespace.is_empty() { return name.local }
  prefixes = scope.keys().filter(prefix => {
    scope[prefix] == name.namespace and (may_use_default or not prefix.is_empty())
  })

  "{pick(edit @rng, prefixes)}:{name.local}".trim_prefix(":")
}

fn Author.add_attributes(
  edit self,
  edit element: Element,
  fields: [AttributeField],
  scope: InScope,
) -> Record {
  var record = Record()
  for field in fields {
    if field.is_optional and @flip() { continue }
    (text, value) = @scalar(field.scalar, scope)
    name = @spell(described_name(field.name, ""), scope, false)
    element.attributes.push(Attribute { name, value: text })
    record["@{field.name}"] = value
  }

  @rng.shuffle(edit element.attributes)
  record
}

fn Author.add_body(
  edit self,
  edit element: Element,
  edit record: Record,
  shape: Shape,
  scope: InScope,
  depth: Int,
) {
  var fields = List<ChildField>()
  for field in shape.children { fields.grow_by(@count(field.occurs, depth), field) }
  @rng.shuffle(edit fields)

  match shape.body {
    :text(key, scalar) => {
      (text, value) = @scalar(scalar, scope)
      @add_text(edit element, text)
      record[key] = value
    }
    :elements => {
      for field in shape.children {
        if field.occurs is not :once | :optional { record[field.name] = :list([]) }
      }

      for field in fields {
        @add_text(edit element, @padding())
        (child, value) = @element(field, scope, depth + 1)
        element.children.push(:element(child))
        if edit record.get(field.name) is some(:list(items)) {
          items.push(value)
        } else {
          record[field.name] = value
        }
      }
    }
    :mixed(key, whitespace) => {
      var pieces = List<Value>()
      for at in 0..=fields.size {
        (text, meaning) = @prose(whitespace, at == 0, at == fields.size)
        @add_text(edit element, text)
        if not meaning.is_empty() { pieces.push(:text(meaning)) }

        field = fields.get(at) else break
        (child, value) = @element(field, scope, depth + 1)
        element.children.push(:element(child))
        pieces.push(:element(field.name, value))
      }

      record[key] = :list(pieces)
    }
  }
}

fn Author.count(edit self, occurs: Occurs, depth: Int) -> Int {
  (least, most) = match occurs {
    :once => (1, 1)
    :optional => (0, 1)
    :list => (0, 3)
    :list_at_least(least) => (Int(least), least + 1)
    :list_between(least, most) => (Int(least), Int(most))
  }

  if depth > 1 { least } else { least + @rng.below(most - least + 1) }
}

// Adds text in two parts, either of which may be empty, as a parser might.
fn Author.add_text(edit self, edit element: Element, text: Str) {
  first = text.first_bytes(@rng.below(text.size + 1))
  element.children.push(:text(first))
  element.children.push(:text(text[first.size..]))
}

fn Author.padding(edit self) -> Text { pick(edit @rng, [Text(), " ", "\r\n\t"]) }

// Returns a spelling, and the value that it means.
fn Author.scalar(edit self, scalar: Scalar, scope: InScope) -> (Text, Value) {
  (before, after) = (@padding(), @padding())
  match scalar {
    :text(whitespace) => {
      (text, meaning) = @prose(whitespace, true, true)
      (text, :text(meaning))
    }
    :int => {
      number = pick(edit @rng, [0, -7, Int.min_value(), Int.max_value()])
      ("{before}{number}{after}", :int(number))
    }
    :bool => {
      flag = @flip()
      (if @flip() { "{before}{flag}{after}" } else if flag { "1" } else { "0" }, :bool(flag))
    }
    :name => {
      name = Name { namespace: pick(edit @rng, scope.values()), local: "n" }
      ("{before}{@spell(name, scope, true)}{after}", :name(name))
    }
  }
}

// Returns up to two words with gaps around them, and what's left of that under a whitespace rule.
fn Author.prose(edit self, rule: Whitespace, is_first: Bool, is_last: Bool) -> (Text, Text) {
  var text = "", meaning = ""
  words = @rng.below(3)
  for at in 0..=words {
    gap = @padding()
    word = if at < words { "é{@rng.below(100)}" } else { "" }
    is_at_end = (is_first and at == 0) or (is_last and at == words)
    kept: Str = match rule {
      :trim | :collapse if is_at_end => ""
      :squeeze | :collapse if not gap.is_empty() => " "
      else => gap
    }

    text.add(gap + word)
    meaning.add(kept + word)
  }

  (text, meaning)
}
