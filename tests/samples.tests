// Makes up descriptions, and documents along with the records that they mean. A record's values are
// chosen first and then spelled in some awkward way, so none of the package's logic is repeated.

import random { Rng }
import treebind {
  Attribute, AttributeField, ChildField, Content, Description, Element, KeptAttribute, KeptElement,
  Name, Namespace, Occurs, OtherChildren, Record, Scalar, Shape, Value, Whitespace,
}
import ./helpers { xsi }

const names: List<Text> = ["x", "y", "a:x", "b:x"]

const scalars: List<Scalar> = [
  :text(:preserve),
  :text(:trim),
  :text(:squeeze),
  :text(:collapse),
  :int,
  :bool,
  :name,
]

// Most of these are names that some shapes describe and others don't.
pub const kept_names: List<Name> = [
  Name { local: "x" },
  Name { local: "z" },
  Name { namespace: "urn:a", local: "x" },
  Name { namespace: "urn:b", local: "x" },
  Name { namespace: "urn:c", local: "x" },
  Name { namespace: "urn:c", local: "xmlns" },
  Name { namespace: xsi, local: "type" },
  Name { namespace: xsi, local: "schemaLocation" },
  xsi_nil,
]

const xsi_nil = Name { namespace: xsi, local: "nil" }

// Stands for the kept children among a shape's fields.
const extra = ChildField { name: "extra", occurs: :list }

const may_be_absent: List<Occurs> = [:optional, :list, :list_between(0, 1)]
const must_be_present: List<Occurs> = [:once, :list_at_least(1), :list_between(2, 3)]

pub fn pick<T: Copy + Owned>(edit rng: Rng, choices: [T]) -> T { choices[rng.below(choices.size)] }

// The root has the shape "0". Elements that have no prefix are in urn:c or in no namespace.
pub fn any_description(edit rng: Rng) -> Description {
  var namespaces: List<Namespace> = [
    Namespace { uri: if rng.below(2) == 0 { "urn:c" } else { "" } },
    Namespace { prefix: "a", uri: "urn:a" },
    Namespace { prefix: "b", uri: "urn:b" },
  ]

  // These get in the way of the prefixes that writing makes up.
  for prefix in ["xsi", "ns1", "ns2", "ns3"] {
    if rng.below(3) > 0 {
      namespaces.push(Namespace { prefix, uri: pick(edit rng, ["urn:a", "urn:b"]) })
    }
  }

  rng.shuffle(edit namespaces[1..])
  shapes = List.filled_by(3, id => any_shape(edit rng, id))
  Description { namespaces, root: pick(edit rng, names), root_shape: "0", shapes }
}

fn any_shape(edit rng: Rng, id: Int) -> Shape {
  var shape = Shape { id: "{id}" }
  for name in names {
    if rng.below(3) > 0 { continue }
    scalar = pick(edit rng, scalars)
    is_optional = rng.below(2) == 0
    shape.attributes.push(AttributeField { name, key: "@{name}", scalar, is_optional })
  }

  if rng.below(3) == 0 { shape.other_attributes = "more" }

  match rng.below(5) {
    0 => return Shape { ..shape, body: :text("body", pick(edit rng, scalars)) }
    1 | 2 => shape.body = :mixed("body", pick(edit rng, Whitespace.all))
    else => {}
  }

  for name in names {
    if rng.below(3) == 0 { continue }
    inner = rng.below(6)
    content: Content = if inner < 3 { :record("{inner}") } else { :scalar(pick(edit rng, scalars)) }

    // A shape can only require a later one, or its documents would never end.
    is_required = inner > id and rng.below(2) == 0
    occurs = pick(edit rng, if is_required { must_be_present } else { may_be_absent })
    is_nullable = rng.below(2) == 0
    shape.children.push(ChildField { name, key: name, content, occurs, is_nullable })
  }

  if rng.below(3) == 0 {
    before = shape.children.get(rng.below(4)).map(field => copy field.name)
    shape.other_children = OtherChildren { key: extra.name, before }
  }

  shape
}

// Returns a document that fits the description, and the record that it means.
pub fn any_document(edit rng: Rng, description: Description) -> (Element, Record) {
  var author = Author { rng: random.new(u64(rng.below(1 << 60))), description }
  root = ChildField { name: description.root, content: :record("0") }
  (element, value) = author.element(root, Map(), 0)
  :record(record) = value else panic("the root isn't nullable")
  (element, record)
}

type Author { rng: Rng, description: Description }

// The namespace of each prefix that's in scope.
type InScope = Map<Text, Text>

fn Author.flip(edit self) -> Bool { @rng.below(2) == 0 }

// Returns an element that has only its name and declarations, and the scope inside it.
fn Author.open(edit self, name: Name, outer: InScope) -> (Element, InScope) {
  scope = @redeclare(outer, name.namespace.is_empty())
  var element = Element { name: @spell(name, scope, true) }
  for prefix, uri in scope {
    if (outer.get(prefix) else "") == uri { continue }
    element.attributes.push(Attribute { name: "xmlns:{prefix}".trim_suffix(":"), value: uri })
  }

  (element, scope)
}

fn Author.name_of(self, field: ChildField) -> Name {
  described_name(field.name, @description.namespaces[0].uri)
}

fn Author.element(edit self, field: ChildField, outer: InScope, depth: Int) -> (Element, Value) {
  (opened, scope) = @open(@name_of(field), outer)
  var element = take opened
  is_null = field.is_nullable and @rng.below(3) == 0
  if is_null or @rng.below(8) == 0 {
    nil = @spell(xsi_nil, scope, false)
    element.attributes.push(Attribute { name: nil, value: "{is_null}" })
  }

  match field.content {
    :scalar(scalar) => {
      if is_null { return (element, :null(Record())) }
      (text, value) = @scalar(scalar, scope)
      @add_text(edit element, text)
      (element, value)
    }
    :record(id) => {
      shape = @description.shapes.first_where(each => each.id == id) else panic("ids are 0 to 2")
      var record = @add_attributes(edit element, shape.attributes, scope)
      if shape.other_attributes is some(key) {
        taken = shape.attributes.map(each => described_name(each.name, "")) + [xsi_nil]
        kept = @add_kept_attributes(edit element, taken, scope)
        record[key] = :list(kept.map(each => Value.kept_attribute(each)))
      }

      if is_null { return (element, :null(record)) }
      @add_body(edit element, edit record, shape, scope, depth)
      (element, :record(record))
    }
  }
}

fn described_name(written: Str, default_namespace: Str) -> Name {
  (prefix, rest) = written.cut(':')
  local = rest else return Name { namespace: default_namespace, local: written }
  Name { namespace: "urn:{prefix}", local }
}

// Often deals the prefixes out again, so that they shadow outer ones and mislead.
fn Author.redeclare(edit self, outer: InScope, needs_no_default: Bool) -> InScope {
  var scope = copy outer
  if outer.is_empty() or @flip() {
    var uris: List<Text> = ["urn:a", "urn:a", "urn:b", "urn:c", xsi]
    @rng.shuffle(edit uris)
    for at, prefix in ["a", "b", "p", "ns1", "xsi"] { scope[prefix] = uris[at] }
    scope[""] = if @flip() { uris[0] } else { "" }
  }

  if needs_no_default { scope[""] = "" }
  scope
}

fn Author.spell(edit self, name: Name, scope: InScope, may_use_default: Bool) -> Text {
  if name.namespace.is_empty() { return name.local }
  prefixes = scope.keys().filter(prefix => {
    scope[prefix] == name.namespace and (may_use_default or not prefix.is_empty())
  })

  "{pick(edit @rng, prefixes)}:{name.local}".trim_prefix(":")
}

fn Author.add_attributes(
  edit self,
  edit element: Element,
  fields: [AttributeField],
  scope: InScope,
) -> Record {
  var record = Record()
  for field in fields {
    if field.is_optional and @flip() { continue }
    (text, value) = @scalar(field.scalar, scope)
    name = @spell(described_name(field.name, ""), scope, false)
    element.attributes.push(Attribute { name, value: text })
    record["@{field.name}"] = value
  }

  @rng.shuffle(edit element.attributes)
  record
}

// Puts some attributes among those that are there, and returns them in the tree's order.
fn Author.add_kept_attributes(
  edit self,
  edit element: Element,
  taken: [Name],
  scope: InScope,
) -> List<KeptAttribute> {
  var free = kept_names.filter(name => not taken.has(name))
  @rng.shuffle(edit free)

  var kept = List<KeptAttribute>(), at = 0
  for name in free.first_items(@rng.below(4)) {
    (text, value) = if name.local == "type" {
      @scalar(:name, scope)
    } else {
      exact = pick<Text>(edit @rng, ["", "true", "a:n", " a  b "])
      (exact, Value.text(exact))
    }

    at += @rng.below(element.attributes.size - at + 1)
    element.attributes.insert(at, Attribute { name: @spell(name, scope, false), value: text })
    kept.push(KeptAttribute { name, value })
    at += 1
  }

  kept
}

fn Author.kept_element(
  edit self,
  taken: [Name],
  outer: InScope,
  depth: Int,
) -> (Element, KeptElement) {
  name = pick(edit @rng, kept_names.filter(each => not taken.has(each)))
  (opened, scope) = @open(name, outer)
  var element = take opened
  var kept = KeptElement { name, attributes: @add_kept_attributes(edit element, [], scope) }
  count = if depth > 2 { 0 } else { @rng.below(3) }
  for at in 0..=count {
    (text, _) = @prose(:preserve, false, false)
    @add_text(edit element, text)
    if not text.is_empty() { kept.children.push(:text(text)) }
    if at == count { break }

    (child, inner) = @kept_element([], scope, depth + 1)
    element.children.push(:element(child))
    kept.children.push(:element(inner))
  }

  (element, kept)
}

fn Author.child(
  edit self,
  shape: Shape,
  field: ChildField,
  scope: InScope,
  depth: Int,
) -> (Element, Value) {
  if field != extra { return @element(field, scope, depth) }

  (element, kept) = @kept_element(shape.children.map(each => @name_of(each)), scope, depth)
  (element, :kept_element(Box.of(kept)))
}

fn Author.add_body(
  edit self,
  edit element: Element,
  edit record: Record,
  shape: Shape,
  scope: InScope,
  depth: Int,
) {
  var kinds = copy shape.children, fields = List<ChildField>()
  if shape.other_children is not none { kinds.push(extra) }
  for field in kinds { fields.grow_by(@count(field.occurs, depth), field) }
  @rng.shuffle(edit fields)

  match shape.body {
    :text(key, scalar) => {
      (text, value) = @scalar(scalar, scope)
      @add_text(edit element, text)
      record[key] = value
    }
    :elements => {
      for field in kinds {
        if field.occurs is not :once | :optional { record[field.name] = :list([]) }
      }

      for field in fields {
        @add_text(edit element, @padding())
        (child, value) = @child(shape, field, scope, depth + 1)
        element.children.push(:element(child))
        if edit record.get(field.name) is some(:list(items)) {
          items.push(value)
        } else {
          record[field.name] = value
        }
      }
    }
    :mixed(key, whitespace) => {
      var pieces = List<Value>()
      for at in 0..=fields.size {
        (text, meaning) = @prose(whitespace, at == 0, at == fields.size)
        @add_text(edit element, text)
        if not meaning.is_empty() { pieces.push(:text(meaning)) }

        field = fields.get(at) else break
        (child, value) = @child(shape, field, scope, depth + 1)
        element.children.push(:element(child))
        pieces.push(:element(field.name, value))
      }

      record[key] = :list(pieces)
    }
  }
}

fn Author.count(edit self, occurs: Occurs, depth: Int) -> Int {
  (least, most) = match occurs {
    :once => (1, 1)
    :optional => (0, 1)
    :list => (0, 3)
    :list_at_least(least) => (Int(least), least + 1)
    :list_between(least, most) => (Int(least), Int(most))
  }

  if depth > 1 { least } else { least + @rng.below(most - least + 1) }
}

// Adds text in two parts, either of which may be empty, as a parser might.
fn Author.add_text(edit self, edit element: Element, text: Str) {
  first = text.first_bytes(@rng.below(text.size + 1))
  element.children.push(:text(first))
  element.children.push(:text(text[first.size..]))
}

fn Author.padding(edit self) -> Text { pick(edit @rng, [Text(), " ", "\r\n\t"]) }

// Returns a spelling, and the value that it means.
fn Author.scalar(edit self, scalar: Scalar, scope: InScope) -> (Text, Value) {
  (before, after) = (@padding(), @padding())
  match scalar {
    :text(whitespace) => {
      (text, meaning) = @prose(whitespace, true, true)
      (text, :text(meaning))
    }
    :int => {
      number = pick(edit @rng, [0, -7, Int.min_value(), Int.max_value()])
      ("{before}{number}{after}", :int(number))
    }
    :bool => {
      flag = @flip()
      (if @flip() { "{before}{flag}{after}" } else if flag { "1" } else { "0" }, :bool(flag))
    }
    :name => {
      name = Name { namespace: pick(edit @rng, scope.values()), local: "n" }
      ("{before}{@spell(name, scope, true)}{after}", :name(name))
    }
  }
}

// Returns up to two words with gaps around them, and what's left of that under a whitespace rule.
fn Author.prose(edit self, rule: Whitespace, is_first: Bool, is_last: Bool) -> (Text, Text) {
  var text = "", meaning = ""
  words = @rng.below(3)
  for at in 0..=words {
    gap = @padding()
    word = if at < words { "é{@rng.below(100)}" } else { "" }
    is_at_end = (is_first and at == 0) or (is_last and at == words)
    kept: Str = match rule {
      :trim | :collapse if is_at_end => ""
      :squeeze | :collapse if not gap.is_empty() => " "
      else => gap
    }

    text.add(gap + word)
    meaning.add(kept + word)
  }

  (text, meaning)
}
