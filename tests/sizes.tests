// A small tree never makes a huge record, and what reading would refuse for that isn't written.

import random
import treebind {
  Attribute, AttributeField, Binding, ChildField, Description, Element, Error, Name, OtherChildren,
  Record, Shape, Value,
}
import ./feeds { Feed, feed_description, feed_tree, feeds }
import ./helpers { one, outcome, tree }
import ./samples { any_description, any_document, pick }

fn kinds() -> Description {
  kind = ChildField { name: "k", content: :scalar(:name), occurs: :list }
  Description { root: "r", root_shape: "R", shapes: [Shape { id: "R", children: [kind] }] }
}

test "a huge namespace isn't copied into each name that uses it" {
  markup = "<r xmlns:p='{"u".repeat(10_000)}'>{"<k>p:x</k>".repeat(1000)}</r>"
  expect outcome(Binding.new(kinds()), markup)
    == "k[0]: its namespace has 10000 bytes, but max_namespace_size is 1000"
}

test "reading and writing have the same limit, which the description sets" {
  max = each(Size(5), 1000, 3000)
  binding = Binding.new(Description { ..kinds(), max_namespace_size: max })
  roomier = Binding.new(Description { ..kinds(), max_namespace_size: max + 1 })
  root = tree("<r xmlns:ns1='{"u".repeat(max + 1)}'><k>ns1:x</k></r>")
  record = roomier.read(root)
  expect roomier.write(record) == root

  refused = Error { path: "k[0]", problem: :namespace_too_long(max + 1, max) }
  expect binding.read(root) fails refused
  expect binding.write(record) fails refused
}

fn named(namespace_size: Size) -> Record {
  one("k", :name(Name { namespace: "u".repeat(namespace_size), local: "x" }))
}

test "an attribute and a text body are written up to the default limit, and no further" {
  shape = each(
    Shape { id: "R", attributes: [AttributeField { name: "k", scalar: :name }] },
    Shape { id: "R", body: :text("k", :name) },
  )

  binding = Binding.new(Description { root: "r", root_shape: "R", shapes: [shape] })
  expect binding.read(binding.write(named(1000))) == named(1000)
  expect binding.write(named(1001)) fails Error {
    path: "k",
    problem: :namespace_too_long(1001, 1000),
  }
}

// The samples' values are in namespaces of 0, 5 and 41 bytes.
test "wherever a name is, writing refuses it just when reading does" (seed: u64) {
  var rng = random.new(seed)
  for _ in 0..5 {
    max = pick<Size>(edit rng, [0, 4, 5, 40, 41])
    description = Description { ..any_description(edit rng), max_namespace_size: max }
    binding = Binding.new(description)
    (root, record) = any_document(edit rng, description)
    _ = binding.read(root) catch e {
      expect e.problem is :namespace_too_long(found, limit) and limit == max and found > max
      expect binding.write(record) fails Error { problem: :namespace_too_long(_, _), .. }
      continue
    }

    expect binding.read(binding.write(record)) == record
  }
}

test "a long namespace is accepted if no value is in it" {
  markup = "<r xmlns:p='{"u".repeat(10_000)}'><k>x</k></r>"
  expect outcome(Binding.new(kinds()), markup) == "(k: [x])"
}

// Adds padding to each declaration of a namespace, at every depth.
fn stretch(edit element: Element, uri: Str, padding: Str) {
  for edit attribute in element.attributes {
    if attribute.value == uri { attribute.value.add(padding) }
  }

  for edit node in element.children {
    if edit node is :element(child) { stretch(edit child, uri, padding) }
  }
}

// Returns the most bytes that any one scalar in a value holds.
fn largest_scalar(value: Value) -> Int {
  match value {
    :text(text) => text.size
    :int(_) | :bool(_) => 8
    :name(name) => name.namespace.size + name.local.size
    :record(record) | :null(record) => record.values().map(largest_scalar).max() else 0
    :list(items) => items.map(largest_scalar).max() else 0
    :element(_, inner) => largest_scalar(inner)
    :kept_attribute(kept) => max(largest_scalar(:name(kept.name)), largest_scalar(kept.value))
    :kept_element(kept) => {
      attributes = kept.attributes.map(each => Value.kept_attribute(each))
      children: List<Value> = kept.children.map(node => match node {
        :text(text) => :text(text)
        :element(child) => :kept_element(Box.of(child))
      })

      largest_scalar(:list([Value.name(kept.name)] + attributes + children))
    }
  }
}

// A declaration is written once, and can be used any number of times.
test "no value is much larger than its own text, whatever is declared around it" (seed: u64) {
  var rng = random.new(seed)
  for _ in 0..5 {
    var description = any_description(edit rng)
    var root = any_document(edit rng, description).0
    uri = pick<Text>(edit rng, ["urn:a", "urn:b", "urn:c"])
    size = pick(edit rng, [100, 1000, 1001, 5000])
    padding = "u".repeat(size - uri.size)
    stretch(edit root, uri, padding)
    for edit namespace in description.namespaces {
      if namespace.uri == uri { namespace.uri.add(padding) }
    }

    record = Binding.new(description).read(root) catch _ {
      expect size > 1000
      continue
    }

    // The samples spell each value in under 50 bytes.
    expect largest_scalar(:record(record)) <= 50 + 1000
  }
}

test "every kept name has the same limit, for reading and for writing" {
  (attributes, content, path) = each<(Str, Str, Str)>(
    (" p:u=''", "", "more[0]"),
    (" xsi:type='p:T'", "", "more[0]"),
    ("", "<p:x/>", "extra[0]"),
    ("", "<x p:u=''/>", "extra[0].attributes[0]"),
    ("", "<x xsi:type='p:T'/>", "extra[0].attributes[0]"),
    ("", "<x><p:x/></x>", "extra[0].children[0]"),
  )

  size = each(Size(1000), 1001)
  root = feed_tree("<title/>{content}", " xmlns:p='{"u".repeat(size)}'{attributes}")
  description = feed_description(OtherChildren { key: "extra" })
  record = Binding.new(Description { ..description, max_namespace_size: size }).read(root)
  if size == 1000 {
    expect feeds().read(root) == record
    expect feeds().read(feeds().write(record)) == record
  } else {
    refused = Error { path, problem: :namespace_too_long(1001, 1000) }
    binding = feeds()
    expect binding.read(root) fails refused
    expect binding.write(record) fails refused
  }
}

// Comparing each of these with every other would take minutes.
test "one element keeps 100,000 attributes" {
  var attributes = List<Attribute>()
  for id in 0..100_000 {
    attributes.push(Attribute { name: "xmlns:p{id}", value: "urn:{id}" })
    attributes.push(Attribute { name: "p{id}:u", value: "" })
  }

  var root = feed_tree("<title/>")
  root.children.push(:element(Element { name: "x", attributes }))
  root.attributes.append(attributes)
  feed = feeds().read_as<Feed>(root)
  expect feed.more.size == 100_000 and feed.extra[0].attributes == feed.more
  expect feeds().read_as<Feed>(feeds().write_from(feed)) == feed
}
