// Damages generated documents and records, and checks that whatever is still accepted is safe.

import random { Rng }
import treebind {
  Attribute, Binding, Element, IndentWidth, KeptAttribute, KeptElement, Name, Record, Value,
}
import ./indenting_model { model_indented }
import ./samples { any_description, any_document, kept_names, pick }

const keys: List<Text> = ["x", "y", "a:x", "@x", "@a:x", "body", "other", "more", "extra"]

fn damage_tree(edit rng: Rng, edit element: Element) {
  if not element.children.is_empty() and rng.below(3) > 0 {
    at = rng.below(element.children.size)
    if edit element.children[at] is :element(child) and rng.below(3) > 0 {
      return damage_tree(edit rng, edit child)
    }

    if rng.below(2) == 0 { return element.children.push(copy element.children[at]) }
    _ = element.children.remove(at)
    return
  }

  name = pick(edit rng, ["x", "y", "a:x", "b:x", "p:x"])
  match rng.below(3) {
    0 => element.attributes.push(Attribute { name, value: "1" })
    1 => element.children.push(:element(Element { name }))
    else => element.children.push(:text("1"))
  }
}

// Counts an element, its data attributes, and the same for everything inside it.
fn size_of(element: Element) -> Int {
  attributes = element.attributes.count(each => {
    not each.name.starts_with("xmlns") and not each.name.ends_with(":nil")
  })

  1
    + attributes
    + element.children.sum(node => if node is :element(child) { size_of(child) } else { 0 })
}

test "a damaged tree is refused, or none of it is dropped" (seed: u64) {
  var rng = random.new(seed)
  description = any_description(edit rng)
  binding = Binding.new(description)
  for _ in 0..10 {
    var root = any_document(edit rng, description).0
    damage_tree(edit rng, edit root)
    record = binding.read(root) catch _ { continue }
    written = binding.write(record)
    expect size_of(written) == size_of(root)
    expect binding.read(written) == record
  }
}

// Includes names that can't be kept anywhere.
fn any_name(edit rng: Rng) -> Name {
  if rng.below(3) > 0 { return pick(edit rng, kept_names) }

  namespace = pick<Text>(edit rng, [
    "",
    "urn:new",
    "http://www.w3.org/2000/xmlns/",
    "http://www.w3.org/XML/1998/namespace",
  ])

  Name { namespace, local: pick(edit rng, ["y", "xmlns", "a:x", "xmlns:a", ""]) }
}

fn any_attribute(edit rng: Rng) -> KeptAttribute {
  value: Value = if rng.below(3) > 0 { :text("true") } else { :name(any_name(edit rng)) }
  KeptAttribute { name: any_name(edit rng), value }
}

fn damage_kept(edit rng: Rng, edit kept: KeptElement) {
  at = rng.below(kept.children.size + 1)
  if edit kept.children.get(at) is some(:element(child)) {
    return damage_kept(edit rng, edit child)
  }

  match rng.below(3) {
    0 => kept.name = any_name(edit rng)
    1 => kept.attributes.push(any_attribute(edit rng))
    else => kept.children.insert(at, :text(pick(edit rng, ["", " ", "a"])))
  }
}

fn any_value(edit rng: Rng) -> Value {
  values: List<Value> = [
    :text(pick(edit rng, ["", " ", "a", " a  b "])),
    :int(1),
    :bool(true),
    :name(Name { namespace: pick(edit rng, ["", "urn:a", "urn:new"]), local: "n" }),
    :record(Record()),
    :list([]),
    :null(Record()),
    :element(pick(edit rng, keys), :text("")),
    :kept_attribute(any_attribute(edit rng)),
    :kept_element(Box.of(KeptElement { name: any_name(edit rng) })),
  ]

  pick(edit rng, values)
}

fn damage_record(edit rng: Rng, edit record: Record) {
  key = if record.is_empty() or rng.below(4) == 0 {
    pick(edit rng, keys)
  } else {
    pick(edit rng, record.keys())
  }

  if rng.below(4) == 0 {
    _ = record.swap_remove(key)
  } else {
    damage_value(edit rng, edit record.get_or_insert(key, :int(0)))
  }
}

fn damage_value(edit rng: Rng, edit value: Value) {
  if rng.below(5) > 0 {
    match edit value {
      :record(record) | :null(record) => return damage_record(edit rng, edit record)
      :element(_, inner) => return damage_value(edit rng, edit inner)
      :kept_element(kept) => return damage_kept(edit rng, edit kept.value)
      :kept_attribute(kept) => {
        kept = any_attribute(edit rng)
        return
      }
      :list(items) => {
        at = rng.below(items.size + 1)
        if at == items.size { return items.push(any_value(edit rng)) }
        if rng.below(3) == 0 { return items.push(copy items[at]) }
        return damage_value(edit rng, edit items[at])
      }
      else => {}
    }
  }

  value = any_value(edit rng)
}

fn join_kept_text(edit kept: KeptElement) {
  for at in reverse 0..kept.children.size {
    if edit kept.children[at] is :element(child) { join_kept_text(edit child) }
    if kept.children.get(at - 1) is some(:text(first)) and kept.children[at] is :text(second) {
      kept.children[at - 1] = :text(first + second)
      kept.children[at] = :text("")
    }
  }

  kept.children.retain(node => node != :text(""))
}

// Joins neighboring text in mixed content, which in these samples is a list with the key "body".
fn join_text(edit value: Value, is_body: Bool = false) {
  match edit value {
    :record(record) => for key in record.keys() { join_text(edit record[key], key == "body") }
    :element(_, inner) => join_text(edit inner)
    :kept_element(kept) => join_kept_text(edit kept.value)
    :list(items) => {
      for edit item in items { join_text(edit item) }
      if not is_body { return }

      for at in reverse 1..max(items.size, 1) {
        if items[at - 1] is :text(first) and items[at] is :text(second) {
          items[at - 1] = :text(first + second)
          items[at] = :text("")
        }
      }

      items.retain(item => item != :text(""))
    }
    else => {}
  }
}

test "a damaged record is refused, or it reads back the same" (seed: u64) {
  var rng = random.new(seed)
  description = any_description(edit rng)
  binding = Binding.new(description)
  for _ in 0..10 {
    var record = any_document(edit rng, description).1
    damage_record(edit rng, edit record)
    root = binding.write(record) catch _ { continue }
    var expected: Value = :record(record)
    join_text(edit expected)
    expect expected == :record(binding.read(root))
  }
}

test "a damaged record gets the same error with a width, or the same tree indented" (
  seed: u64,
  width: IndentWidth,
) {
  var rng = random.new(seed)
  description = any_description(edit rng)
  binding = Binding.new(description)
  for _ in 0..10 {
    var record = any_document(edit rng, description).1
    damage_record(edit rng, edit record)
    plain = binding.write(record) catch refused {
      expect binding.write(record, width) fails refused
      continue
    }

    expect binding.write(record, width) == model_indented(binding, plain, width)
  }
}
