// Puts a character that XML can't hold in each text and namespace of a generated document in turn.

import random { Rng }
import treebind { Binding, Element, KeptAttribute, KeptElement, Record, Value }
import ./helpers { is_xml_character, refusal }
import ./samples { any_description, any_document, pick }

const forbidden: List<Char> = List
  .filled_by(0x1_0000, number => u32(number))
  .filter_map(number => Char.of(number))
  .filter(character => not is_xml_character(character))

// Visits texts, and puts its character in the one that comes after `to_pass` others.
type Spoiler { character: Char, offset: Size, to_pass: Int, is_in_declaration: Bool = false }

fn Spoiler.new(edit rng: Rng, to_pass: Int) -> Spoiler {
  character = pick(edit rng, if rng.below(4) == 0 { forbidden.last_items(2) } else { forbidden })
  Spoiler { character, offset: rng.below(8), to_pass }
}

fn Spoiler.is_done(self) -> Bool { @to_pass < 0 }

fn Spoiler.visit_text(edit self, edit text: Text) {
  if @to_pass == 0 { text.insert(text.first_bytes(@offset).size, "{@character}") }
  @to_pass -= 1
}

fn Spoiler.visit_record(edit self, edit record: Record) {
  for key in record.keys() { @visit_value(edit record[key]) }
}

fn Spoiler.visit_value(edit self, edit value: Value) {
  match edit value {
    :text(text) => @visit_text(edit text)
    :int(_) | :bool(_) => {}
    :name(name) => @visit_text(edit name.namespace)
    :record(record) | :null(record) => @visit_record(edit record)
    :list(items) => for edit item in items { @visit_value(edit item) }
    :element(_, inner) => @visit_value(edit inner)
    :kept_attribute(kept) => @visit_kept_attribute(edit kept)
    :kept_element(kept) => @visit_kept_element(edit kept.value)
  }
}

fn Spoiler.visit_kept_attribute(edit self, edit kept: KeptAttribute) {
  @visit_text(edit kept.name.namespace)
  @visit_value(edit kept.value)
}

fn Spoiler.visit_kept_element(edit self, edit kept: KeptElement) {
  @visit_text(edit kept.name.namespace)
  for edit attribute in kept.attributes { @visit_kept_attribute(edit attribute) }
  for edit node in kept.children {
    match edit node {
      :text(text) => @visit_text(edit text)
      :element(child) => @visit_kept_element(edit child)
    }
  }
}

fn Spoiler.visit_element(edit self, edit element: Element) {
  for edit attribute in element.attributes {
    if @to_pass == 0 { @is_in_declaration = attribute.name.starts_with("xmlns") }
    @visit_text(edit attribute.value)
  }

  for edit node in element.children {
    match edit node {
      :text(text) => @visit_text(edit text)
      :element(child) => @visit_element(edit child)
    }
  }
}

test "wherever a record has the character, writing refuses it by its path and number" (seed: u64) {
  var rng = random.new(seed)
  description = any_description(edit rng)
  binding = Binding.new(description)
  sound = any_document(edit rng, description).1
  var place = 0
  loop {
    var record = copy sound, spoiler = Spoiler.new(edit rng, place)
    spoiler.visit_record(edit record)
    if not spoiler.is_done() { break }

    number = Int(spoiler.character).hex(4).upper_ascii()
    message = refusal(() => binding.write(record))
    expect message.ends_with(": XML can't hold the character U+{number}")
    place += 1
  }
}

test "a tree that has the character is refused, unless it's in an unused declaration" (seed: u64) {
  var rng = random.new(seed)
  description = any_description(edit rng)
  binding = Binding.new(description)
  (sound, meaning) = any_document(edit rng, description)
  var place = 0
  loop {
    var root = copy sound, spoiler = Spoiler.new(edit rng, place)
    spoiler.visit_element(edit root)
    if not spoiler.is_done() { break }

    place += 1
    record = binding.read(root) catch _ { continue }
    expect spoiler.is_in_declaration and record == meaning
  }
}
