// Says when a tree has only characters that XML can hold, at every depth.

import ../tree { Attribute, Element, Name, Node }
import ./matching { weight }
import ./spacing { is_space }

// In UTF-8, the byte EF begins each character from U+F000 to U+FFFF, and two more bytes follow it.
// They're BF BE in U+FFFE, and BF BF in U+FFFF.
pub spec fn is_xml_text(text: [u8]) -> Bool {
  every at, byte in text {
    if byte == 0xef {
      at + 2 < text.size and (text[at + 1] != 0xbf or text[at + 2] < 0xbe)
    } else {
      byte >= 0x20 or is_space(byte)
    }
  }
}

// That's the same as XML's own rule, which is about characters.
pub proof fn xml_text_has_xml_characters(text: [u8]) {
  require is_utf8(text)
  decreases text.size
  claim is_xml_text(text) == every number in utf8_chars(text) {
    number is 0x9 | 0xa | 0xd | 0x20..=0xd7ff | 0xe000..=0xfffd | 0x1_0000..=0x10_ffff
  }

  if not text.is_empty() {
    width = utf8_width(text[0])
    xml_text_has_xml_characters(text[width..])
  }
}

pub spec fn is_xml_name(name: Name) -> Bool {
  is_xml_text(name.namespace.bytes) and is_xml_text(name.local.bytes)
}

pub spec fn is_xml_attribute(attribute: Attribute) -> Bool {
  is_xml_text(attribute.name.bytes) and is_xml_text(attribute.value.bytes)
}

pub spec fn are_xml_attributes(attributes: [Attribute]) -> Bool {
  every attribute in attributes { is_xml_attribute(attribute) }
}

pub spec fn is_xml_element(element: Element) -> Bool {
  decreases (weight(element.children), 1)

  is_xml_text(element.name.bytes)
    and are_xml_attributes(element.attributes)
    and are_xml_nodes(element.children)
}

pub spec fn are_xml_nodes(nodes: [Node]) -> Bool {
  decreases (weight(nodes), 0)

  every node in nodes {
    match node {
      :text(text) => is_xml_text(text.bytes)
      :element(child) => is_xml_element(child)
    }
  }
}

pub proof fn byte_begins_a_character(bytes: [u8], at: Int) {
  require is_utf8(bytes), 0 <= at < bytes.size, bytes[at] < 128 or bytes[at] == 0xef
  claim utf8_whole(bytes, at) and utf8_chars(bytes).has(utf8_point(bytes, at))

  utf8_chars_cut(bytes, at)
}
