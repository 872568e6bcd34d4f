// The tree that a parser supplies and a serializer accepts. Names are as the document wrote them,
// such as "atom:link", and namespace declarations are ordinary attributes. Text has no escapes.

import ./spec/names { is_name_part }
import ./spec/xml_text { is_xml_text }

pub data Element { name: Text, attributes: List<Attribute> = [], children: List<Node> = [] }
pub data Attribute { name: Text, value: Text }
pub type Node = element(Element) | text(Text)

internal fn push_text(edit children: List<Node>, take text: Text) {
  if not text.is_empty() { children.push(:text(text)) }
}

// A name whose prefix has been resolved. The namespace is "" if the name isn't in one.
pub data Name { namespace: Text = "", local: Text }

Name is Shown {
  fn text(self) -> Text {
    if @namespace.is_empty() { @local } else { "\{{@namespace}}{@local}" }
  }
}

// Whether text can be a prefix, or the part of a name after one. XML calls this an NCName.
pub fn is_local_name(text: Str) -> Bool {
  claim if result { is_name_part(text.bytes) and is_xml_text(text.bytes) }

  var rest = text
  first = rest.next_char() else return false
  prove every at, byte in text.bytes {
    if byte < 128 or byte == 0xef {
      utf8_whole(text.bytes, at) and utf8_chars(text.bytes).has(utf8_point(text.bytes, at))
    }
  } by {
    xml_text.byte_begins_a_character(text.bytes, at)
  }

  can_start_name(first) and rest.char_list().all(can_continue_name)
}

fn can_start_name(character: Char) -> Bool {
  character is 'a'..='z' | 'A'..='Z' | '_'
    or Int(character) is 0xc0..=0xd6 | 0xd8..=0xf6 | 0xf8..=0x2ff | 0x370..=0x37d | 0x37f..=0x1fff
    or Int(character) is 0x200c..=0x200d | 0x2070..=0x218f | 0x2c00..=0x2fef | 0x3001..=0xd7ff
    or Int(character) is 0xf900..=0xfdcf | 0xfdf0..=0xfffd | 0x10000..=0xeffff
}

fn can_continue_name(character: Char) -> Bool {
  can_start_name(character)
    or character is '0'..='9' | '-' | '.'
    or Int(character) is 0xb7 | 0x300..=0x36f | 0x203f..=0x2040
}
