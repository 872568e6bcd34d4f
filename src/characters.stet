// Finds the characters that XML has no way to spell, even by an escape. They're U+FFFE, U+FFFF, and
// those below U+0020 other than the tab, line feed and carriage return.

import ./errors { Error }
import ./spec/spacing { is_space }
import ./spec/xml_text { is_xml_text }

// Fails with the first such character.
internal fn check_characters(text: Str) fails Error {
  claim succeeds == is_xml_text(text.bytes)

  if xml_can_hold(text) { return }

  character = text.chars.first_where(each => not xml_can_hold("{each}"))
    else panic("text is only refused for one of its characters")
  fail Error { problem: :forbidden_character(Int(character)) }
}

// All text passes through here. The loops have no branches, so that they're vectorized.
internal fn xml_can_hold(text: Str) -> Bool {
  claim result == is_xml_text(text.bytes)

  // This pass is only for speed, and lets most text skip the two exact ones. A forbidden character
  // is a byte below 0x20, or is U+FFFE or U+FFFF, which both begin with the byte 0xef.
  var unusual: u8 = 0
  for byte in text.bytes { unusual |= u8((byte < 0x20) | (byte >= 0xef)) }
  if unusual == 0 { return true }

  var controls: u8 = 0
  for done, byte in text.bytes {
    invariant (controls == 0) == every each in text.bytes[..done] { each >= 0x20 or is_space(each) }

    controls |= u8((byte < 0x20) & (byte != '\t') & (byte != '\n') & (byte != '\r'))
  }

  // In UTF-8, U+FFFE is EF BF BE, and U+FFFF is EF BF BF.
  var noncharacters: u8 = 0
  for at in 0..text.size - 2 {
    invariant (noncharacters == 0) == every start in 0..at {
      text[start] != 0xef or text[start + 1] != 0xbf or text[start + 2] < 0xbe
    }

    noncharacters |= u8((text[at] == 0xef) & (text[at + 1] == 0xbf) & (text[at + 2] >= 0xbe))
  }

  prove every at, byte in text.bytes {
    if byte == 0xef { at + 2 < text.size }
  } by {
    xml_text.byte_begins_a_character(text.bytes, at)
  }

  controls == 0 and noncharacters == 0
}
