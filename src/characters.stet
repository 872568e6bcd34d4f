// Finds the characters that XML has no way to spell, even by an escape. They're U+FFFE, U+FFFF, and
// those below U+0020 other than the tab, line feed and carriage return.

import ./errors { Error }

// Fails with the first such character.
internal fn check_characters(text: Str) fails Error {
  if xml_can_hold(text) { return }

  character = text.chars.first_where(each => not xml_can_hold("{each}"))
    else panic("text is only refused for one of its characters")
  fail Error { problem: :forbidden_character(Int(character)) }
}

// All text passes through here. The loops have no branches, so that they're vectorized.
internal fn xml_can_hold(text: Str) -> Bool {
  var unusual: u8 = 0
  for byte in text.bytes { unusual |= u8((byte < 0x20) | (byte >= 0xef)) }
  if unusual == 0 { return true }

  var found: u8 = 0
  for byte in text.bytes {
    found |= u8((byte < 0x20) & (byte != '\t') & (byte != '\n') & (byte != '\r'))
  }

  // In UTF-8, U+FFFE is EF BF BE, and U+FFFF is EF BF BF.
  for at in 0..text.size - 2 {
    found |= u8((text[at] == 0xef) & (text[at + 1] == 0xbf) & (text[at + 2] >= 0xbe))
  }

  found == 0
}
