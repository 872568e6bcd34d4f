// The ranges of NameStartChar in XML 1.0, fifth edition, without the colon.
const starts: List<(Int, Int)> = [
  (0x41, 0x5a),
  (0x5f, 0x5f),
  (0x61, 0x7a),
  (0xc0, 0xd6),
  (0xd8, 0xf6),
  (0xf8, 0x2ff),
  (0x370, 0x37d),
  (0x37f, 0x1fff),
  (0x200c, 0x200d),
  (0x2070, 0x218f),
  (0x2c00, 0x2fef),
  (0x3001, 0xd7ff),
  (0xf900, 0xfdcf),
  (0xfdf0, 0xfffd),
  (0x10000, 0xeffff),
]

// The ranges that NameChar adds.
const continuations: List<(Int, Int)> = [
  (0x2d, 0x2e),
  (0x30, 0x39),
  (0xb7, 0xb7),
  (0x300, 0x36f),
  (0x203f, 0x2040),
]

fn is_in(ranges: [(Int, Int)], code: Int) -> Bool {
  ranges.any(((low, high)) => low <= code <= high)
}

test "a name has just the characters that XML allows, at each end of each range" {
  for (low, high) in starts + continuations {
    for code in [low - 1, low, high, high + 1] {
      character = Char.of(u32(code)) else continue  // A surrogate can't be in text.
      expect is_local_name("{character}") == is_in(starts, code)
      expect is_local_name("x{character}") == is_in(starts + continuations, code)
    }
  }
}

expect not is_local_name("")
