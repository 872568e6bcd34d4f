// What happens to the whitespace in text.

import ./errors { Error }
import ./spec/spacing { ends_in_space, settled, single_spaced }

// XML's whitespace. A form feed or a no-break space is ordinary text.
const spaces = ascii_set(" \t\r\n")

// Trimming removes the whitespace at both ends, and squeezing turns each run of it into one space.
// An inline element such as <b> needs `squeeze`, since a space at its end may be all that separates
// two words.
pub table Whitespace | trims: Bool | squeezes: Bool {
  preserve           | false       | false
  trim               | true        | false
  squeeze            | false       | true
  collapse           | true        | true
}

pub fn Whitespace.apply(self, text: Str) -> Text { @apply_to_run(text, true, true) }

// Applies the rule to one run of an element's text. Only the element's own ends are trimmed, so a
// space beside a child element stays.
internal fn Whitespace.apply_to_run(self, run: Str, is_first: Bool, is_last: Bool) -> Text {
  claim result == settled(self, run.bytes, is_first, is_last)

  var kept = run
  proof spacing.leading_spaces_end_at(kept.bytes, kept.bytes.skip(0, spaces))
  if @trims and is_first { kept = kept.trim_start_chars(spaces) }
  proof spacing.trailing_spaces_start_at(kept.bytes, kept.trim_end_chars(spaces).size)
  if @trims and is_last { kept = kept.trim_end_chars(spaces) }
  if @squeezes { squeezed(kept) } else { kept }
}

// Fails if a run that's about to be written wouldn't be read back as it is.
internal fn Whitespace.check_run(self, run: Str, is_first: Bool, is_last: Bool) fails Error {
  claim fails == (settled(self, run.bytes, is_first, is_last) != run)

  if @apply_to_run(run, is_first, is_last) != run {
    fail Error { problem: :unsettled_whitespace(run) }
  }
}

pub fn is_whitespace(text: Str) -> Bool { text.bytes.all(byte => spaces.has(byte)) }

fn squeezed(text: Str) -> Text {
  claim result == single_spaced(text.bytes)

  var output = "", follows_space = false
  spec var done: [u8] = []
  for character in text.chars {
    invariant text.bytes == done + _rest.bytes
    invariant follows_space == ends_in_space(done)
    invariant output == single_spaced(done)

    is_gap = character is ' ' | '\t' | '\r' | '\n'
    proof if not is_gap { spacing.word_is_kept(done, "{character}".bytes) }
    spec done += "{character}".bytes
    if not is_gap { output.push_char(character) } else if not follows_space { output.push(' ') }
    follows_space = is_gap
  }

  output
}
