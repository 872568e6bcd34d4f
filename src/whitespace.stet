// What happens to the whitespace in text.

import ./errors { Error }

// XML's whitespace. A form feed or a no-break space is ordinary text.
const spaces = ascii_set(" \t\r\n")

// Trimming removes the whitespace at both ends, and squeezing turns each run of it into one space.
// An inline element such as <b> needs `squeeze`, since a space at its end may be all that separates
// two words.
pub table Whitespace | trims: Bool | squeezes: Bool {
  preserve           | false       | false
  trim               | true        | false
  squeeze            | false       | true
  collapse           | true        | true
}

pub fn Whitespace.apply(self, text: Str) -> Text { @apply_to_run(text, true, true) }

// Applies the rule to one run of an element's text. Only the element's own ends are trimmed, so a
// space beside a child element stays.
internal fn Whitespace.apply_to_run(self, run: Str, is_first: Bool, is_last: Bool) -> Text {
  var kept = run
  if @trims and is_first { kept = kept.trim_start_chars(spaces) }
  if @trims and is_last { kept = kept.trim_end_chars(spaces) }
  if @squeezes { squeezed(kept) } else { kept }
}

// Fails if a run that's about to be written wouldn't be read back as it is.
internal fn Whitespace.check_run(self, run: Str, is_first: Bool, is_last: Bool) fails Error {
  if @apply_to_run(run, is_first, is_last) != run {
    fail Error { problem: :unsettled_whitespace(run) }
  }
}

pub fn is_whitespace(text: Str) -> Bool { text.bytes.all(byte => spaces.has(byte)) }

fn squeezed(text: Str) -> Text {
  var output = "", follows_space = false
  for character in text.chars {
    is_space = character is ' ' | '\t' | '\r' | '\n'
    if not is_space { output.push_char(character) } else if not follows_space { output.push(' ') }
    follows_space = is_space
  }

  output
}
