// Says what the whitespace rules do, byte by byte. It shares no code with whitespace.stet.

import ../whitespace { Whitespace }

// What a rule leaves of one run of an element's text.
pub spec fn settled(rule: Whitespace, run: [u8], is_first: Bool, is_last: Bool) -> [u8] {
  trims = rule is :trim | :collapse
  started = if trims and is_first { without_leading_spaces(run) } else { run }
  ended = if trims and is_last { without_trailing_spaces(started) } else { started }
  if rule is :squeeze | :collapse { single_spaced(ended) } else { ended }
}

pub proof fn settling_keeps_the_words(rule: Whitespace, run: [u8], is_first: Bool, is_last: Bool) {
  spec kept = settled(rule, run, is_first, is_last)

  // No rule loses or moves anything but whitespace.
  claim without_spaces(kept) == without_spaces(run)

  // No rule closes the gap between two children.
  claim if not is_first and not is_last { kept.is_empty() == run.is_empty() }

  claim if rule is :preserve { kept == run }
}

pub spec fn is_space(byte: u8) -> Bool { byte is ' ' | '\t' | '\r' | '\n' }

spec fn without_spaces(bytes: [u8]) -> [u8] { bytes.filter(byte => not is_space(byte)) }

spec fn without_leading_spaces(bytes: [u8]) -> [u8] {
  claim without_spaces(result) == without_spaces(bytes)

  if bytes.size > 0 and is_space(bytes[0]) { without_leading_spaces(bytes[1..]) } else { bytes }
}

spec fn without_trailing_spaces(bytes: [u8]) -> [u8] {
  claim without_spaces(result) == without_spaces(bytes)

  last = bytes.last() else return []
  if is_space(last) { without_trailing_spaces(bytes[..bytes.size - 1]) } else { bytes }
}

pub spec fn single_spaced(bytes: [u8]) -> [u8] {
  claim without_spaces(result) == without_spaces(bytes)
  claim result.is_empty() == bytes.is_empty()

  last = bytes.last() else return []
  earlier = bytes[..bytes.size - 1]
  if not is_space(last) { return single_spaced(earlier) + [last] }
  if ends_in_space(earlier) { single_spaced(earlier) } else { single_spaced(earlier) + [' '] }
}

pub spec fn ends_in_space(bytes: [u8]) -> Bool { bytes.last() is some(last) and is_space(last) }

pub proof fn leading_spaces_end_at(bytes: [u8], start: Int) {
  require 0 <= start <= bytes.size
  require every at in 0..start { is_space(bytes[at]) }
  require start == bytes.size or not is_space(bytes[start])
  claim without_leading_spaces(bytes) == bytes[start..]

  if start > 0 { leading_spaces_end_at(bytes[1..], start - 1) }
}

pub proof fn trailing_spaces_start_at(bytes: [u8], end: Int) {
  require 0 <= end <= bytes.size
  require every at in end..bytes.size { is_space(bytes[at]) }
  require end == 0 or not is_space(bytes[end - 1])
  claim without_trailing_spaces(bytes) == bytes[..end]

  if end < bytes.size { trailing_spaces_start_at(bytes[..bytes.size - 1], end) }
}

pub proof fn word_is_kept(earlier: [u8], word: [u8]) {
  require every byte in word { not is_space(byte) }
  decreases word.size
  claim single_spaced(earlier + word) == single_spaced(earlier) + word

  if word.size > 0 { word_is_kept(earlier, word[..word.size - 1]) }
}

// What each rule leaves of a run that's all whitespace.
pub proof fn blank_run_settles(rule: Whitespace, run: [u8], is_first: Bool, is_last: Bool) {
  spec kept = settled(rule, run, is_first, is_last)

  require not run.is_empty(), every byte in run { is_space(byte) }

  claim if rule is :trim | :collapse and (is_first or is_last) {
    kept.is_empty()
  } else {
    kept == if rule is :squeeze | :collapse { [' '] } else { run }
  }

  leading_spaces_end_at(run, run.size)
  trailing_spaces_start_at(run, 0)
  blank_run_is_one_space(run)
}

proof fn blank_run_is_one_space(run: [u8]) {
  require not run.is_empty(), every byte in run { is_space(byte) }
  claim single_spaced(run) == [' ']

  if run.size > 1 { blank_run_is_one_space(run[..run.size - 1]) }
}
