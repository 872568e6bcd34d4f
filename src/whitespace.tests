const untidy = "\n\t one \r\n two  "

expect Whitespace.preserve.apply(untidy) == untidy
expect Whitespace.trim.apply(untidy) == "one \r\n two"
expect Whitespace.squeeze.apply(untidy) == " one two "
expect Whitespace.collapse.apply(untidy) == "one two"
expect Whitespace.collapse.apply(" \n ") == ""

test "only the ends of the whole element are trimmed" {
  expect Whitespace.collapse.apply_to_run(untidy, true, false) == "one two "
  expect Whitespace.collapse.apply_to_run(untidy, false, false) == " one two "
  expect Whitespace.collapse.apply_to_run(untidy, false, true) == " one two"
}

test "other spaces are ordinary text" {
  text = each("\u{a0}", "\u{c}", "\u{b}", "\u{2003}")
  expect not is_whitespace(text)
  expect each(Whitespace.all).apply(text + text) == text + text
}

test "a rule changes only whitespace, and only the first time" (rule: Whitespace, words: [Text]) {
  text = words.join(" \n")
  settled = rule.apply(text)
  expect settled.split_in(spaces).join("") == text.split_in(spaces).join("")
  expect rule.apply(settled) == settled
}
