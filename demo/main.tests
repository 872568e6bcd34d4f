import system { FakeLog, FakeStdout }

const expected = """
  Leek soup has 1 tag.
  Its source is known to be none.
  recipe xmlns=urn:recipes xmlns:xsi=http://www.w3.org/2001/XMLSchema-instance serves=2
    title
      "Leek soup"
    source xsi:nil=true
    tag
      "winter"
    tag
      "quick"
    method
      "Soften the "
      ingredient
        "leeks"
      " in "
      ingredient
        "butter"
      "."
  Refused: method.pieces.ingredient: found 0, but the least allowed is 1
  """

test "the recipe is read, changed and written" {
  var stdout = FakeStdout.new()
  code = with Console = edit stdout, Log = FakeLog.new() { main() }
  expect code == 0
  expect stdout.out.utf8_lossy() == "{expected}\n"
}
