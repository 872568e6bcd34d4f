// Which error a tree or a record gets when there's more than one reason to refuse it.

import treebind {
  AttributeField, Binding, ChildField, Error, KeptElement, Name, OtherChildren, Record, Shape,
}
import ./helpers { bind, one, tree }

fn numbers(kept_before: Text? = none) -> Binding {
  bind([
    Shape {
      id: "R",
      attributes: [AttributeField { name: "id", scalar: :int, is_optional: true }],
      children: [ChildField { name: "n", content: :scalar(:int) }],
      other_attributes: "more",
      other_children: OtherChildren { key: "extra", before: kept_before },
    },
  ])
}

fn read(markup: Str) -> Record { numbers().read(tree(markup)) }

test "in an int, a character that XML can't hold is refused as any other wrong one is" {
  expect read("<r><n>1\u{b}</n></r>") fails Error { path: "n", problem: :not_an_int("1\u{b}") }
}

test "reading refuses what's described before what's kept" {
  expect read("<r><1k/><n>x</n></r>") fails Error { path: "n", problem: :not_an_int("x") }
  expect read("<r><1k/></r>") fails Error { path: "n", problem: :too_few(0, 1) }
  expect read("<r><1k/><n>1</n></r>") fails Error {
    path: "extra[0]",
    problem: :malformed_name("1k"),
  }

  expect read("<r 1k='' id='x'/>") fails Error { path: "id", problem: :not_an_int("x") }
}

test "a child whose prefix isn't declared is refused before it's known to be kept" {
  expect read("<r><q:k/><n>x</n></r>") fails Error { path: "", problem: :undeclared_prefix("q") }
}

test "writing refuses whichever child it would write first" {
  var record = one("n", :text("x"))
  record["more"] = :list([])
  record["extra"] = :list([:kept_element(Box.of(KeptElement { name: Name { local: "1k" } }))])
  expect numbers().write(record) fails Error { path: "n", problem: :expected(:int) }
  expect numbers(kept_before: "n").write(record) fails Error {
    path: "extra[0]",
    problem: :malformed_name("1k"),
  }
}
