// A small tree never makes a huge record.

import treebind { Binding, ChildField, Shape }
import ./helpers { bind, outcome }

fn kinds() -> Binding {
  kind = ChildField { name: "k", content: :scalar(:name), occurs: :list }
  bind([Shape { id: "R", children: [kind] }])
}

test "a huge namespace isn't copied into each name that uses it" {
  markup = "<r xmlns:p='{"u".repeat(10_000)}'>{"<k>p:x</k>".repeat(1000)}</r>"
  expect outcome(kinds(), markup).size < 100 * markup.size
}
