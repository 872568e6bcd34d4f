// Tries many of a user's types with many descriptions, whether or not they suit each other.

import treebind { Bindable, Binding, Body, ChildField, Content, Nullable, Occurs, Shape }
import ./helpers { Holder, bind }

data Nothing {}
type Piece = v(Nullable<Int>) | w

const contents: List<Content> = [
  :scalar(:int),
  :scalar(:text(:trim)),
  :record("R"),
  :record("Empty"),
]

// Each binding's root has one kind of child.
fn every_binding() -> List<Binding> {
  var bindings = List<Binding>()
  for key in ["v", "w", ""] {
    for body in [Body.elements, Body.mixed("v", :preserve)] {
      for content in contents {
        for occurs in [Occurs.once, Occurs.optional, Occurs.list] {
          children = [ChildField { name: "c", key, content, occurs, is_nullable: true }]
          bindings.push(bind([Shape { id: "R", children, body }, Shape { id: "Empty" }]))
        }
      }
    }
  }

  bindings
}

// Expects the value back from each binding that writes it, and returns whether any does.
fn is_ever_written<T: Bindable + Equal>(bindings: [Binding], value: T) -> Bool {
  var is_written = false
  for binding in bindings {
    root = binding.write_from(value) catch _ { continue }
    expect binding.read_as<T>(root) == value
    is_written = true
  }

  is_written
}

test "a value of an ordinary type is written, and reads back the same" (
  single: Holder<Int?>,
  boxed: Holder<Box<Int?>>,
  nested: Holder<Holder<Nothing?>?>,
  list: Holder<List<Int>>,
  flag: Holder<()?>,
) {
  bindings = every_binding()
  expect is_ever_written(bindings, single)
  expect is_ever_written(bindings, boxed)
  expect is_ever_written(bindings, nested)
  expect is_ever_written(bindings, list)
  expect is_ever_written(bindings, flag)
}

test "a value of any other type is refused, or it reads back the same" (
  optionals: Holder<Text??>,
  nulls: Holder<Nullable<Nullable<Int?>>?>,
  lists: Holder<List<List<Int?>>?>,
  pieces: Holder<List<Piece>>,
  pair: (Int?, Int?),
  pair_of_lists: (List<Int>, List<Int>),
) {
  bindings = every_binding()
  _ = is_ever_written(bindings, optionals)
  _ = is_ever_written(bindings, nulls)
  _ = is_ever_written(bindings, lists)
  _ = is_ever_written(bindings, pieces)
  _ = is_ever_written(bindings, pair)
  _ = is_ever_written(bindings, pair_of_lists)
}
