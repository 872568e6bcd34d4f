// However deep a tree or a record is, each call gives an answer or an Error.

import treebind { Bindable, Binding, ChildField, Element, Error, Record, Shape, Value }
import ./helpers { bind }

const too_deep = Error { problem: :too_deep }

expect "{too_deep}" == "records are nested more than 256 deep"

// One document in its three forms.
data Forms<T> { root: Element, record: Record, typed: T }

// Expects each of the four calls to convert between the forms, or else all of them to refuse.
fn expect_limit<T: Bindable + Equal>(binding: Binding, forms: Forms<T>, depth: Int) {
  if depth <= 256 {
    expect binding.read(forms.root) == forms.record
    expect binding.read_as<T>(forms.root) == forms.typed
    expect binding.read(binding.write(forms.record)) == forms.record
    expect binding.read_as<T>(binding.write_from(forms.typed)) == forms.typed
  } else {
    expect binding.read_as<T>(forms.root) fails too_deep
    expect binding.read(forms.root) fails too_deep
    expect binding.write_from(forms.typed) fails too_deep
    expect binding.write(forms.record) fails too_deep
  }
}

fn one(key: Str, take value: Value) -> Record {
  var record = Record()
  record[key] = value
  record
}

data Folder { r: List<Folder> }

fn folders() -> Binding {
  inner = ChildField { name: "r", content: :record("R"), occurs: :list }
  bind([Shape { id: "R", children: [inner] }])
}

fn nested_folders(depth: Int) -> Forms<Folder> {
  var root = Element { name: "r" }, record = one("r", :list([])), typed = Folder { r: [] }
  for _ in 1..depth {
    root = Element { name: "r", children: [:element(root)] }
    record = one("r", :list([:record(record)]))
    typed = Folder { r: [typed] }
  }

  Forms { root, record, typed }
}

test "a shape that holds a list of itself nests 256 deep, and no deeper" {
  depth = each(256, 700, 257)
  expect_limit(folders(), nested_folders(depth), depth)
}

type Inline = text(Text) | em(Prose)
data Prose { pieces: List<Inline> }

test "a piece of mixed content isn't a level of its own" {
  em = ChildField { name: "em", content: :record("R"), occurs: :list }
  binding = bind([Shape { id: "R", children: [em], body: :mixed("pieces", :preserve) }])
  var prose = each(Prose { pieces: [] }, Prose { pieces: [:text("a")] })
  for _ in 1..256 { prose = Prose { pieces: [:text("a"), :em(prose)] } }
  expect binding.read_as<Prose>(binding.write_from(prose)) == prose
  expect binding.write_from(Prose { pieces: [:text("a"), :em(prose)] }) fails too_deep
}
