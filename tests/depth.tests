// However deep a tree or a record is, each call gives an answer or an Error.

import random { Rng }
import treebind {
  Attribute, Bindable, Binding, ChildField, Element, Error, KeptAttribute, KeptElement, Name,
  Nullable, OtherChildren, Record, Shape, Unknown, Value,
}
import ./chains { Folder, bind_chain, chain_of_elements, chain_of_folders, inner_r, nest }
import ./feeds { Feed, feed_tree, feeds, media }
import ./helpers { Holder, bind, one, tree, xsi }
import ./samples { pick }

const too_deep = Error { problem: :too_deep }

expect "{too_deep}" == "records are nested more than 256 deep"

// One document in its three forms.
data Forms<T> { root: Element, record: Record, typed: T }

// Expects each of the four calls to convert between the forms, or else all of them to refuse.
fn expect_limit<T: Bindable + Equal>(binding: Binding, forms: Forms<T>, depth: Int) {
  if depth <= 256 {
    expect binding.read(forms.root) == forms.record
    expect binding.read_as<T>(forms.root) == forms.typed
    expect binding.read(binding.write(forms.record)) == forms.record
    expect binding.read_as<T>(binding.write_from(forms.typed)) == forms.typed
  } else {
    expect binding.read_as<T>(forms.root) fails too_deep
    expect binding.read(forms.root) fails too_deep
    expect binding.write_from(forms.typed) fails too_deep
    expect binding.write(forms.record) fails too_deep
  }
}

test "a shape that holds a list of itself nests 256 deep, and no deeper" {
  depth = each(256, 700, 257)
  record = nest(depth, one("r", :list([])), inner => one("r", :list([:record(inner)])))
  forms = Forms { root: chain_of_elements(depth), record, typed: chain_of_folders(depth) }
  expect_limit(bind_chain(), forms, depth)
}

data Link { r: Box<Link>? = none }

test "a shape that may hold one of itself nests 256 deep, and no deeper" {
  depth = each(256, 257)
  forms = Forms {
    root: chain_of_elements(depth),
    record: nest(depth, Record(), inner => one("r", :record(inner))),
    typed: nest(depth, Link {}, inner => Link { r: Box.of(inner) }),
  }

  expect_limit(bind_chain(ChildField { ..inner_r, occurs: :optional }), forms, depth)
}

type Inline = text(Text) | em(Prose)
data Prose { pieces: List<Inline> }

test "a piece of mixed content isn't a level of its own" {
  em = ChildField { name: "em", content: :record("R"), occurs: :list }
  binding = bind([Shape { id: "R", children: [em], body: :mixed("pieces", :preserve) }])
  var prose = each(Prose { pieces: [] }, Prose { pieces: [:text("a")] })
  for _ in 1..256 { prose = Prose { pieces: [:text("a"), :em(prose)] } }
  expect binding.read_as<Prose>(binding.write_from(prose)) == prose
  expect binding.write_from(Prose { pieces: [:text("a"), :em(prose)] }) fails too_deep
}

data Block { many: List<Block> = [], only: Nullable<Box<Block>>? = none, flow: Flow? = none }
data Flow { pieces: List<Piece> }
type Piece = kind(Name) | block(Nullable<Block>)

fn blocks() -> Binding {
  bind([
    Shape {
      id: "Block",
      children: [
        ChildField { name: "many", content: :record("Block"), occurs: :list },
        ChildField {
          name: "only",
          content: :record("Block"),
          occurs: :optional,
          is_nullable: true,
        },
        ChildField { name: "flow", content: :record("Flow"), occurs: :optional },
      ],
    },
    Shape {
      id: "Flow",
      children: [
        ChildField { name: "kind", content: :scalar(:name), occurs: :list },
        ChildField { name: "block", content: :record("Block"), occurs: :list, is_nullable: true },
      ],
      body: :mixed("pieces", :preserve),
    },
  ])
}

// Each parent declares a prefix, so finding the root's takes a step for every level.
fn parent_of(take child: Element, name: Str) -> Element {
  Element {
    name: "r",
    attributes: [Attribute { name: "xmlns:p", value: "urn:p" }],
    children: [:element(Element { ..child, name })],
  }
}

// The innermost record holds a name and a null, neither of which is a level.
fn any_blocks(edit rng: Rng, depth: Int) -> Forms<Block> {
  var root = tree("<r><flow><kind>k</kind><block xmlns:i='{xsi}' i:nil='true'/></flow></r>")
  var record = blocks().read(root), typed = blocks().read_as<Block>(root), levels = 2
  favorite = rng.below(3)
  while levels < depth {
    match if rng.below(2) == 0 { favorite } else { rng.below(3) } {
      0 if levels + 2 <= depth => {
        root = parent_of(parent_of(root, "block"), "flow")
        record = one("flow", :record(one("pieces", :list([:element("block", :record(record))]))))
        typed = Block { flow: Flow { pieces: [:block(:value(typed))] } }
        levels += 2
      }
      1 => {
        root = parent_of(root, "only")
        record = one("only", :record(record))
        typed = Block { only: :value(Box.of(typed)) }
        levels += 1
      }
      else => {
        root = parent_of(root, "many")
        record = one("many", :list([:record(record)]))
        typed = Block { many: [typed] }
        levels += 1
      }
    }

    if not record.has("many") { record["many"] = :list([]) }
  }

  Forms { root, record, typed }
}

test "the limit is the same through any mix of lists, single children and mixed content" (
  seed: u64,
) {
  var rng = random.new(seed)
  depth = pick(edit rng, [256, 257, 2 + rng.below(1200)])
  expect_limit(blocks(), any_blocks(edit rng, depth), depth)
}

fn holders() -> Binding { bind_chain(ChildField { ..inner_r, key: "v" }) }

type Lists = distinct List<Lists>

test "a list that holds itself is refused before the stack runs out" {
  lists = nest(100_000, Lists([]), inner => Lists([inner]))
  expect holders().write_from(Holder { v: lists }) fails too_deep
}

type Boxes = distinct Box<Nullable<Boxes>?>
type Cases = r(Cases) | end
type Turns = text(Nullable<Box<Turns?>>) | r(Nullable<Box<Turns?>>) | end
data Shared { r: List<Frozen<Shared>> }

fn expect_refused<T: Bindable>(depth: Int, take innermost: T, wrap: fn(take T) -> T) {
  value = nest(depth, innermost, wrap)
  expect holders().write_from(Holder { v: value }) fails too_deep
}

test "a deep value is refused before the stack runs out, however its type holds itself" {
  depth = each(100_000, 700, 257)
  expect_refused(depth, Folder { r: [] }, inner => Folder { r: [inner] })
  expect_refused(depth, Shared { r: [] }, inner => Shared { r: [Frozen.of(inner)] })
  expect_refused(depth, Block {}, inner => Block { only: :value(Box.of(inner)) })
  expect_refused(depth, Prose { pieces: [] }, inner => Prose { pieces: [:em(inner)] })
  expect_refused(depth, Cases.end, inner => :r(inner))
  expect_refused(depth, Turns.end, inner => :text(:value(Box.of(:r(:value(Box.of(inner)))))))
  expect_refused(depth, Value.list([]), inner => :list([:record(one("v", inner))]))
  expect_refused(depth, Lists([]), inner => Lists([inner]))
  expect_refused(depth, Boxes(Box.of(none)), inner => Boxes(Box.of(:value(inner))))
}

test "a type that only wraps itself isn't read until the stack runs out" {
  expect holders().read_as<Holder<Boxes>>(Element { name: "r" }) fails Error {
    path: "v",
    problem: :too_deep,
  }
}

// Returns this many m:x elements, each inside the last, as a tree and as they're kept.
fn nested_extensions(count: Int) -> (Element, KeptElement) {
  var element = Element { name: "m:x" }, kept = KeptElement { name: media("x") }
  for _ in 1..count {
    element = Element { name: "m:x", children: [:element(element)] }
    kept = KeptElement { name: media("x"), children: [:element(kept)] }
  }

  (element, kept)
}

test "each kept element is a level" {
  count = each(255, 256, 100_000)
  (element, kept) = nested_extensions(count)
  var root = feed_tree("<title>T</title>")
  var record = feeds().read(root)
  root.children.push(:element(element))
  record["extra"] = :list([:kept_element(Box.of(kept))])
  expect_limit(feeds(), Forms { root, record, typed: Feed { extra: [kept] } }, 1 + count)
}

test "an element that isn't described is only a level if it's kept" {
  root = Element { name: "r", children: [:element(chain_of_elements(1000, "k"))] }
  bare = bind([Shape { id: "R" }])
  expect bare.read(root, :skip) == Record()
  expect bare.read(root) fails Error { path: "", problem: :unknown_element(_) }

  keeping = bind([Shape { id: "R", other_children: OtherChildren { key: "extra" } }])
  expect keeping.read(root, each(Unknown.all)) fails too_deep
}

data Keeper { pieces: List<KeeperPiece> }
type KeeperPiece = r(Keeper) | other(KeptElement)

test "records and kept elements count toward the same limit" {
  other_children = OtherChildren { key: "other" }
  binding =
    bind([Shape { id: "R", children: [inner_r], body: :mixed("pieces", :trim), other_children }])

  depth = each(256, 257)
  records = each(1, 100, depth - 1)
  (element, kept) = nested_extensions(depth - records)
  var root = parent_of(element, "m:x"), typed = Keeper { pieces: [:other(kept)] }
  var record = one("pieces", :list([:element("other", :kept_element(Box.of(kept)))]))
  for _ in 1..records {
    root = parent_of(root, "r")
    record = one("pieces", :list([:element("r", :record(record))]))
    typed = Keeper { pieces: [:r(typed)] }
  }

  root.attributes.push(Attribute { name: "xmlns:m", value: "urn:media" })
  expect_limit(binding, Forms { root, record, typed }, depth)
}

data KeepingFolder { r: List<KeepingFolder>, more: List<KeptAttribute>, extra: List<KeptElement> }

test "a kept attribute isn't a level, and a record at the limit can't keep a child" {
  binding = bind([
    Shape {
      id: "R",
      children: [inner_r],
      other_attributes: "more",
      other_children: OtherChildren { key: "extra" },
    },
  ])

  var root = nest(256, tree("<r u='v'/>"), inner => parent_of(inner, "r"))
  full = binding.read_as<KeepingFolder>(root)
  expect binding.read_as<KeepingFolder>(binding.write_from(full)) == full

  root = nest(255, tree("<r><x/></r>"), inner => parent_of(inner, "r"))
  folder = binding.read_as<KeepingFolder>(root)
  expect binding.read_as<KeepingFolder>(binding.write_from(folder)) == folder
  expect binding.read(parent_of(root, "r")) fails too_deep
  expect binding.write_from(KeepingFolder { r: [folder], more: [], extra: [] }) fails too_deep
}

data Story { pieces: List<Span> }
type Span = text(Words) | b(Span) | r(Story)
type Words = text(Text)

test "text isn't a level, however many variants it's held in" {
  children = [ChildField { name: "b", occurs: :list }, inner_r]
  binding = bind([Shape { id: "R", children, body: :mixed("pieces", :preserve) }])
  var root = tree(each("<r>a</r>", "<r><b>a</b></r>"))
  var record = binding.read(root), typed = binding.read_as<Story>(root)
  depth = each(255..=257)
  for _ in 1..depth {
    root = parent_of(root, "r")
    record = one("pieces", :list([:element("r", :record(record))]))
    typed = Story { pieces: [:r(typed)] }
  }

  expect_limit(binding, Forms { root, record, typed }, depth)
}
