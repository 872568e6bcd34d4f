# treebind

treebind is a Stet package for programs that read or write XML. It turns a tree of elements,
attributes and text into a plain record, and turns that record back into a tree.

Markup doesn't say whether a lone child is a single value or a list of one, so you write a
description of the fields. The package follows it to resolve namespace prefixes, check how often
each child occurs, and keep mixed text in order. It doesn't parse or print markup, so you bring your
own parser and serializer.

## An example

Add the package to your project with `stet add DIR scope/treebind`, where DIR is this folder. Then
save this program as src/main.stet, and run it with `stet run src/main.stet`. It reads a post into a
type of its own, changes it and writes it back.

```stet
import scope/treebind {
  Attribute, AttributeField, Binding, ChildField, Description, Element, Shape,
}

data Post { id: Int, title: Text?, tags: List<Text> }

const posts = Description {
  root: "post",
  root_shape: "Post",
  shapes: [
    Shape {
      id: "Post",
      attributes: [AttributeField { name: "id", scalar: :int }],
      children: [
        ChildField { name: "title", occurs: :optional },
        ChildField { name: "tag", key: "tags", occurs: :list },
      ],
    },
  ],
}

fn main() {
  // <post id="7"><tag>news</tag></post>
  tree = Element {
    name: "post",
    attributes: [Attribute { name: "id", value: "7" }],
    children: [:element(Element { name: "tag", children: [:text("news")] })],
  }

  binding = Binding.new(posts)
  var post = binding.read_as<Post>(tree)
  Console.print("Post {post.id} has {post.tags.size} tag.")

  post.title = ""  // An empty <title/>, where there was none.
  written = binding.write_from(post)
  Console.print("It now has {written.children.size} children.")
}
```

It prints:

```text
Post 7 has 1 tag.
It now has 2 children.
```

[demo/main.stet](demo/main.stet) adds namespaces, a null and mixed content. Run it in this
folder with `stet run demo/main.stet`.

## The tree

An `Element` has a name, attributes and children, and each child is another element or some text.
Give names as the document wrote them, such as `atom:link`, with `xmlns` declarations as ordinary
attributes. Text has its escapes already undone, and may be split anywhere. Leave out comments and
processing instructions. Escaping what's written is your serializer's job.

## The description

A `Description` names the root element and lists shapes. A `Shape` says how one kind of element
becomes a record, and gives each attribute and child a key, which is its field's name there. Its body
holds just child elements, just text, or a mix of the two. Shapes name each other by id, so they can
be recursive.

Names use the prefixes in the description's own `namespaces`, and a document may use any others.
`Binding.new` fails with `InvalidDescription` if the description is ambiguous or broken. That
includes any shape whose attribute `xsi:type`, under whatever prefix, isn't a `:name`.

| Setting | Choices, with the default first |
|-|-|
| A shape's `body` | `:elements`, `:text(key, scalar)`, `:mixed(key, whitespace)` |
| A shape's `other_attributes` | `none`, or the key to keep them under |
| A shape's `other_children` | `none`, or `OtherChildren { key, before }`. An `:elements` body writes them before the child whose key is `before`, or by default last. A `:text` body can't keep any |
| A child's `content` | `:scalar(scalar)`, `:record(shape_id)` |
| A child's `occurs` | `:once`, `:optional`, `:list`, `:list_at_least(min)`, `:list_between(min, max)` |
| A child's `is_nullable` | `false`, or `true` to allow `xsi:nil="true"` |
| An attribute's `is_optional` | `false`, `true` |
| A field's `key` | Its name without the prefix, or any text |
| A scalar | `:text(whitespace)`, `:int`, `:bool`, or `:name` for a value such as `soap:Server` |
| Whitespace | `:preserve`, `:trim` the ends, `:squeeze` each run to one space, or `:collapse` to do both |
| `max_namespace_size` | 1,000 bytes, or any size (see [Limits](#limits)) |

## The record

`read` and `write` use a `Record`, which is a Map from keys to `Value`s. `read_as<T>` and
`write_from` use your own `data` type, with a field for each key. Those two are built on Stet's
`type_parts`, which is still experimental.

| In the tree | In a `Record` | In your type |
|-|-|-|
| An absent optional child | No entry | `none`, in a `T?` |
| `<note/>` | `:text("")` | `""` |
| `<note xsi:nil="true"/>` | `:null(attributes)` | `:null(attributes)`, in a `Nullable<T>` |
| A declared list | `:list(items)`, even of one or none | A `List<T>` |
| Mixed content | A `:list` of `:text(…)` and `:element(key, value)` | A `List` of your variant, with a case `text` and one for each key |
| Kept attributes | A `:list` of `:kept_attribute(…)`, in a null too | A `List<KeptAttribute>` |
| Kept children | A `:list` of `:kept_element(Box.of(…))` | A `List<KeptElement>` |
| A kept child of mixed content | A piece `:element(key, :kept_element(…))` | The case for its key, holding a `KeptElement` |

Anything that doesn't fit fails with an `Error`, which has a `problem` and a `path` of keys, such as
`lines[2].price`. That includes attributes and children that are neither described nor kept, unless
you read with `unknown: :skip`. [NOTES.md](NOTES.md) has the finer rules.

## Keeping what you don't describe

A shape can keep the attributes and children that it doesn't describe, each under a key. This code
changes a feed's title without losing other people's extensions.

```stet
import scope/treebind {
  Binding, ChildField, Description, Element, KeptAttribute, KeptElement, Name, Namespace,
  OtherChildren, Shape,
}

data Feed { more: List<KeptAttribute>, title: Text, extra: List<KeptElement>, entry: List<Entry> }
data Entry { id: Text }

const feeds = Description {
  namespaces: [Namespace { uri: "urn:atom" }],
  root: "feed",
  root_shape: "Feed",
  shapes: [
    Shape {
      id: "Feed",
      children: [
        ChildField { name: "title" },
        ChildField { name: "entry", content: :record("Entry"), occurs: :list },
      ],
      other_attributes: "more",
      other_children: OtherChildren { key: "extra", before: "entry" },
    },
    Shape { id: "Entry", children: [ChildField { name: "id" }] },
  ],
}

fn retitle(root: Element, title: Str) -> Element {
  binding = Binding.new(feeds)
  var feed = binding.read_as<Feed>(root)
  feed.title = title

  // Kept content is ordinary data, which you can also read, change or add to.
  feed.extra.push(KeptElement { name: Name { namespace: "urn:media", local: "edited" } })
  binding.write_from(feed)
}
```

With the title "U", the first of these becomes the second:

```xml
<feed xmlns="urn:atom" xmlns:m="urn:media" xml:lang="en">
  <m:logo url="u"/><title>T</title><entry><id>1</id></entry>
</feed>

<feed xmlns="urn:atom" xmlns:ns1="urn:media" xml:lang="en">
  <title>U</title><ns1:logo url="u"/><ns1:edited/><entry><id>1</id></entry>
</feed>
```

Each shape keeps only its own, so here an extension inside an entry is still refused, or skipped.

- A `KeptAttribute` has a resolved `name` and a `value`. That's a `:name` for `xsi:type`, and the
  exact `:text` for any other.
- A `KeptElement` has a resolved `name`, `attributes` and `children`. Each child is a `KeptNode`,
  which is `:text(…)` or `:element(…)`. Its text is exact, whatever the whitespace rule around it.
- Writing refuses what wouldn't read back, such as a kept child whose name the shape describes.

**A prefix inside kept text may lose its declaration.** Declarations aren't kept, and only
`xsi:type` is known to hold a name. So `ref="a:Cat"` is written back as just that text, in a tree
where `a` may be undeclared or mean something else. If you rely on such a prefix, describe the field
as a `:name`, or list the prefix in the description's `namespaces`, which are always declared on the
root.

A name with no prefix in such text can change its meaning too. The default namespace is given up if
the record has a `:name` value, a kept element or a kept `xsi:type` that's in no namespace, and a
kept `type="Cat"` is then no longer in it. Listing a prefix can't help there, so describe the field
as a `:name`.

## Indenting what's written

Give `write` or `write_from` a width, which is the number of spaces for each level:

```stet
written = binding.write_from(post, indent: 2)
```

```xml
<post id="7">
  <title/>
  <tag>news</tag>
</post>
```

The line breaks are text nodes in the tree, so your serializer shouldn't add its own. A width of 0
gives the line feeds alone, and with no width nothing is added.

A width is an `IndentWidth`, from 0 to 8. Any other literal doesn't compile, and any other Int
panics where you pass it. So check a number from outside with `IndentWidth.of(number)`, which gives
`none` if it's out of range.

**Indenting never changes the record that's read back.** Whitespace is data in mixed and kept
content, so:

- A kept child of an `:elements` body gets its own line, but nothing inside it is indented.
- A mixed body is only indented if its whitespace rule reads the line breaks back as the text that
  it had, as `:collapse` does for children with one space between them.
- Where a mixed body isn't indented, nothing inside it is, at any depth. So
  `<p>un<em><b>believ</b></em>able</p>` is written just as it is without a width.

## Limits

### Characters

XML has no way to spell U+FFFE, U+FFFF, or a character below U+0020 other than the tab, line feed and
carriage return. Writing refuses one in any text or namespace, and so does reading wherever it would
reach the record. The problem is `:forbidden_character(number)`. None is ever dropped or replaced,
and a description that lists a namespace with one is invalid.

### Namespaces

A `:name` value or a kept name is refused if its namespace has more bytes than the description's
`max_namespace_size`, whether you read or write. Each of those holds its own copy of the namespace,
so without a limit a small tree could fill the memory.

### Nesting

Records and kept elements together nest at most 256 deep, counting the root. Anything deeper fails
with `:too_deep`, whether you read or write, and on every target.

### The stack

Every depth gets its answer or its error, and no panic, within these limits:

- A native library is called on a thread with at least 512 KiB of stack, of which the caller has
  used no more than 32 KiB. Wasm and JavaScript have their default stacks.
- You use plain records, or a type of your own whose size is at most 30.
- No value has more than three layers such as `Box`, `Nullable` and `?` around it.

A type's size is the number of its fields and cases, including those of the records and variants
inside it. Count it like this:

- **A record or a variant counts again for each field or case that holds one.** So a record with
  three `Address` fields, where an `Address` has four texts, has the size 3 × (1 + 4) = 15.
- **The package's own types count too.** Each `Name` adds two, each `Nullable` adds two, and each
  `Value` adds its ten cases. So a record with 29 `Value?` fields has the size 29 × (1 + 10) = 319.
- Where a type holds itself, that field or case counts, but the type isn't counted again.

A smaller stack or a larger type may run out within 256 levels, on any target, which is a panic. A
type with 29 `Value?` fields panicked at depth 95 on 512 KiB. Larger types often fit, as one record
of 100 texts does in Wasm. But there a type that held 20 optional records of 30 fields each panicked
at depth 180.

## Speed

For a given description, time and memory grow in line with the tree's size.
[bench/main.stet](bench/main.stet) read two million elements in 0.3 s and wrote them in 0.2 s.
Keeping them all takes about as long as describing them, and 100,000 kept attributes on one element
take about 0.1 s each way. Indenting takes time and memory in line with the whitespace that it adds.
With a width of 2, writing those two million elements takes about twice as long.

Finding a prefix takes a step for each ancestor that declares any, so under 254 such levels the same
two million elements took 2.1 s to read. 100,000 prefixed attributes under 255 took 0.2 s, or 0.5 s
if each level declared eight prefixes.

## What's proved, and what's tested

The rules below are proved of every `read` and every `write` that succeeds, at every depth, and with
any width or none. [`tree_matches`](src/spec/matching.stet) states them, and `Binding.new` is proved
to keep the names, keys and settings that you described. `read_as` and `write_from` call `read` and
`write`, but converting to and from your own type is only tested.

- **Fields.** Each child and attribute goes with the field that has its resolved name. A prefix
  means what its nearest declaration in the tree says, including the prefixes that writing makes up.
  A name whose prefix isn't declared never fills a field.
- **Lists.** A declared list is a list, even with one item or none, and has the tree's order. A
  single child is never a list. In mixed content, all the children are in the body's one list.
- **Counts.** Each kind of child occurs as often as its `occurs` allows, in mixed content too.
  Each required attribute is there, unless its element is null.
- **Empty, absent and null.** A child has a value just when its element is there. A described child
  is null just when its `xsi:nil` is true. Unless its element is skipped or kept, an `xsi:nil` is
  refused if it isn't a bool, or if another contradicts it.
- **Mixed content.** The children keep their order. The text before, between and after them keeps
  its place, and is exactly what the whitespace rule leaves of the tree's. No rule changes anything
  but whitespace, or removes all the whitespace between two children. A child's own rule can still
  trim a space that's just inside it, so use `:squeeze` or `:preserve` for inline children.
- **Values.** Each int, bool and name is the one that the tree spells, and each text is what its
  whitespace rule leaves of the tree's. An `xsi:type`, described or kept, is the resolved name.
- **Kept content.** A shape that keeps attributes or children keeps just those that it doesn't
  describe, in the tree's order, even when you skip. It never keeps its own `xsi:nil`. All the way
  down, kept content has the tree's resolved names, its exact text and every attribute but the
  declarations, and no element has an attribute twice.
- **Whole runs of text.** Reading gives each run of mixed or kept text as one piece, and no piece is
  empty.
- **No data is dropped.** Everything in the record is in the tree. Everything in the tree is in the
  record, except:
  - what you skip, and whitespace that the description says isn't data;
  - prefixes and their declarations, even one that some text relies on;
  - a false `xsi:nil`, and a schema's location that's neither described nor kept;
  - the order of attributes, apart from kept ones among themselves;
  - in an `:elements` body, the order between different fields, counting the kept children as one
    field. So `<a/><b/><a/>` may be written back as `<a/><a/><b/>`.

It's also proved that **no tree that's written has a character that XML can't hold,** in any name,
attribute, declaration or text. [`is_xml_element`](src/spec/xml_text.stet) states that.

The proofs stop there. These are only tested, on examples and mostly also on generated descriptions
and documents, both sound and damaged:

- That a valid description, tree or record is accepted, and which error an invalid one gets.
- That changing prefixes gives an equal record, that whatever is kept can be written, and that
  what's written is never refused and reads back equal. Each proof is about one call, and none
  compares two.
- The order that's written: an `:elements` body's fields in the description's order, its kept
  children at their place, and kept attributes after the described ones. Also that neighboring kept
  texts are written as one.
- That reading lets no character that XML can't hold into the record.
- That a width puts the right line breaks in the elements that take them, puts none inside a mixed
  body that isn't indented, and changes no name, prefix, attribute, order or error. Also that an
  `:elements` body gets no whitespace without one.
- That reading and writing have the same limits on nesting and on a namespace's size.
- That a name that XML doesn't allow is refused in a description, or as the local part of a `:name`
  value or a kept name. The characters of a tree's prefixes, and of the names that you skip, are
  left to your parser.

The limits on nesting and on a namespace's size, and the lookups of shapes, are checked at run time.
No proof rules out a panic. That 256 levels fit on the stack is only tested, on sample types.
[test/stack.sh](test/stack.sh) calls a released native library on a small thread, and
[test/wasm.sh](test/wasm.sh) runs the tests again as Wasm. JavaScript was only tried by hand.
