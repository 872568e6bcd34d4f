# treebind

Binds trees of elements, attributes and text to plain records and back. You bring a tree that's
already parsed, and a description of its fields. The package resolves namespace prefixes, checks how
often each child occurs, and keeps mixed text in order. It doesn't parse or print markup.

Add it with `stet add DIR scope/treebind`, where DIR is this folder.

## An example

```stet
import scope/treebind {
  Attribute, AttributeField, Binding, ChildField, Description, Element, Shape,
}

data Post { id: Int, title: Text?, tags: List<Text> }

const posts = Description {
  root: "post",
  root_shape: "Post",
  shapes: [
    Shape {
      id: "Post",
      attributes: [AttributeField { name: "id", scalar: :int }],
      children: [
        ChildField { name: "title", occurs: :optional },
        ChildField { name: "tag", key: "tags", occurs: :list },
      ],
    },
  ],
}

fn main() {
  // <post id="7"><tag>news</tag></post>
  tree = Element {
    name: "post",
    attributes: [Attribute { name: "id", value: "7" }],
    children: [:element(Element { name: "tag", children: [:text("news")] })],
  }

  binding = Binding.new(posts)
  var post = binding.read_as<Post>(tree)
  Console.print("Post {post.id} has {post.tags.size} tag.")  // Post 7 has 1 tag.

  post.title = ""  // An empty <title/>, where there was none.
  written = binding.write_from(post)
  Console.print("It now has {written.children.size} children.")  // It now has 2 children.
}
```

[demo/main.stet](demo/main.stet) adds namespaces, a null and mixed content. Run it with
`stet run demo/main.stet`.

## The tree

Give names as the document wrote them, such as `atom:link`, with `xmlns` declarations as ordinary
attributes. Text has its escapes already undone, and may be split anywhere. Leave out comments and
processing instructions. Escaping what's written is your serializer's job.

## The description

A `Shape` says how one kind of element becomes a record. Shapes name each other by id, so they can
be recursive. Names use the prefixes in the description's own `namespaces`, and a document may use
any others. `Binding.new` fails with `InvalidDescription` if the description is ambiguous or broken.

| Setting | Choices, with the default first |
|-|-|
| A shape's `body` | `:elements`, `:text(key, scalar)`, `:mixed(key, whitespace)` |
| A child's `content` | `:scalar(scalar)`, `:record(shape_id)` |
| A child's `occurs` | `:once`, `:optional`, `:list`, `:list_at_least(min)`, `:list_between(min, max)` |
| A child's `is_nullable` | `false`, or `true` to allow `xsi:nil="true"` |
| An attribute's `is_optional` | `false`, `true` |
| A field's `key` | Its name without the prefix, or any text |
| A scalar | `:text(whitespace)`, `:int`, `:bool`, or `:name` for a value such as `soap:Server` |
| Whitespace | `:preserve`, `:trim` the ends, `:squeeze` each run to one space, or `:collapse` to do both |

## The record

`read` and `write` use a `Record`, which is a Map from keys to `Value`s. `read_as<T>` and
`write_from` use your own `data` type, with a field for each key. Those two are built on Stet's
`type_parts`, which is still experimental.

| In the tree | In a `Record` | In your type |
|-|-|-|
| An absent optional child | No entry | `none`, in a `T?` |
| `<note/>` | `:text("")` | `""` |
| `<note xsi:nil="true"/>` | `:null(attributes)` | `:null(attributes)`, in a `Nullable<T>` |
| A declared list | `:list(items)`, even of one or none | A `List<T>` |
| Mixed content | A `:list` of `:text(…)` and `:element(key, value)` | A `List` of your variant, with a case `text` and one for each key |

Anything that doesn't fit fails with an `Error`, which has a `problem` and a `path` of keys, such as
`lines[2].price`. That includes attributes and children that the description doesn't mention, unless
you read with `unknown: :skip`. [NOTES.md](NOTES.md) has the finer rules.

Time grows in line with the tree's size. [bench/main.stet](bench/main.stet) read two million
elements in 0.6 s and wrote them in 0.4 s. Its worst case, under 998 levels that each declare a
prefix, took 7 s to read.

## What's proved, and what's tested

These are proved of each element's `Record`, for every call that succeeds:

- **Lists.** In an `:elements` body, a declared list is a list, even with one item or none, and a
  single child is never one. That holds for what's read, and for what's accepted for writing.
- **Counts.** In a record that's read or written, each kind of child occurs as often as its `occurs`
  allows, in mixed content too. Unless you skip unknown ones, the counts for an `:elements` body add
  up to the number of its children. Matching each child to its field and shape is only tested.
- **Order.** Mixed text keeps every byte, and its place between the children, when it's written, and
  when it's read with `:preserve`. The other whitespace rules, and the order of the children among
  themselves, are only tested.
- **Prefixes.** A prefix in an element's name gets the namespace of its nearest declaration. Telling
  which attributes are declarations, and using the right element's, are only tested.
- **Nulls.** A child is read as null exactly when it's found to be marked so. Finding the mark, and
  putting the value in its field, are only tested.

The rest is only tested, on examples and on generated descriptions and documents, both sound and
damaged: that a valid tree or record is accepted, that changing prefixes never changes the record,
that empty, absent and null stay apart, that what's written reads back the same, and that nothing is
dropped. Your own types are tested mostly by example. The nesting limit and the lookups of shapes
are checked at run time.
