# Notes

## Open questions about the spec
- **Must rule 8 hold in Wasm and JavaScript for every possible type of yours?** It's taken to cover types of ordinary bulk. The stack that one level takes depends on your type, so `read_as` and `write_from` can still run out within 256 levels for an extreme one (README.md gives the sizes). Ruling that out would need a conversion with no recursion, which would change the trait `Bindable`.

## Rules that must always hold
1. What I declared as a list is a list, even with one item or none, and what I declared as single is never a list.
2. Changing a document's namespace prefixes never changes the record that I get, including its `xsi:type`. A prefix inside any other text is just text.
3. An empty element, an absent one and a null one never turn into each other.
4. Text that's mixed with children keeps its order.
5. An element that occurs too often or too seldom is refused, whether I read or write.
6. A tree that was written from my record is never refused by the same description. It reads back as that record, except that neighboring pieces of mixed text are joined, and empty ones go.
7. Nothing in my tree or my record is dropped unless I asked for that. Prefixes, a schema's location and the whitespace between the children of an `:elements` body aren't data.
8. However deep my tree or record is, I get an answer or an `Error`, the same one on every target, and never a panic.

## Other rules

### Limits
- Records nest at most 256 deep, for reading and for writing, with the root's as the first. A scalar, a null, a list, a piece of mixed content and a skipped element aren't levels.
- A `:name` value is refused if its namespace has more bytes than `max_namespace_size`, for reading and for writing. Each `Name` holds its own copy of its namespace.

### Reading
- An empty element or attribute is refused as an int, a bool or a name. It isn't taken as absent.
- An int is decimal and fits in 64 bits. A bool is `true`, `false`, `1` or `0`. Whitespace around an int, a bool or a name is ignored.
- Whitespace is the space, tab, carriage return and line feed. A no-break space is ordinary text.
- `xml:space` doesn't override the description's whitespace rule. It's an attribute like any other.
- An `:elements` body keeps each list's own order, and no order across fields. Content whose order matters across fields has to be described as mixed.
- In mixed content, only the ends of the whole element are trimmed, so a space beside a child stays.
- An explicit null is `xsi:nil="true"`. It keeps its attributes, and none of them is required. It may hold whitespace and nothing else. The root can't be null.
- `xsi:schemaLocation` and `xsi:noNamespaceSchemaLocation` are ignored unless they're described. An `xsi:type` that isn't described is an unknown attribute like any other.
- `unknown: :skip` never skips text, or an element inside text or mixed content. Those are still refused.
- A prefix in a value is only resolved if the field is a `:name`. In a `:text` field it's just text.
- `xmlns:p=""` undoes an outer declaration of `p`.

### Writing
- A record is refused if it has a key that isn't described, or lacks a declared list, even an empty one.
- The children of an `:elements` body are written in the description's order.
- Text is refused if its field's whitespace rule would change it.
- Every namespace is declared on the root, with the description's prefix. One that has none gets `xsi`, or `ns1`, `ns2` and so on.
- The default namespace is given up for a prefix if the record has a `:name` value that's in no namespace.

### Your own types
- A type needs a field for every key that the record has. A tuple of several values is refused, since they have no names.
- A field's default isn't used for an absent element. Only an optional field may be absent, or one that wraps an optional, as a `Box<T?>` does.
- A `none` in a list is refused. So is a `none` or a null inside a `Nullable`'s `:value`.
- A variant's case `text` is for text. It's refused if it holds anything else, and a child of mixed content can't have that key.
- A case that holds nothing stands for a child that has no fields, as `<br/>` does.
- A type that only wraps itself, as `type T = distinct Box<T?>` does, is refused as `:too_deep`. So are lists that are nested more than 256 deep.
