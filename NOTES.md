# Notes

## Open questions about the spec
None.

## Rules that must always hold
1. What I declared as a list is a list, even with one item or none, and what I declared as single is never a list.
2. Changing a document's namespace prefixes never changes the record that I get, including its `xsi:type` and its kept content. A prefix inside any other text is just text.
3. An empty element, an absent one and a null one never turn into each other.
4. Text that's mixed with children keeps its order.
5. An element that occurs too often or too seldom is refused, whether I read or write.
6. Whatever reading keeps can be written, and a tree that was written from my record is never refused by the same description. It reads back as that record, except that neighboring pieces of mixed or kept text are joined, and empty ones go.
7. Nothing in my tree or my record is dropped unless I asked for that. Prefixes, a schema's location that's neither described nor kept, and the whitespace between the children of an `:elements` body aren't data.
8. However deep my tree or record is, I get an answer or an `Error`, the same one on every target, and never a panic. That holds within the limits that README.md gives for the stack and for a type of my own, even if the type is a mistake.
9. Kept content never turns into a described field, or a described field into kept content.
10. Whitespace is only added if I give a width, and never inside a mixed body that isn't indented, at any depth. A width changes nothing else: no name, prefix, attribute or order, and not whether or how a record is refused.
11. No tree that's written has a character that XML can't hold, and none is ever dropped or replaced.

## Other rules

### Limits
- A scalar, a null, a list, a piece of mixed content, a variant that holds text and a skipped element aren't levels of nesting. A tree or a record that nests too deep is refused with an empty path.
- `max_namespace_size` also applies to the names of a kept `xml:lang` and `xsi:type`.

### Characters
- `:forbidden_character` has the text's first such character. In mixed text its path is the body's key, and in kept text it's the piece's.
- In an int, a bool or a name's local part, such a character gets the same error as any other wrong one.

### Reading
- An empty element or attribute is refused as an int, a bool or a name. It isn't taken as absent.
- An int is decimal and fits in 64 bits. A bool is `true`, `false`, `1` or `0`. Whitespace around an int, a bool or a name is ignored.
- A `:name` value or a kept `xsi:type` that has no prefix is in the default namespace.
- Whitespace is the space, tab, carriage return and line feed. A no-break space is ordinary text.
- `xml:space` is an attribute like any other. It doesn't override a whitespace rule, or stop indenting.
- In mixed content, only the ends of the whole element are trimmed, so a space beside a child stays.
- A null needs none of its attributes, and may hold whitespace and nothing else. The root can't be null.
- A schema's location is `xsi:schemaLocation` or `xsi:noNamespaceSchemaLocation`. An `xsi:type` that's neither described nor kept is an unknown attribute.
- `unknown: :skip` never skips text, or an element inside text or mixed content. Those are refused, unless a mixed body keeps the element.
- `xmlns:p=""` undoes an outer declaration of `p`.

### Writing
- A record is refused if it has a key that isn't described, or lacks a declared or kept list, even an empty one.
- Text is refused if its field's whitespace rule would change it.
- Every namespace is declared on the root, with the description's prefix. One that has none gets `xsi`, or `ns1`, `ns2` and so on.
- A null's `xsi:nil` comes after its other attributes.

### Indenting
- Before each child comes one piece of text: a line feed, and the width in spaces for each element around that child. After the last child comes another, with the width for each element around its parent. An element with no child elements gets neither.
- A mixed body is indented wholly or not at all. It's indented whenever its whitespace rule allows, and the line breaks then stand for its text.

### Keeping
- The key for other attributes clashes as an attribute's does, and the key for other children as a child's does. So in a mixed body, the second only clashes with another child's.
- `before` has to be the key of one of the shape's own children. A mixed body has no use for it.
- A scalar child keeps nothing, and stray text in an `:elements` body is never kept.
- On or inside a kept element, `xsi:nil` is an ordinary attribute, whose text needn't be a bool. Nothing inside one is matched against the description.
- A null has its list of kept attributes, even an empty one, and no list of kept children.
- Reading and writing both refuse two kept attributes of one element that have the same resolved name.
- Writing refuses `xsi:nil` among a shape's kept attributes, a kept attribute that would be a declaration, an `xsi:type` that isn't a name, and any other that isn't text.
- An error's path goes on into kept content, as in `extra[0].children[2].attributes[1]`.

### Your own types
- A type needs a field for every key that the record has. A tuple of several values is refused, since they have no names.
- A field's default isn't used for an absent element. Only an optional field may be absent, or one that wraps an optional, as a `Box<T?>` does.
- A `none` in a list is refused. So is a `none` or a null inside a `Nullable`'s `:value`.
- A variant's case `text` is for text. It's refused if it holds anything else, and a child of mixed content can't have that key. It may hold its text inside wrappers and other variants, but if those lead around in a circle, text is refused as `:expected(:text)`.
- A case that holds nothing stands for a child that has no fields, as `<br/>` does.
- A type that only wraps itself, as `type T = distinct Box<T?>` does, is refused as `:too_deep`. So are lists that are nested more than 256 deep, and variants more than 256 deep, with 30 to spare for those that hold text.
