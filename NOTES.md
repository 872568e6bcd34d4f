# Notes

## Open questions about the spec
None.

## Rules that must always hold
1. What I declared as a list is a list, even with one item or none, and what I declared as single is never a list.
2. Changing a document's namespace prefixes never changes the record that I get, including its `xsi:type` and its kept content. A prefix inside any other text is just text.
3. An empty element, an absent one and a null one never turn into each other.
4. Text that's mixed with children keeps its order.
5. An element that occurs too often or too seldom is refused, whether I read or write.
6. A tree that was written from my record is never refused by the same description. It reads back as that record, except that neighboring pieces of mixed or kept text are joined, and empty ones go.
7. Nothing in my tree or my record is dropped unless I asked for that. Prefixes, a schema's location that's neither described nor kept, and the whitespace between the children of an `:elements` body aren't data.
8. However deep my tree or record is, I get an answer or an `Error`, the same one on every target, and never a panic. That holds within the limits that README.md gives for the stack and for a type of my own, even if the type is a mistake.
9. Whatever is kept can be written back, and then reads the same, with nothing lost or added.
10. Kept content never turns into a described field, or a described field into kept content.
11. If I give no width, no whitespace is added to what's written.
12. A width never changes the names, prefixes, attributes or order of the elements that are written.
13. A record is refused with a width just when it's refused without one, and with the same error.
14. No tree that's written has a character that XML can't hold, and none is ever dropped or replaced.
15. Inside a mixed body that isn't indented, I get exactly what I get without a width, at any depth.

## Other rules

### Limits
- Records nest at most 256 deep, for reading and for writing, with the root's as the first. Each kept element is a level too. A scalar, a null, a list, a piece of mixed content, a variant that holds text and a skipped element aren't levels.
- A `:name` value or a kept name is refused if its namespace has more bytes than `max_namespace_size`, for reading and for writing. That includes the names of a kept `xml:lang` and `xsi:type`. Each `Name` holds its own copy of its namespace.

### Characters
- XML can't hold U+FFFE, U+FFFF, or a character below U+0020 other than the tab, line feed and carriage return.
- Writing refuses one in any text or namespace, and reading wherever it would reach the record. What's skipped or ignored isn't checked, and nor is a declaration that nothing uses. A description that lists a namespace with one is invalid.
- The error has the first such character of the text. In mixed text its path is the body's key, and in kept text it's the piece's, as in `extra[0].children[2]`.
- In an int, a bool or a name's local part, one is refused as any other wrong character is.

### Reading
- An empty element or attribute is refused as an int, a bool or a name. It isn't taken as absent.
- An int is decimal and fits in 64 bits. A bool is `true`, `false`, `1` or `0`. Whitespace around an int, a bool or a name is ignored.
- Whitespace is the space, tab, carriage return and line feed. A no-break space is ordinary text.
- `xml:space` doesn't override the description's whitespace rule. It's an attribute like any other.
- An `:elements` body keeps each list's own order, and no order across fields. Content whose order matters across fields has to be described as mixed.
- In mixed content, only the ends of the whole element are trimmed, so a space beside a child stays.
- An explicit null is `xsi:nil="true"`. It keeps its attributes, and none of them is required. It may hold whitespace and nothing else. The root can't be null.
- `xsi:schemaLocation` and `xsi:noNamespaceSchemaLocation` are ignored unless they're described or kept. An `xsi:type` that's neither is an unknown attribute like any other.
- `unknown: :skip` never skips text, or an element inside text or mixed content. Those are still refused, unless a mixed body keeps the element.
- A prefix in a value is only resolved if the field is a `:name`. In a `:text` field it's just text.
- `xmlns:p=""` undoes an outer declaration of `p`.

### Writing
- A record is refused if it has a key that isn't described, or lacks a declared list, even an empty one.
- The children of an `:elements` body are written in the description's order.
- Text is refused if its field's whitespace rule would change it.
- Every namespace is declared on the root, with the description's prefix. One that has none gets `xsi`, or `ns1`, `ns2` and so on.
- The default namespace is given up for a prefix if the record has a `:name` value, a kept element or a kept `xsi:type` that's in no namespace.

### Indenting
- Before each child comes one piece of text: a line feed, and the width in spaces for each element around that child. After the last child comes another, with the width for each element around its parent. An element with no child elements gets neither.
- An `:elements` body is indented unless rule 15 stops it, even under `xml:space="preserve"`. Its kept children get their own lines too, but nothing inside a kept element is indented.
- A mixed body is indented wholly or not at all. It's indented just when its whitespace rule reads each line break back as the text that the record has there, and the line breaks then stand for that text. So one that has any words never is.

### Keeping
- The key for other attributes clashes as an attribute's does, and the key for other children as a child's does. So in a mixed body, the second only clashes with another child's.
- The place of the kept children is given by the key of the child that they go before, which has to be one of that shape's. A mixed body has no use for it.
- Keeping wins over skipping. What a shape describes is never kept, so a bad value or count is still refused.
- A scalar child keeps nothing, and stray text in an `:elements` body is never kept.
- Declarations are never kept. Nor is the `xsi:nil` of a described element, but on or inside a kept element it's an ordinary attribute, whose text needn't be a bool.
- A null has its list of kept attributes, even an empty one, and no list of kept children.
- A kept `xsi:type` is read as a `:name` value is, so whitespace around it is ignored, and with no prefix it's in the default namespace.
- A kept element's text is exact, whatever the whitespace rule around it. Each run is one piece, and none is empty. Nothing inside it is matched against the description.
- Reading and writing both refuse a kept name whose local part XML doesn't allow, and two kept attributes of one element that have the same resolved name.
- Kept attributes are written after the described ones. A null's `xsi:nil` comes last.
- Writing refuses a missing list, a kept attribute or child whose name its shape describes, `xsi:nil` among a shape's kept attributes, an attribute that would be a declaration, an `xsi:type` that isn't a name, and any other attribute that isn't text.
- An error's path goes on into kept content, as in `extra[0].children[2].attributes[1]`. That of `:too_deep` is empty, as it is for records.

### Your own types
- A type needs a field for every key that the record has. A tuple of several values is refused, since they have no names.
- A field's default isn't used for an absent element. Only an optional field may be absent, or one that wraps an optional, as a `Box<T?>` does.
- A `none` in a list is refused. So is a `none` or a null inside a `Nullable`'s `:value`.
- A variant's case `text` is for text. It's refused if it holds anything else, and a child of mixed content can't have that key. It may hold its text inside wrappers and other variants, but if those lead around in a circle, text is refused as `:expected(:text)`.
- A case that holds nothing stands for a child that has no fields, as `<br/>` does.
- A type that only wraps itself, as `type T = distinct Box<T?>` does, is refused as `:too_deep`. So are lists that are nested more than 256 deep, and variants more than 256 deep, with 30 to spare for those that hold text.
