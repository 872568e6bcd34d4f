# Reviews

## 2027-01-08, at f5f6897

### What was tried
All of it was from a separate program that added the package, in native builds only.
- README.md's three examples, odd ints, reserved and redeclared prefixes, nulls, skipping, and widths
  of 8, 9 and -1 that were computed at run time.
- 20,000 generated documents with mixed and kept content, whose prefixes clash with the
  description's. Each was read and written, with a width or none, and Python's XML parser found the
  same names, attributes and text in both.
- Own types: refined, distinct, boxed, frozen, recursive, and one with its own `Bindable` line.
- 200,000 children at depths 1 and 255, through eleven pairings of type and shape, with no width and
  with 0 and 8. No call took over 0.2 s. Trees and values a million deep were refused or skipped.

### Bugs
**1. `read_as` panics if a variant's case `text` holds that same variant.** It's minor, since the
type is a mistake, but it compiles and works until a document has some text.

```stet
type Piece = text(Piece) | b(Text)  // Or text(Box<Piece>?).
data Prose { pieces: List<Piece> }

b = ChildField { name: "b", occurs: :list }
shape = Shape { id: "R", children: [b], body: :mixed("pieces", :preserve) }
binding = Binding.new(Description { root: "r", root_shape: "R", shapes: [shape] })
binding.read_as<Prose>(Element { name: "r", children: [:text("a")] })  // <r>a</r>
```

- The right answer is an `Error`. NOTES.md says that a case `text` is refused if it holds anything
  but text, and rule 8 promises no panic. README.md's exception is for wide or many-layered types,
  deep in a tree, in Wasm or JavaScript. This is one level, in a native build.
- The program stopped with "Depth: The recursion is too deep" and exit code 101, and `catch` didn't
  see it. With the same type, `<r><b/></r>` is read, and `write_from` refuses `:text(:b("x"))` with
  "pieces[0]: expected text".

### For the owner to decide
Each of these follows README.md or NOTES.md, and each was seen. None gives a warning.

1. **A width can put spaces inside a word.** With `em` as an `:elements` body inside mixed content,
   `un<em><b>believ</b></em>able` is written as `un<em>\n    <b>believ</b>\n  </em>able`. The same
   happens if `em` is a mixed body under `:collapse`. The record reads back the same, but a browser
   would show "un believ able". An `:elements` body is also indented under `xml:space="preserve"`.
   Should indenting stop inside text that has words, and under that attribute?
2. **A prefix in kept text can come to mean another namespace.**
   `<m:e ref="ns1:Cat"/>`, where `ns1` is urn:cats and `m` is urn:m, is written as
   `<ns1:e ref="ns1:Cat"/>` with `ns1` as urn:m. Likewise, one kept element in no namespace makes the
   writer give up the default namespace, which changes the meaning of a kept `type="Cat"` elsewhere.
   README.md's advice to list the prefix can't help with that second case.
3. **An `:elements` body loses the order between its fields, and of kept children among them.**
   `<a>1</a><b>2</b><n/><a>3</a>`, with `n` kept, is written as `<a>1</a><a>3</a><b>2</b><n/>`. That
   matters if an extension is about the element before it.
4. **Trimming an inline child can join two words.** With `s` under `:collapse`,
   `<s>one </s><s>two</s>` is written as `<s>one</s><s>two</s>`. `:squeeze` is the rule for such a
   child, which at this commit only a comment in the source says.
5. **The ticket asks for every child on its own line,** but nothing inside a kept element or a mixed
   body with words gets one, so a change there is still a change to one long line. This is NOTES.md's
   open question.
