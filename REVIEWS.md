# Reviews

## 2027-01-08, at f5f6897

### What was tried
All of it was from a separate program that added the package, in native builds only.
- README.md's three examples, odd ints, reserved and redeclared prefixes, nulls, skipping, and widths
  of 8, 9 and -1 that were computed at run time.
- 20,000 generated documents with mixed and kept content, whose prefixes clash with the
  description's. Each was read and written, with a width or none, and Python's XML parser found the
  same names, attributes and text in both.
- Own types: refined, distinct, boxed, frozen, recursive, and one with its own `Bindable` line.
- 200,000 children at depths 1 and 255, through eleven pairings of type and shape, with no width and
  with 0 and 8. No call took over 0.2 s. Trees and values a million deep were refused or skipped.

### Bugs
**1. `read_as` panics if a variant's case `text` holds that same variant.** It's minor, since the
type is a mistake, but it compiles and works until a document has some text.

```stet
type Piece = text(Piece) | b(Text)  // Or text(Box<Piece>?).
data Prose { pieces: List<Piece> }

b = ChildField { name: "b", occurs: :list }
shape = Shape { id: "R", children: [b], body: :mixed("pieces", :preserve) }
binding = Binding.new(Description { root: "r", root_shape: "R", shapes: [shape] })
binding.read_as<Prose>(Element { name: "r", children: [:text("a")] })  // <r>a</r>
```

- The right answer is an `Error`. NOTES.md says that a case `text` is refused if it holds anything
  but text, and rule 8 promises no panic. README.md's exception is for wide or many-layered types,
  deep in a tree, in Wasm or JavaScript. This is one level, in a native build.
- The program stopped with "Depth: The recursion is too deep" and exit code 101, and `catch` didn't
  see it. With the same type, `<r><b/></r>` is read, and `write_from` refuses `:text(:b("x"))` with
  "pieces[0]: expected text".

### For the owner to decide
Each of these follows README.md or NOTES.md, and each was seen. None gives a warning.

1. **A width can put spaces inside a word.** With `em` as an `:elements` body inside mixed content,
   `un<em><b>believ</b></em>able` is written as `un<em>\n    <b>believ</b>\n  </em>able`. The same
   happens if `em` is a mixed body under `:collapse`. The record reads back the same, but a browser
   would show "un believ able". An `:elements` body is also indented under `xml:space="preserve"`.
   Should indenting stop inside text that has words, and under that attribute?
2. **A prefix in kept text can come to mean another namespace.**
   `<m:e ref="ns1:Cat"/>`, where `ns1` is urn:cats and `m` is urn:m, is written as
   `<ns1:e ref="ns1:Cat"/>` with `ns1` as urn:m. Likewise, one kept element in no namespace makes the
   writer give up the default namespace, which changes the meaning of a kept `type="Cat"` elsewhere.
   README.md's advice to list the prefix can't help with that second case.
3. **An `:elements` body loses the order between its fields, and of kept children among them.**
   `<a>1</a><b>2</b><n/><a>3</a>`, with `n` kept, is written as `<a>1</a><a>3</a><b>2</b><n/>`. That
   matters if an extension is about the element before it.
4. **Trimming an inline child can join two words.** With `s` under `:collapse`,
   `<s>one </s><s>two</s>` is written as `<s>one</s><s>two</s>`. `:squeeze` is the rule for such a
   child, which at this commit only a comment in the source says.
5. **The ticket asks for every child on its own line,** but nothing inside a kept element or a mixed
   body with words gets one, so a change there is still a change to one long line. This is NOTES.md's
   open question.

## 2027-01-08, second review, at 7eb84c9

The code is the same as in the review above, so its bug and its questions still stand.

### What was tried
This one looked at other targets and hosts, from separate programs that added the package.
- 31 odd texts, such as the 64-bit limits, NUL and `__proto__`, as each scalar and as keys, kept
  names, prefixes and namespaces. Native, Wasm and JavaScript gave the same answers, and all that was
  read could be written and read back. For every Unicode character, names follow XML's ranges.
- Split text, long names, many namespaces, many attributes and a late error, through own types, at
  two sizes and at depths 1 and 254. On all three targets, no call on 200,000 items took over 0.7 s.
- Cycles of 3 to 40 own types, with values up to 100,000 deep. Also a type with private fields and a
  claim, stacked `where`s, 64 tasks on one `Binding`, and a `Bindable` line that binds a document of
  its own, whose levels count toward the outer one's 256.
- The package's tests as JavaScript, and `stet release --scripts`. Both passed.
- Every depth up to 257 in a library released for Python, on stacks of 256 KiB to 8 MiB.

### Bugs
**1. In a native library, a tree within the 256 levels can overflow the stack, even in plain `read`
and `write`.** It's minor, since it takes a small stack or a very large type, and ends only that
call. But the document chooses the depth, and 512 KiB is a usual size for a thread on macOS and iOS.
It was seen on Linux, with this built by `stet release --lib python`, and called on a thread that was
started after `threading.stack_size(512 * 1024)`:

```stet
export fn round_trip(depth: Int) -> Text {
  r = ChildField { name: "r", content: :record("R"), occurs: :list }
  shapes = [Shape { id: "R", children: [r] }]
  binding = Binding.new(Description { root: "r", root_shape: "R", shapes }) catch e { return "{e}" }
  var root = Element { name: "r" }
  for _ in 1..depth { root = Element { name: "r", children: [:element(root)] } }
  _ = binding.write(binding.read(root)) catch e { return "{e}" }
  "ok"
}
```

- The right answer is "ok" up to a depth of 256. Rule 8 promises the same answer on every target, and
  no panic. README.md's one exception is for own types in Wasm or JavaScript. It says that `read` and
  `write` aren't affected and that Wasm's stack is the smallest, and it asks for no size of stack.
- `round_trip(250)` and `round_trip(256)` panicked, which Python got as `TooDeepStop`. With 256 KiB
  that began at depth 82, and a depth of 1,000 panicked too, in place of `:too_deep`. With 576 KiB,
  every answer was right.
- `read_as` and then `write_from` panicked sooner. Each type here also holds a list of itself:

  | The type's other fields | Held as | Stack | First depth that panics |
  |-|-|-|-|
  | 100 `Text?`, which README.md says fit in Wasm | nullable mixed content | 512 KiB | 120 |
  | 20 optional records, each of 30 `Text?` | a plain list | 1 MiB | 59 |
  | 60 optional records, each of 30 `Text?` | nullable mixed content | 8 MiB, the main thread's | 184 |

### For the owner to decide
Each of these follows README.md or NOTES.md, and each was seen.

1. **In Wasm, a type needn't have 100 fields to be "extreme".** The fields of the records that it
   holds count too, which README.md doesn't say. The table's second type has no record of over 30
   fields, and panicked at depth 192. With 40 such records, in mixed content, it panicked at 48.
2. **A character that XML can't hold is written without an error.** Text with a NUL or an ESC goes
   into the tree as it is. README.md leaves escaping to the serializer, but XML 1.0 has no escape for
   those, so a careless one would save a file that can't be parsed. Should writing refuse them?
3. **Reading and writing back removes a schema's location,** with no warning, even under
   `unknown: :refuse`. `<r xsi:noNamespaceSchemaLocation="r.xsd"/>` becomes `<r/>`, unless the shape
   describes or keeps it. An editor that relied on it would stop validating the file.
