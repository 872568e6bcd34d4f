// Indenting never changes the text of mixed or kept content.

import treebind {
  Binding, Body, ChildField, Description, IndentWidth, OtherChildren, Shape, Whitespace,
}
import ./feeds { feed_tree, feeds }
import ./helpers { bind, markup_of, tree }

// The root is mixed. It may hold text in a <b>, an elements body in a <ul>, and anything else kept.
fn prose(rule: Whitespace) -> Binding {
  bind([
    Shape {
      id: "Prose",
      children: [
        ChildField { name: "b", occurs: :list },
        ChildField { name: "ul", content: :record("List"), occurs: :list },
      ],
      body: :mixed("pieces", rule),
      other_children: OtherChildren { key: "other" },
    },
    Shape {
      id: "List",
      children: [ChildField { name: "li", content: :record("Prose"), occurs: :list }],
    },
  ])
}

// Reads the root's content, and returns it as it's written. That has to read back the same.
fn rewritten(rule: Whitespace, content: Str, indent: IndentWidth = 2) -> Text {
  binding = prose(rule)
  record = binding.read(tree("<r>{content}</r>"))
  root = binding.write(record, indent)
  expect binding.read(root) == record
  markup_of(root).trim_prefix("<r xmlns:a='urn:a'>").trim_suffix("</r>")
}

test "a mixed body isn't indented if it has words, or children that touch" {
  content: Str = each("a", "a <b/> c", "a<b/>", "<b/>c", "<b/>a<b/>", "<b/><b/>", "<b/> <b/><b/>")
  expect rewritten(each(Whitespace.all), content) == content
}

test "a mixed body that has no children gets no line breaks" {
  expect rewritten(each(Whitespace.preserve, Whitespace.squeeze), " ") == " "
  expect rewritten(:trim, " ") == "<r xmlns:a='urn:a'/>"
}

test "a mixed body is indented just when its rule reads the line breaks as its text" {
  one = "\n  <b/>\n"
  expect rewritten(each(Whitespace.trim, Whitespace.collapse), "<b/>") == one
  expect rewritten(each(Whitespace.preserve, Whitespace.squeeze), "<b/>") == "<b/>"

  two = "\n  <b/>\n  <x/>\n"
  expect rewritten(:collapse, "<b/> <x/>") == two
  expect rewritten(:squeeze, " <b/> <x/> ") == two
  expect rewritten(:squeeze, " <b/> <x/>") == " <b/> <x/>"
  expect rewritten(:trim, "<b/> <x/>") == "<b/> <x/>"
  expect rewritten(:trim, two) == two
  expect rewritten(:trim, two, indent: 4) == "<b/>\n  <x/>"
  expect rewritten(:trim, "<b/>\n\t\t<x/>") == "<b/>\n\t\t<x/>"
  expect rewritten(:preserve, two, indent: each(IndentWidth(0), 2, 4)) == two
}

test "what's inside a mixed body is only indented if that body is" {
  list = "<ul><li>b <b>c</b></li><li><b>d</b></li></ul>"
  expect rewritten(:collapse, "a {list} e") == "a {list} e"
  expect rewritten(:collapse, list)
    == "\n  <ul>\n    <li>b <b>c</b></li>\n    <li>\n      <b>d</b>\n    </li>\n  </ul>\n"
}

// A <doc> holds paragraphs, a <p> is mixed with <em>s, and an <em> holds one <b>.
fn paragraphs(root: Str, rule: Whitespace, em_body: Body) -> Binding {
  p = ChildField { name: "p", content: :record("p"), occurs: :list }
  em = ChildField { name: "em", content: :record("em"), occurs: :list }
  shapes = [
    Shape { id: "doc", children: [p] },
    Shape { id: "p", children: [em], body: :mixed("pieces", rule) },
    Shape { id: "em", children: [ChildField { name: "b" }], body: em_body },
  ]

  Binding.new(Description { root, root_shape: root, shapes })
}

test "indenting doesn't split a word" {
  binding = paragraphs("p", :preserve, each(Body.elements, Body.mixed("pieces", :collapse)))
  root = tree(
    each("<p>un<em><b>believ</b></em>able</p>", "<p><em><b>un</b></em><em><b>able</b></em></p>")
  )

  expect binding.write(binding.read(root), indent: 2) == root
}

test "a paragraph that isn't indented doesn't stop the next one from being" {
  binding = paragraphs("doc", :collapse, :elements)
  record = binding.read(
    tree("<doc><p>See <em><b>this</b></em>.</p><p><em><b>a</b></em> <em><b>b</b></em></p></doc>")
  )

  root = binding.write(record, indent: 2)
  expect binding.read(root) == record
  expect markup_of(root) == """
    <doc>
      <p>See <em><b>this</b></em>.</p>
      <p>
        <em>
          <b>a</b>
        </em>
        <em>
          <b>b</b>
        </em>
      </p>
    </doc>
    """
}

test "a kept child gets a line of its own, and nothing inside it changes" {
  record = feeds().read(feed_tree("<title> T </title><m:a><m:b/><m:c> <m:d/>e</m:c></m:a><m:f/>"))
  root = feeds().write(record, indent: 2)
  expect feeds().read(root) == record
  expect markup_of(root) == """
    <feed xmlns='urn:atom' xmlns:ns1='urn:media'>
      <title> T </title>
      <ns1:a><ns1:b/><ns1:c> <ns1:d/>e</ns1:c></ns1:a>
      <ns1:f/>
    </feed>
    """
}

test "xml:space doesn't stop an elements body from being indented" {
  record = feeds().read(feed_tree("<title/>", " xml:space='preserve'"))
  expect markup_of(feeds().write(record, indent: 1))
    == "<feed xmlns='urn:atom' xml:space='preserve'>\n <title/>\n</feed>"
}
