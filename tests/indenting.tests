// With a width, children are written on lines of their own.

import treebind {
  AttributeField, Binding, ChildField, Description, Error, IndentWidth, Name, Namespace, Nullable,
  Record, Shape,
}
import ./chains { Folder, bind_chain, chain_of_folders }
import ./helpers { tree, xsi }

data Order { id: Int = 7, note: Nullable<Text>? = none, line: List<Line> = [] }
data Line { sku: Text? = none, qty: Int? = none }

fn orders() -> Binding {
  Binding.new(Description {
    root: "order",
    root_shape: "Order",
    shapes: [
      Shape {
        id: "Order",
        attributes: [AttributeField { name: "id", scalar: :int }],
        children: [
          ChildField { name: "note", occurs: :optional, is_nullable: true },
          ChildField { name: "line", content: :record("Line"), occurs: :list },
        ],
      },
      Shape {
        id: "Line",
        children: [
          ChildField { name: "sku", occurs: :optional },
          ChildField { name: "qty", content: :scalar(:int), occurs: :optional },
        ],
      },
    ],
  })
}

// Expects exactly the markup's nodes, both from the type and from the plain record.
fn expect_written(order: Order, indent: IndentWidth?, markup: Str) {
  binding = orders()
  expect binding.write_from(order, indent) == tree(markup)
  expect binding.write(binding.read(binding.write_from(order)), indent) == tree(markup)
  expect binding.read_as<Order>(tree(markup)) == order
}

test "one piece of text comes before a child, and one after the last" {
  rush = Order { note: :value("rush") }
  expect_written(rush, 2, "<order id='7'>\n  <note>rush</note>\n</order>")
  expect_written(rush, 0, "<order id='7'>\n<note>rush</note>\n</order>")
  expect_written(rush, none, "<order id='7'><note>rush</note></order>")
}

test "each level is one width further in" {
  markup = """
    <order id='7'>
        <line>
            <sku>A</sku>
            <qty>1</qty>
        </line>
        <line>
            <sku>B</sku>
        </line>
    </order>
    """

  expect_written(Order { line: [Line { sku: "A", qty: 1 }, Line { sku: "B" }] }, 4, markup)
}

test "an element that has no children gets no line breaks" {
  expect_written(Order {}, 2, "<order id='7'/>")
  expect_written(Order { line: [Line {}] }, 2, "<order id='7'>\n  <line/>\n</order>")
  expect_written(Order { note: :value("") }, 2, "<order id='7'>\n  <note/>\n</order>")
  expect_written(
    Order { note: :null(Record()) },
    2,
    "<order xmlns:xsi='{xsi}' id='7'>\n  <note xsi:nil='true'/>\n</order>",
  )
}

data Fault { code: Name }

test "a tree that gives up its default namespace is indented too" {
  binding = Binding.new(Description {
    namespaces: [Namespace { uri: "urn:s" }],
    root: "fault",
    root_shape: "Fault",
    shapes: [
      Shape { id: "Fault", children: [ChildField { name: "code", content: :scalar(:name) }] },
    ],
  })

  expect binding.write_from(Fault { code: Name { local: "Server" } }, indent: 1)
    == tree("<ns1:fault xmlns:ns1='urn:s'>\n <ns1:code>Server</ns1:code>\n</ns1:fault>")
}

test "a width doesn't change the error" {
  var line = Record(), record = Record()
  line["qty"] = :text("x")
  record["id"] = :int(7)
  record["line"] = :list([:record(line)])

  refused = Error { path: "line[0].qty", problem: :expected(:int) }
  expect orders().write(record) fails refused
  expect orders().write(record, indent: 2) fails refused
}

test "a width is from 0 to 8" {
  number = each(-2..=10)
  expect (IndentWidth.of(number) is not none) == (0 <= number <= 8)
}

test "a chain of 256 is indented all the way down, and one of 257 is refused" {
  (binding, chain) = (bind_chain(), chain_of_folders(256))
  var element = binding.write_from(chain, indent: 8)
  expect binding.read_as<Folder>(element) == chain
  for around in 1..256 {
    [:text(before), :element(child), :text(after)] = element.children else panic("not indented")
    expect before == "\n" + " ".repeat(8 * around) and after == "\n" + " ".repeat(8 * around - 8)
    if child.children.is_empty() { expect before.size == 1 + 2040 and after.size == 1 + 2032 }
    element = copy child
  }

  expect element.children.is_empty()
  expect binding.write_from(chain_of_folders(257), indent: 8) fails Error {
    path: "",
    problem: :too_deep,
  }
}
