import ./tree { Attribute, Name }

fn read(scalar: Scalar, text: Str) -> Value {
  declarations = [
    Attribute { name: "xmlns", value: "urn:default" },
    Attribute { name: "xmlns:a", value: "urn:a" },
  ]

  top = Scope.outermost()
  scalar.read(text, top.enter(declarations), max_namespace_size: 1000)
}

expect read(:text(:trim), " 007 ") == :text("007")
expect read(:int, "\n +007 ") == :int(7)
expect read(:int, "-9223372036854775808") == :int(Int.min_value())

test "anything else is refused as an int, and never rounded" {
  text = each("", " ", "-", "1.0", "1e3", "1 2", "0x10", "1_000", "9223372036854775808")
  expect read(:int, text) fails Error { problem: :not_an_int(_), .. }
}

test "a bool is spelled as in XML Schema" {
  expect read(:bool, each("true", " 1 ")) == :bool(true)
  expect read(:bool, each("false\n", "0")) == :bool(false)
  expect read(:bool, each("", "True", "yes")) fails Error { problem: :not_a_bool(_), .. }
}

test "a name loses its prefix and keeps its namespace" {
  expect read(:name, " a:größe-2 ") == :name(Name { namespace: "urn:a", local: "größe-2" })
  expect read(:name, "x") == :name(Name { namespace: "urn:default", local: "x" })
  expect read(:name, "a:_V1.0") == :name(Name { namespace: "urn:a", local: "_V1.0" })
  expect read(:name, "b:x") fails Error { problem: :undeclared_prefix("b"), .. }
  expect read(:name, each("", "a b", "a:2x", "<x>")) fails Error { problem: :malformed_name(_), .. }
}
