// Reads and writes the text of an attribute or an element as a single value.

import ./characters { check_characters }
import ./errors { Error }
import ./prefixes { Prefixes }
import ./scope { NameView, Scope, xmlns_namespace }
import ./spec/leaves { spells_bool, spells_value }
import ./spec/names { Context }
import ./spec/xml_text { is_xml_text }
import ./tree { Name, is_local_name }
import ./value { Value }
import ./whitespace { Whitespace }

// A `name` is text such as "soap:Server", whose prefix is resolved as an element's would be.
// Whitespace around an int, a bool or a name is ignored.
pub type Scalar = text(Whitespace) | int | bool | name

internal fn Scalar.read(self, text: Str, scope: Scope, max_namespace_size: Size) -> Value
    fails Error {
  claim if succeeds { spells_value(scope.context, self, text.bytes, result) }

  match self {
    :text(whitespace) => {
      check_characters(text)
      :text(whitespace.apply(text))
    }
    :int => :int(read_int(text))
    :bool => :bool(read_bool(text))
    :name => {
      written = Whitespace.trim.apply(text)
      name = scope.element_name(written)
      :name(read_name(name, written, max_namespace_size))
    }
  }
}

internal fn Scalar.write(
  self,
  value: Value,
  edit prefixes: Prefixes,
  max_namespace_size: Size,
) -> Text fails Error {
  claim if succeeds { is_xml_text(result.bytes) }
  claim prefixes.extends(old prefixes)
  claim every context: Context {
    if succeeds and prefixes.hold_in(context) { spells_value(context, self, result.bytes, value) }
  }

  match self {
    :text(whitespace) => {
      :text(text) = value else fail Error { problem: :expected(:text) }
      check_characters(text)
      whitespace.check_run(text, true, true)
      text
    }
    :int => if value is :int(number) { "{number}" } else { fail Error { problem: :expected(:int) } }
    :bool => if value is :bool(flag) { "{flag}" } else { fail Error { problem: :expected(:bool) } }
    :name => {
      :name(name) = value else fail Error { problem: :expected(:name) }
      check_name(name, max_namespace_size)
      prefixes.element_name(name)
    }
  }
}

// Returns a copy of a name for a record to hold. It fails if the name couldn't be written back.
internal fn read_name(name: NameView, written: Str, max_namespace_size: Size) -> Name fails Error {
  if not is_local_name(name.local) { fail Error { problem: :malformed_name(written) } }
  check_namespace(name.namespace, max_namespace_size)
  name.to_name()
}

// Fails if a name that's about to be written wouldn't be read back.
internal fn check_name(name: Name, max_namespace_size: Size) fails Error {
  if not is_local_name(name.local) or name.namespace == xmlns_namespace {
    fail Error { problem: :malformed_name("{name}") }
  }

  check_namespace(name.namespace, max_namespace_size)
}

fn check_namespace(namespace: Str, max_size: Size) fails Error {
  if namespace.size > max_size {
    fail Error { problem: :namespace_too_long(namespace.size, max_size) }
  }

  check_characters(namespace)
}

fn read_int(text: Str) -> Int fails Error {
  Whitespace.trim.apply(text).to_int() else fail Error { problem: :not_an_int(text) }
}

pub fn read_bool(text: Str) -> Bool fails Error {
  claim if succeeds {
    spells_bool(text.bytes, result) and not spells_bool(text.bytes, not result)
  }

  match Whitespace.trim.apply(text) {
    "true" | "1" => true
    "false" | "0" => false
    else => fail Error { problem: :not_a_bool(text) }
  }
}
