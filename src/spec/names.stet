// Says what the names in a tree stand for, from the tree alone.

import ../tree { Attribute, Name }
import ./spacing { is_space }

// The declarations of an element's ancestors, outermost first, and then its own.
pub spec data Context { declarations: List<Attribute> = [] }

// The context inside an element that has these attributes.
pub spec fn Context.enter(self, attributes: [Attribute]) -> Context {
  Context {
    declarations: @declarations + attributes.filter(each => is_declaration(each.name.bytes)),
  }
}

pub spec fn is_declaration(written: [u8]) -> Bool {
  written == "xmlns" or written.starts_with("xmlns:")
}

pub spec fn declares_nothing(attributes: [Attribute]) -> Bool {
  every attribute in attributes { not is_declaration(attribute.name.bytes) }
}

// The name of the attribute that declares a prefix.
pub spec fn declaring(prefix: [u8]) -> [u8] {
  if prefix.is_empty() { "xmlns".bytes } else { "xmlns:".bytes + prefix }
}

// The namespace that the nearest declaration gives a prefix, which is "" if there's none.
pub spec fn Context.namespace_of(self, prefix: [u8]) -> [u8] {
  last_declared(@declarations, prefix)
}

spec fn last_declared(declarations: [Attribute], prefix: [u8]) -> [u8] {
  last = declarations.last() else {
    return if prefix == "xml" { "http://www.w3.org/XML/1998/namespace".bytes } else { [] }
  }

  if last.name == declaring(prefix) { return last.value.bytes }
  last_declared(declarations[..declarations.size - 1], prefix)
}

// Whether an element's name, as it's written, stands for this name. With a prefix that isn't
// declared, it stands for none.
pub spec fn Context.spells_element(self, written: [u8], name: Name) -> Bool {
  (before, after) = written.cut(':')
  name.local == (after else before)
    and name.namespace == @namespace_of(if after is none { [] } else { before })
    and (after is none or not (before.is_empty() or name.namespace.is_empty()))
}

// The same for an attribute, which the default namespace doesn't apply to.
pub spec fn Context.spells_attribute(self, written: [u8], name: Name) -> Bool {
  if is_declaration(written) { return false }
  if written.has(':') { return @spells_element(written, name) }
  name.local == written and name.namespace.is_empty()
}

// Whether text can be a prefix or a local name without changing how the whole name is read.
pub spec fn is_name_part(text: [u8]) -> Bool {
  not text.is_empty() and every byte in text { byte != ':' and not is_space(byte) }
}

pub spec fn can_name_attribute(name: Name) -> Bool {
  is_name_part(name.local.bytes) and not (name.namespace.is_empty() and name.local == "xmlns")
}
