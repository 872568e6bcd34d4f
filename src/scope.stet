// Resolves prefixes to namespaces, as Namespaces in XML does.

import ./errors { Error }
import ./spec/names { Context, is_declaration }
import ./tree { Attribute, Name }

pub const xml_namespace = "http://www.w3.org/XML/1998/namespace"
pub const xmlns_namespace = "http://www.w3.org/2000/xmlns/"
pub const xsi_namespace = "http://www.w3.org/2001/XMLSchema-instance"

// The attribute that marks an element as null.
pub const nil_name = Name { namespace: xsi_namespace, local: "nil" }

// The attribute whose value is the name of an element's type.
pub const type_name = Name { namespace: xsi_namespace, local: "type" }

// A resolved name that borrows from the tree, so that a namespace isn't copied for each element.
pub data NameView { namespace: Str, local: Str }

pub fn NameView.is_same(self, name: Name) -> Bool {
  @local == name.local and @namespace == name.namespace
}

pub fn NameView.to_name(self) -> Name { Name { namespace: @namespace, local: @local } }

// The prefixes that one element declares, and the scope around it. The default namespace has the
// prefix "". A scope never changes, so a declaration can't leak out to an element's siblings.
pub type Scope {
  declared: Map<Str, Str>,
  outer: read Scope?,
  pub readonly context: ProofOnly<Context>,
}
  claim every prefix: Text {
    meaning(@declared, @outer, prefix) == @context.namespace_of(prefix.bytes)
  }

// The namespace that a prefix stands for, which is "" if it stands for none.
spec fn meaning(declared: Map<Str, Str>, outer: read Scope?, prefix: Str) -> [u8] {
  if declared.has(prefix) { return declared[prefix].bytes }
  (if outer is some(scope) { scope.context } else { Context {} }).namespace_of(prefix.bytes)
}

pub fn Scope.outermost() -> Scope {
  Scope { declared: Map(), outer: none, context: proof_only(Context {}) }
}

// Returns the scope inside an element that has these attributes.
pub fn Scope.enter(self, attributes: [Attribute]) -> Scope fails Error {
  claim if succeeds { result.context == @context.enter(attributes) }

  claim if succeeds {
    every attribute in attributes {
      attribute.name != "xmlns:xmlns"
        and (attribute.name != "xmlns:xml" or attribute.value == xml_namespace)
    }
  }

  // An element's own declarations win, and every other prefix means what it did outside.
  claim if succeeds {
    every attribute in attributes {
      if declared_prefix(attribute) is some(prefix) {
        result.context.namespace_of(prefix.bytes) == attribute.value
      }
    }
  }

  claim if succeeds {
    every prefix: Text {
      if every attribute in attributes { declared_prefix(attribute) != prefix } {
        result.context.namespace_of(prefix.bytes) == @context.namespace_of(prefix.bytes)
      }
    }
  }

  var declared = Map<Str, Str>()
  for at, attribute in attributes {
    invariant every earlier in attributes[..at] {
      if declared_prefix(earlier) is some(prefix) { declared.get(prefix) == earlier.value }
    }

    invariant every prefix: Text {
      meaning(declared, self, prefix) == @context.enter(attributes[..at]).namespace_of(prefix.bytes)
    }

    prefix = declared_prefix(attribute) else continue
    if declared.has(prefix) or not is_allowed(attribute, prefix) {
      fail Error { problem: :invalid_declaration(attribute.name) }
    }

    declared[prefix] = attribute.value
  }

  context: ProofOnly<Context> = proof_only(@context.enter(attributes))

  // Most elements declare nothing, and leaving those out keeps lookups short in a deep tree.
  if @declared.is_empty() { return Scope { declared, outer: @outer, context } }
  Scope { declared, outer: self, context }
}

// Returns the attribute that declares a prefix.
pub fn declaration(prefix: Str, namespace: Str) -> Attribute {
  Attribute { name: if prefix.is_empty() { "xmlns" } else { "xmlns:{prefix}" }, value: namespace }
}

// Returns the prefix that an attribute declares, or none if it's an ordinary attribute.
pub fn declared_prefix(attribute: Attribute) -> Str? {
  if attribute.name == "xmlns" { "" } else { attribute.name.strip_prefix("xmlns:") }
}

// "xml" and "xmlns" have fixed meanings, so a document that changes them could be read two ways.
fn is_allowed(attribute: Attribute, prefix: Str) -> Bool {
  if attribute.name == "xmlns:" or prefix.has(':') or prefix == "xmlns" { return false }
  if prefix == "xml" { return attribute.value == xml_namespace }
  attribute.value != xmlns_namespace
}

// Returns what the nearest declaration gives a prefix, which is "" if nothing declares it.
fn Scope.namespace_of(self, prefix: Str) -> Str {
  from self
  claim result == @context.namespace_of(prefix.bytes)

  if @declared.get(prefix) is some(namespace) { return namespace }
  if @outer is some(outer) { return outer.namespace_of(prefix) }
  if prefix == "xml" { xml_namespace } else { "" }
}

// Resolves the name of an element, which is in the default namespace if it has no prefix.
pub fn Scope.element_name(self, written: Str) -> NameView fails Error {
  claim if succeeds {
    every name: Name {
      result.is_same(name) == @context.spells_element(written.bytes, name)
    }
  }

  (prefix, local) = split_name(written)
  namespace = @namespace_of(prefix)
  if namespace.is_empty() and not prefix.is_empty() {
    fail Error { problem: :undeclared_prefix(prefix) }
  }

  NameView { namespace, local }
}

// Resolves the name of an attribute, which is in no namespace if it has no prefix.
pub fn Scope.attribute_name(self, written: Str) -> NameView fails Error {
  claim if succeeds and not is_declaration(written.bytes) {
    every name: Name {
      result.is_same(name) == @context.spells_attribute(written.bytes, name)
    }
  }

  if written.has(':') { return @element_name(written) }
  NameView { namespace: "", local: split_name(written).1 }
}

// Returns a name's prefix, which is "" if it has none, and its local part.
fn split_name(written: Str) -> (Str, Str) fails Error {
  (first, rest) = written.cut(':')
  local = rest else first
  if first.is_empty() or local.is_empty() or local.has(':') {
    fail Error { problem: :malformed_name(written) }
  }

  (if rest is none { "" } else { first }, local)
}
