// Chooses the prefixes for a tree that's being written. They're all declared on its root.

import ./description { Namespace }
import ./scope { declaration, xml_namespace, xsi_namespace }
import ./spec/names { Context, can_name_attribute, is_declaration, is_name_part }
import ./spec/spacing { is_space }
import ./spec/xml_text { are_xml_attributes, is_xml_name, is_xml_text }
import ./tree { Attribute, Name }

pub type Prefixes {
  declared: Map<Text, Text>,      // The namespace of each prefix, in the order to declare them.
  by_namespace: Map<Text, Text>,  // A prefix for each namespace, which is never "".
  last_number: Int = 0,

  // A name that's in no namespace can't be spelled under a default namespace. If one was asked for,
  // the tree has to be written again without a default.
  pub readonly clashes_with_default: Bool = false,
}
  // Each prefix that's given out is declared, and for the namespace that it was given out for.
  claim are_declared(@by_namespace, @declared)
  claim are_xml_declarations(@declared)
  // A name that has been spelled keeps its meaning, whatever is spelled after it.
  claim every method { @extends(old self) }

spec fn are_declared(by_namespace: Map<Text, Text>, declared: Map<Text, Text>) -> Bool {
  every namespace, prefix in by_namespace {
    is_usable(prefix.bytes) and match declared.get(prefix) {
      some(meaning) => meaning == namespace
      none => prefix == "xml" and namespace == xml_namespace
    }
  }
}

spec fn are_xml_declarations(declared: Map<Text, Text>) -> Bool {
  every prefix, namespace in declared { is_xml_text(prefix.bytes) and is_xml_text(namespace.bytes) }
}

spec fn is_usable(prefix: [u8]) -> Bool {
  is_name_part(prefix) and is_xml_text(prefix) and prefix != "xmlns"
}

// Whether one element could declare all of these.
pub spec fn can_be_declared(namespaces: [Namespace]) -> Bool {
  every namespace in namespaces {
    (namespace.prefix.is_empty() or is_usable(namespace.prefix.bytes))
      and is_xml_text(namespace.uri.bytes)
      and (namespace.prefix != "xml" or namespace.uri == xml_namespace)
      and every other in namespaces {
        other.prefix != namespace.prefix or other.uri == namespace.uri
      }
  }
}

// Whether every name that has been spelled so far means what it should in this context.
pub spec fn Prefixes.hold_in(self, context: Context) -> Bool {
  not @clashes_with_default
    and context.namespace_of([]) == (@declared.get("") else "")
    and every namespace, prefix in @by_namespace { context.namespace_of(prefix.bytes) == namespace }
}

pub spec fn Prefixes.extends(self, earlier: Prefixes) -> Bool {
  every context: Context {
    if @hold_in(context) { earlier.hold_in(context) }
  }
}

// If this were `pub`, its `proved require` would make each importer run the package's proofs again.
internal fn Prefixes.new(preferred: [Namespace]) -> Prefixes {
  proved require can_be_declared(preferred)

  var prefixes = Prefixes { declared: Map(), by_namespace: Map() }
  prefixes.by_namespace[xml_namespace] = "xml"
  for namespace in preferred {
    invariant are_declared(prefixes.by_namespace, prefixes.declared)
    invariant every given in preferred {
      if prefixes.declared.get(given.prefix) is some(uri) { uri == given.uri }
    }

    prefixes.declared[namespace.prefix] = namespace.uri
    if not namespace.prefix.is_empty() and not prefixes.by_namespace.has(namespace.uri) {
      prefixes.by_namespace[namespace.uri] = namespace.prefix
    }
  }

  prefixes
}

// Spells the name of an element, or a name that's used as a value.
internal fn Prefixes.element_name(edit self, name: Name) -> Text {
  proved require is_xml_name(name)
  claim is_xml_text(result.bytes)
  claim every context: Context {
    if @hold_in(context) and is_name_part(name.local.bytes) {
      context.spells_element(result.bytes, name)
    }
  }

  if name.namespace == (@declared.get("") else "") { return name.local }
  if name.namespace.is_empty() { @clashes_with_default = true }
  @attribute_name(name)
}

internal fn Prefixes.attribute_name(edit self, name: Name) -> Text {
  proved require is_xml_name(name)
  claim is_xml_text(result.bytes)
  claim if can_name_attribute(name) { not is_declaration(result.bytes) }
  claim if is_name_part(name.local.bytes) {
    every byte in result.bytes { not is_space(byte) }
  }

  claim every context: Context {
    if @hold_in(context) and can_name_attribute(name) {
      context.spells_attribute(result.bytes, name)
    }
  }

  if name.namespace.is_empty() { return name.local }
  if not @by_namespace.has(name.namespace) { @declare(name.namespace) }
  "{@by_namespace[name.namespace]}:{name.local}"
}

fn Prefixes.declare(edit self, namespace: Str) {
  proved require not @by_namespace.has(namespace), is_xml_text(namespace.bytes)

  var prefix: Text = if namespace == xsi_namespace { "xsi" } else { @next_numbered() }
  while @declared.has(prefix) { prefix = @next_numbered() }
  @declared[prefix] = namespace
  @by_namespace[namespace] = prefix
}

fn Prefixes.next_numbered(edit self) -> Text {
  @last_number += 1
  "ns{@last_number}"
}

pub fn Prefixes.declarations(self) -> List<Attribute> {
  claim are_xml_attributes(result)
  claim every attribute in result { is_declaration(attribute.name.bytes) }
  claim @clashes_with_default or @hold_in(Context { declarations: result })

  @declared.map((prefix, namespace) => declaration(prefix, namespace))
}
