// Chooses the prefixes for a tree that's being written. They're all declared on its root.

import ./description { Namespace }
import ./scope { declaration, xml_namespace, xsi_namespace }
import ./tree { Attribute, Name }

pub type Prefixes {
  declared: Map<Text, Text>,      // The namespace of each prefix, in the order to declare them.
  by_namespace: Map<Text, Text>,  // A prefix for each namespace, which is never "".
  last_number: Int = 0,

  // A name that's in no namespace can't be spelled under a default namespace. If one was asked for,
  // the tree has to be written again without a default.
  pub readonly clashes_with_default: Bool = false,
}

pub fn Prefixes.new(preferred: [Namespace]) -> Prefixes {
  var prefixes = Prefixes { declared: Map(), by_namespace: Map() }
  prefixes.by_namespace[xml_namespace] = "xml"
  for namespace in preferred {
    prefixes.declared[namespace.prefix] = namespace.uri
    if not namespace.prefix.is_empty() and not prefixes.by_namespace.has(namespace.uri) {
      prefixes.by_namespace[namespace.uri] = namespace.prefix
    }
  }

  prefixes
}

// Spells the name of an element, or a name that's used as a value.
pub fn Prefixes.element_name(edit self, name: Name) -> Text {
  if name.namespace == (@declared.get("") else "") { return name.local }
  if name.namespace.is_empty() { @clashes_with_default = true }
  @attribute_name(name)
}

pub fn Prefixes.attribute_name(edit self, name: Name) -> Text {
  if name.namespace.is_empty() { return name.local }
  if not @by_namespace.has(name.namespace) { @declare(name.namespace) }
  "{@by_namespace[name.namespace]}:{name.local}"
}

fn Prefixes.declare(edit self, namespace: Str) {
  var prefix: Text = if namespace == xsi_namespace { "xsi" } else { @next_numbered() }
  while @declared.has(prefix) { prefix = @next_numbered() }
  @declared[prefix] = namespace
  @by_namespace[namespace] = prefix
}

fn Prefixes.next_numbered(edit self) -> Text {
  @last_number += 1
  "ns{@last_number}"
}

pub fn Prefixes.declarations(self) -> List<Attribute> {
  @declared.map((prefix, namespace) => declaration(prefix, namespace))
}
