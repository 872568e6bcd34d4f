// The tree that a parser supplies and a serializer accepts. Names are as the document wrote them,
// such as "atom:link", and namespace declarations are ordinary attributes. Text has no escapes.

pub data Element { name: Text, attributes: List<Attribute> = [], children: List<Node> = [] }
pub data Attribute { name: Text, value: Text }
pub type Node = element(Element) | text(Text)

// A name whose prefix has been resolved. The namespace is "" if the name isn't in one.
pub data Name { namespace: Text = "", local: Text }

Name is Shown {
  fn text(self) -> Text {
    if @namespace.is_empty() { @local } else { "\{{@namespace}}{@local}" }
  }
}
