// A feed that keeps other people's extensions.

import treebind {
  Binding, ChildField, Description, Element, KeptAttribute, KeptElement, Name, Namespace,
  OtherChildren, Shape,
}
import ./helpers { tree, xsi }

pub data Feed {
  more: List<KeptAttribute> = [],
  title: Text = "T",
  extra: List<KeptElement> = [],
  entry: List<Entry> = [],
}

pub data Entry { id: Text }

pub fn feed_description(other_children: OtherChildren) -> Description {
  Description {
    namespaces: [Namespace { uri: "urn:atom" }],
    root: "feed",
    root_shape: "Feed",
    shapes: [
      Shape {
        id: "Feed",
        children: [
          ChildField { name: "title" },
          ChildField { name: "entry", content: :record("Entry"), occurs: :list },
        ],
        other_attributes: "more",
        other_children,
      },
      Shape { id: "Entry", children: [ChildField { name: "id" }] },
    ],
  }
}

pub fn feeds() -> Binding {
  Binding.new(feed_description(OtherChildren { key: "extra", before: "entry" }))
}

pub fn feed_markup(content: Str, attributes: Str = "") -> Text {
  "<feed xmlns='urn:atom' xmlns:m='urn:media' xmlns:xsi='{xsi}'{attributes}>{content}</feed>"
}

pub fn feed_tree(content: Str, attributes: Str = "") -> Element {
  tree(feed_markup(content, attributes))
}

pub fn media(local: Str) -> Name { Name { namespace: "urn:media", local } }
pub fn atom(local: Str) -> Name { Name { namespace: "urn:atom", local } }
