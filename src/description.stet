// What a user writes to say how attributes, children and text map to a record's fields.

import ./scalar { Scalar }
import ./whitespace { Whitespace }

pub data Description {
  // The prefixes that this description's own names use. A document may use any others.
  namespaces: List<Namespace> = [],
  root: Text,        // The name of the root element.
  root_shape: Text,  // The id of its shape.
  shapes: List<Shape>,

  // The most bytes in the namespace of a `:name` value or a kept name. Each has its own copy, so
  // without a limit a small tree could fill the memory.
  max_namespace_size: Size = 1000,
}

// The prefix "" is the default namespace, which applies to elements and not to attributes.
pub data Namespace { prefix: Text = "", uri: Text }

// How one kind of element becomes a record. Shapes refer to each other by id, so they can nest
// without end.
pub data Shape {
  id: Text,
  attributes: List<AttributeField> = [],
  children: List<ChildField> = [],
  body: Body = :elements,

  // The key of a list that keeps the attributes which aren't described.
  other_attributes: Text? = none,
  other_children: OtherChildren? = none,
}

// Where a shape keeps the children that aren't described.
pub data OtherChildren {
  key: Text,

  // The key of the child that an `:elements` body writes them before. By default, they come last.
  before: Text? = none,
}

pub type Body =
  | elements  // Each kind of child is a field, and whitespace between them is ignored.
  | text(Text, Scalar)  // There are no children, and the text is the field with this key.
  | mixed(Text, Whitespace)  // The text and children are one list, in the field with this key.

pub data AttributeField {
  name: Text,
  key: Text? = none,  // The field's key in the record. By default, the name without its prefix.
  scalar: Scalar = :text(:preserve),
  is_optional: Bool = false,
}

pub data ChildField {
  name: Text,
  key: Text? = none,  // The field's key in the record. By default, the name without its prefix.
  content: Content = :scalar(:text(:preserve)),
  occurs: Occurs = :once,
  is_nullable: Bool = false,  // Whether the element may say xsi:nil="true".
}

// A child is either a single value, or a record of the shape with this id.
pub type Content = scalar(Scalar) | record(Text)

// How often a child may occur. The first two give a single value, and the others give a list.
pub type Occurs = once | optional | list | list_at_least(Size) | list_between(Size, Size)

pub fn Occurs.is_list(self) -> Bool { self is not :once | :optional }

pub fn Occurs.min(self) -> Size {
  match self {
    :once => 1
    :optional | :list => 0
    :list_at_least(min) | :list_between(min, _) => min
  }
}

// Returns none if there's no limit.
pub fn Occurs.max(self) -> Size? {
  match self {
    :once | :optional => 1
    :list | :list_at_least(_) => none
    :list_between(_, max) => max
  }
}
