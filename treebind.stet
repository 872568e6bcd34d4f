// Binds trees of elements, attributes and text to plain records and back, from a description.

pub module

import ./src/description
import ./src/errors
import ./src/flaws
import ./src/indenting
import ./src/plan { Plan }
import ./src/read { read_tree }
import ./src/scalar
import ./src/spec/matching { tree_matches }
import ./src/spec/planning { plan_follows }
import ./src/spec/xml_text { is_xml_element }
import ./src/tree
import ./src/typed
import ./src/value
import ./src/whitespace
import ./src/write { write_tree }

// Trees.
pub type Element = tree.Element
pub type Attribute = tree.Attribute
pub type Node = tree.Node
pub type Name = tree.Name

// Descriptions.
pub type Description = description.Description
pub type Namespace = description.Namespace
pub type Shape = description.Shape
pub type Body = description.Body
pub type AttributeField = description.AttributeField
pub type ChildField = description.ChildField
pub type OtherChildren = description.OtherChildren
pub type Content = description.Content
pub type Occurs = description.Occurs
pub type Scalar = scalar.Scalar
pub type Whitespace = whitespace.Whitespace

// Records.
pub type Record = value.Record
pub type Value = value.Value
pub type KeptAttribute = value.KeptAttribute
pub type KeptElement = value.KeptElement
pub type KeptNode = value.KeptNode
pub type Nullable<T> = typed.Nullable<T>
pub trait Bindable = typed.Bindable

// Options.
pub type Unknown = read.Unknown
pub type IndentWidth = indenting.IndentWidth

// Failures.
pub type Error = errors.Error
pub type Problem = errors.Problem
pub type Kind = errors.Kind
pub type InvalidDescription = flaws.InvalidDescription
pub type Flaw = flaws.Flaw

// A description that has been checked. Make one, and use it for any number of trees.
pub type Binding { plan: Plan }

pub fn Binding.new(described: Description) -> Binding fails InvalidDescription {
  claim if succeeds { plan_follows(described, result.plan) }

  Binding { plan: Plan.new(described) }
}

// Reads a tree. With `unknown: :skip`, it leaves out the attributes and children that the
// description neither mentions nor keeps, and otherwise it fails on them.
pub fn Binding.read(self, root: Element, unknown: Unknown = :refuse) -> Record fails Error {
  claim if succeeds {
    tree_matches(@plan, root, result, may_skip: unknown is :skip, is_joined: true)
  }

  read_tree(@plan, root, unknown)
}

// Writes a tree that reads back as the same record, or fails if the record doesn't fit. With
// `indent`, children go on lines of their own, except where that would change mixed or kept text.
// Nothing is indented inside an element that isn't.
pub fn Binding.write(self, record: Record, indent: IndentWidth? = none) -> Element fails Error {
  claim if succeeds { is_xml_element(result) }
  claim if succeeds {
    tree_matches(@plan, result, record, may_skip: false, is_joined: false)
  }

  write_tree(@plan, record, indent)
}

// Like `read`, but into a record type of your own, which needs a field named for each key.
pub fn Binding.read_as<T: Bindable>(self, root: Element, unknown: Unknown = :refuse) -> T
    fails Error {
  T.from_value(:record(@read(root, unknown)))
}

// Like `write`, but from a record type of your own.
pub fn Binding.write_from<T: Bindable>(self, record: T, indent: IndentWidth? = none) -> Element
    fails Error {
  @write(typed.to_record(record), indent)
}
