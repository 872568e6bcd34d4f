// Binds trees of elements, attributes and text to plain records and back, from a description.

pub module

import ./src/errors
import ./src/tree

// Trees.
pub type Element = tree.Element
pub type Attribute = tree.Attribute
pub type Node = tree.Node
pub type Name = tree.Name

// Failures.
pub type Error = errors.Error
pub type Problem = errors.Problem
