// Binds trees of elements, attributes and text to plain records and back, from a description.

pub module
