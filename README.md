# treebind
Binds trees of elements, attributes and text to plain records and back, settling lists, whitespace and mixed content from a description.
