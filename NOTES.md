# Notes

## Open questions about the spec
- **How is an explicit null written?** The spec doesn't say. It's taken to be XML Schema's `xsi:nil="true"`.
- **Does the order of an element's children matter outside mixed content?** It's taken not to. Each list keeps its own order, and children are written in the description's order. Content whose order matters across fields has to be described as mixed.
- **May a document override the description's whitespace rule?** It's taken that it can't, so `xml:space` is an attribute like any other.

## Rules that must always hold
1. What I declared as a list is a list, even with one item or none, and what I declared as single is never a list.
2. Changing a document's namespace prefixes never changes the record that I get.
3. An empty element, an absent one and a null one never turn into each other.
4. Text that's mixed with children keeps its order.
5. An element that occurs too often or too seldom is refused, whether I read or write.
6. A tree that was written from my record reads back as that record.
7. Nothing in my tree or my record is dropped unless I asked for that.
