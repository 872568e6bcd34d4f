// An `:elements` body can keep the children that it doesn't describe.

import treebind {
  Binding, ChildField, Element, Error, InvalidDescription, KeptAttribute, KeptElement, KeptNode,
  Name, OtherChildren, Record, Shape, Unknown,
}
import ./feeds { Entry, Feed, atom, feed_description, feed_markup, feed_tree, feeds, media }
import ./helpers { bind, markup_of, outcome, refusal, show, text_attribute, tree, xsi }

fn extended(prefix: Str) -> Element {
  tree(
    "<feed xmlns='urn:atom' xmlns:{prefix}='urn:media' xml:lang='en'><{prefix}:logo url='u'/>"
      + "<title>T</title><entry><id>1</id></entry><{prefix}:group> a <title/></{prefix}:group></feed>"
  )
}

const retitled = "<feed xmlns='urn:atom' xmlns:ns1='urn:media' xml:lang='en'><title>U</title>"
  + "<ns1:logo url='u'/><ns1:group> a <title/></ns1:group><entry><id>1</id></entry></feed>"

test "a feed's title is changed, and its extensions are kept" {
  var record = feeds().read(extended(each("m", "z")), each(Unknown.all))
  expect show(record)
    == "(entry: [(id: '1')], "
      + "extra: [<\{urn:media}logo url='u'>[], <\{urn:media}group>[' a ', <\{urn:atom}title>[]]], "
      + "more: [\{http://www.w3.org/XML/1998/namespace}lang='en'], title: 'T')"

  record["title"] = :text("U")
  expect markup_of(feeds().write(record)) == retitled
  expect feeds().read(tree(retitled)) == record
}

test "the same works with a type of my own" {
  var feed = feeds().read_as<Feed>(extended(each("m", "z")), each(Unknown.all))
  title = KeptElement { name: atom("title") }
  expect feed == Feed {
    more: [text_attribute("http://www.w3.org/XML/1998/namespace", "lang", "en")],
    extra: [
      KeptElement { name: media("logo"), attributes: [text_attribute("", "url", "u")] },
      KeptElement { name: media("group"), children: [:text(" a "), :element(title)] },
    ],
    entry: [Entry { id: "1" }],
  }

  feed.title = "U"
  expect markup_of(feeds().write_from(feed)) == retitled
  expect feeds().read_as<Feed>(tree(retitled)) == feed
}

fn read(content: Str, unknown: Unknown = :refuse) -> Text {
  outcome(feeds(), feed_markup("<title>T</title>{content}"), unknown)
}

test "what's described, and what's in a shape that doesn't keep, is treated as ever" {
  expect read("") == "(entry: [], extra: [], more: [], title: 'T')"
  expect read("<title>T</title>") == "title: found 2, but the most allowed is 1"
  expect read("<m:x/>stray", each(Unknown.all)) == `the text "stray" isn't in the description`

  entry = "<entry><id>1</id><m:x/></entry>"
  expect read(entry) == "entry[0]: the element \{urn:media}x isn't in the description"
  expect read(entry, :skip) == "(entry: [(id: '1')], extra: [], more: [], title: 'T')"
  expect outcome(feeds(), feed_markup("<title u=''/>"))
    == "title: the attribute u isn't in the description"
}

test "a kept element's text is exact, with one piece for each run" {
  expect read("<m:x>|a| | b<m:y>|</m:y>|<m:y>\n</m:y> </m:x>")
    == "(entry: [], extra: ["
      + "<\{urn:media}x>['a  b', <\{urn:media}y>[], <\{urn:media}y>['\n'], ' ']"
      + "], more: [], title: 'T')"
}

test "only a kept xsi:type is resolved, and xsi:nil is an ordinary attribute" {
  prefix: Str = each("a", "b")
  pet = "<m:pet xmlns:{prefix}='urn:zoo' xsi:type='{prefix}:Dog' xsi:nil='true' ref='a:Cat'/>"
  record = feeds().read(feed_tree("<title>T</title>{pet}<plain xmlns=''/>"))
  expect show(record)
    == "(entry: [], extra: [<\{urn:media}pet \{{xsi}}type=\{urn:zoo}Dog "
      + "\{{xsi}}nil='true' ref='a:Cat'>[], <plain>[]], more: [], title: 'T')"
  expect feeds().read(feeds().write(record)) == record
  expect read("<m:x xsi:nil='maybe'>a</m:x>").contains("nil='maybe'>['a']")
}

test "reading refuses what couldn't be written back, at any depth" {
  expect read("<m:pet xsi:type='q:Dog'/>")
    == `extra[0].attributes[0]: the prefix "q" isn't declared`
  expect read("<m:x/><m:x>a<m:y u='' xsi:type='q:Dog'/></m:x>")
    == `extra[1].children[1].attributes[1]: the prefix "q" isn't declared`
  expect read("<m:1st/>") == `extra[0]: "m:1st" isn't a valid name`
  expect read("<m:x><q:y/></m:x>") == `extra[0].children[0]: the prefix "q" isn't declared`
  expect read("<m:x a*=''/>") == `extra[0].attributes[0]: "a*" isn't a valid name`
  expect read("<m:x xmlns:n='urn:media' m:u='' n:u=''/>")
    == "extra[0].attributes[1]: the attribute \{urn:media}u is repeated"
}

// Returns the refusal for a feed. If it's accepted, it has to read back equal.
fn write_feed(feed: Feed) -> Text {
  refusal(() => {
    root = feeds().write_from(feed)
    expect feeds().read_as<Feed>(root) succeeds
    expect feeds().read_as<Feed>(root) == feed
  })
}

fn write_kept(kept: KeptElement) -> Text { write_feed(Feed { extra: [kept] }) }

test "writing needs a list of kept elements" {
  var record = feeds().read(feed_tree("<title>T</title>"))
  record["extra"] = :list([:record(Record())])
  expect feeds().write(record) fails Error { path: "extra[0]", problem: :expected(:kept_element) }
  record["extra"] = :kept_element(Box.of(KeptElement { name: media("x") }))
  expect feeds().write(record) fails Error { path: "extra", problem: :expected(:list) }
  _ = record.swap_remove("extra")
  expect feeds().write(record) fails Error { path: "extra", problem: :missing }
}

test "writing refuses an element that wouldn't read back" {
  entry = KeptElement { name: atom("entry") }
  expect write_kept(entry)
    == "extra[0]: \{urn:atom}entry is in the description, so it can't be kept"
  expect write_kept(KeptElement { name: media("entry") }) == "accepted"
  expect write_kept(KeptElement { name: media("x"), children: [:element(entry)] }) == "accepted"
  expect write_kept(KeptElement { name: Name { local: "a b" } })
    == `extra[0]: "a b" isn't a valid name`
}

test "writing refuses the same attributes on a feed and on a kept element, apart from xsi:nil" {
  url = text_attribute("", "url", "u")
  (last, reason) = each<(KeptAttribute, Str)>(
    (text_attribute("", "xmlns", "u"), "the attribute xmlns is reserved, so it can't be kept"),
    (url, "the attribute url is repeated"),
    (text_attribute(xsi, "type", "a:Dog"), "expected a name"),
  )

  inner = KeptElement { name: media("y"), attributes: [url, last] }
  expect write_feed(Feed { more: [url, last] }) == "more[1]: {reason}"
  expect write_kept(KeptElement { name: media("x"), children: [:element(inner)] })
    == "extra[0].children[0].attributes[1]: {reason}"

  nil = text_attribute(xsi, "nil", "true")
  expect write_feed(Feed { more: [nil] }).starts_with("more[0]: ")
  expect write_kept(KeptElement { name: media("x"), attributes: [nil] }) == "accepted"
}

test "neighboring texts are joined, and empty ones go" {
  inner = KeptElement { name: atom("y"), children: [:text("")] }
  children: List<KeptNode> = [:text("a"), :text(""), :text(" b"), :element(inner), :text("")]
  root = feeds().write_from(Feed { extra: [KeptElement { name: atom("x"), children }] })
  expect root.children == tree("<feed><title>T</title><x>a b<y/></x></feed>").children
}

fn written_with(before: Text?) -> Text {
  binding = Binding.new(feed_description(OtherChildren { key: "extra", before }))
  root = binding.write(binding.read(feed_tree("<x/><entry><id/></entry><y/><title/>")))
  root.children.map(node => if node is :element(child) { copy child.name } else { "" }).join(" ")
}

test "the kept children are written together, at the place that I choose" {
  expect written_with("title") == "x y title entry"
  expect written_with("entry") == "title x y entry"
  expect written_with(none) == "title entry x y"
  expect written_with("id") fails InvalidDescription { shape: "Feed", flaw: :unknown_child("id") }
}

test "the key for other children clashes as a child's does" {
  key: Text = each("title", "more")
  expect Binding.new(feed_description(OtherChildren { key })) fails InvalidDescription {
    shape: "Feed",
    flaw: :duplicate_key(key),
  }
}

const others = OtherChildren { key: "extra" }

test "a text body can't keep children" {
  expect bind([
    Shape { id: "Price", body: :text("value", :int), other_children: others },
  ]) fails InvalidDescription { shape: "Price", flaw: :text_with_children }
}

test "a null has no content, even if its shape keeps children" {
  inner = ChildField { name: "c", content: :record("R"), occurs: :optional, is_nullable: true }
  binding = bind([Shape { id: "R", children: [inner], other_children: others }])
  expect outcome(binding, "<r xmlns:i='{xsi}'><c i:nil='true'/></r>") == "(c: null, extra: [])"
  expect outcome(binding, "<r xmlns:i='{xsi}'><c i:nil='true'><x/></c></r>")
    == "c: it's null, but has content"

  var record = binding.read(tree("<r/>"))
  record["c"] = :null(copy record)
  expect binding.write(record) fails Error { path: "c.extra", problem: :unknown_field }
}
