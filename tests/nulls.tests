import treebind { AttributeField, ChildField, Shape }
import ./helpers { bind, outcome, xsi }

fn read(content: Str) -> Text {
  binding = bind([
    Shape {
      id: "R",
      children: [
        ChildField { name: "note", occurs: :optional, is_nullable: true },
        ChildField { name: "box", content: :record("Box"), occurs: :optional, is_nullable: true },
        ChildField { name: "tag", content: :record("Tag"), occurs: :optional, is_nullable: true },
        ChildField { name: "title", occurs: :optional },
      ],
    },
    Shape { id: "Box" },
    Shape { id: "Tag", attributes: [AttributeField { name: "why" }] },
  ])

  outcome(binding, "<r xmlns:i='{xsi}'>{content}</r>")
}

test "absent, empty and null are three different records" {
  expect read("") == "()"
  expect read("<note/><box/>") == "(box: (), note: '')"
  expect read("<note i:nil='true'/><box i:nil='1'/>") == "(box: null, note: null)"
}

test "they're also different inside a list" {
  item = ChildField { name: "i", occurs: :list, is_nullable: true }
  binding = bind([Shape { id: "R", children: [item] }])
  expect outcome(binding, "<r xmlns:i='{xsi}'><i/><i i:nil='true'/><i>null</i></r>")
    == "(i: ['', null, 'null'])"
}

test "only a true nil in the right namespace means null" {
  expect read("<note i:nil='false'/><title i:nil='0'>x</title>") == "(note: '', title: 'x')"
  expect read("<note xmlns:n='{xsi}' n:nil='true'/>") == "(note: null)"
  expect read("<note nil='true'/>") == "note: the attribute nil isn't in the description"
  expect read("<note xmlns:xsi='urn:a' xsi:nil='true'/>")
    == `note: the attribute {urn:a}nil isn't in the description`
  expect read("<note i:nil='yes'/>") == `note: "yes" isn't true, false, 1 or 0`
  expect read("<note xmlns:n='{xsi}' n:nil='true' i:nil='false'/>")
    == "note: the attribute \{{xsi}}nil is repeated"
}

test "a null keeps its attributes, and needs none" {
  expect read("<tag i:nil='true' why='withheld'/>") == "(tag: null(why: 'withheld'))"
  expect read("<tag i:nil='true'/>") == "(tag: null)"
  expect read("<note i:nil='true' why='x'/>") == "note: the attribute why isn't in the description"
}

test "a null can't hide content" {
  expect read("<note i:nil='true'>\n </note>") == "(note: null)"
  expect read("<note i:nil='true'>{each("x", "<b/>")}</note>") == "note: it's null, but has content"
}

test "a null is refused where it wasn't declared" {
  expect read("<title i:nil='true'/>") == "title: it can't be null"
  expect outcome(bind([Shape { id: "R" }]), "<r xmlns:i='{xsi}' i:nil='true'/>")
    == "it can't be null"
}
