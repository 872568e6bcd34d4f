// Reads a recipe into plain records, changes it, and writes it back as a tree.

import treebind {
  Attribute, AttributeField, Binding, ChildField, Description, Element, Namespace, Node, Nullable,
  Shape,
}

data Recipe { serves: Int, title: Text, source: Nullable<Text>?, tags: List<Text>, method: Method }
data Method { pieces: List<Piece> }
type Piece = text(Text) | ingredient(Text)

const recipes = Description {
  namespaces: [Namespace { uri: "urn:recipes" }],
  root: "recipe",
  root_shape: "Recipe",
  shapes: [
    Shape {
      id: "Recipe",
      attributes: [AttributeField { name: "serves", scalar: :int }],
      children: [
        ChildField { name: "title", content: :scalar(:text(:collapse)) },
        ChildField { name: "source", occurs: :optional, is_nullable: true },
        ChildField { name: "tag", key: "tags", occurs: :list },
        ChildField { name: "method", content: :record("Method") },
      ],
    },
    Shape {
      id: "Method",
      children: [ChildField { name: "ingredient", occurs: :list_at_least(1) }],
      body: :mixed("pieces", :collapse),
    },
  ],
}

// What a parser would supply. The document's prefixes aren't the description's.
fn parsed_recipe() -> Element {
  nil = Attribute { name: "i:nil", value: "true" }
  Element {
    name: "r:recipe",
    attributes: [
      Attribute { name: "xmlns:r", value: "urn:recipes" },
      Attribute { name: "xmlns:i", value: "http://www.w3.org/2001/XMLSchema-instance" },
      Attribute { name: "serves", value: "2" },
    ],
    children: [
      element("r:title", [:text("\n  Leek\n  soup\n")]),
      :element(Element { name: "r:source", attributes: [nil] }),
      element("r:tag", [:text("winter")]),
      element("r:method", [
        :text("\n  Soften the "),
        element("r:ingredient", [:text("leeks")]),
        :text(" in\n  "),
        element("r:ingredient", [:text("butter")]),
        :text(".\n"),
      ]),
    ],
  }
}

fn element(name: Str, take children: List<Node>) -> Node { :element(Element { name, children }) }

// Prints a tree as an outline. A real program would give it to a serializer.
fn print_tree(root: Element, indent: Str) {
  attributes = root.attributes.map(each => " {each.name}={each.value}").join("")
  Console.print("{indent}{root.name}{attributes}")
  for child in root.children {
    match child {
      :text(text) => Console.print("{indent}  \"{text}\"")
      :element(inner) => print_tree(inner, "{indent}  ")
    }
  }
}

fn main() {
  binding = Binding.new(recipes)
  var recipe = binding.read_as<Recipe>(parsed_recipe())

  source: Str = match recipe.source {
    none => "not given"
    some(:null(_)) => "known to be none"
    some(:value(name)) => name
  }

  Console.print("{recipe.title} has {recipe.tags.size.with_noun("tag", "tags")}.")
  Console.print("Its source is {source}.")

  recipe.tags.push("quick")
  print_tree(binding.write_from(recipe), "")

  // A record that breaks the description is refused.
  recipe.method.pieces = [:text("Order in.")]
  _ = binding.write_from(recipe) catch e { Console.print("Refused: {e}") }
}
