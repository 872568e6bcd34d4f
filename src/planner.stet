// Checks a description, and resolves its names and shape ids once for all reads and writes.

part of plan

pub fn Plan.new(description: Description) -> Plan fails InvalidDescription {
  claim if succeeds { plan_follows(description, result) }

  namespaces = description.namespaces
  if not namespaces.all(can_be_written) { fail InvalidDescription { flaw: :invalid_namespaces } }

  declarations = namespaces.map(each => declaration(each.prefix, each.uri))
  outermost = Scope.outermost()
  scope = outermost.enter(declarations) catch _ {
    fail InvalidDescription { flaw: :invalid_namespaces }
  }

  // The scope's declarations are the description's namespaces, one for one.
  prove every at, each in namespaces {
    declarations[at].name == declaring(each.prefix.bytes) and declarations[at].value == each.uri
  }

  prove every at, each in namespaces { declared_prefix(declarations[at]) == each.prefix }

  // The scope gives each prefix one meaning, so no two of the namespaces disagree.
  prove every each in namespaces { scope.context.namespace_of(each.prefix.bytes) == each.uri }

  // This is much quicker to prove here than at the end.
  prove can_be_declared(namespaces)

  var positions = Map<Text, Size>()
  for position, shape in description.shapes {
    if positions.has(shape.id) {
      fail InvalidDescription { shape: shape.id, flaw: :duplicate_shape }
    }

    positions[shape.id] = position
  }

  planner = Planner { scope, positions, shapes: proof_only(description.shapes) }
  layouts = description.shapes.map(shape => {
    planner.layout(shape) catch flaw { fail InvalidDescription { shape: shape.id, flaw } }
  })

  root = planner.element_name(description.root) catch flaw { fail InvalidDescription { flaw } }
  root_layout = planner.position(description.root_shape) catch flaw {
    fail InvalidDescription { flaw }
  }

  max_namespace_size = description.max_namespace_size
  plan = Plan { namespaces, root, root_layout, layouts, max_namespace_size }
  prove plan_follows_in(planner.scope.context, description, plan)
  plan
}

// These declarations go into each tree that's written, so they have to suit any XML 1.0 parser.
fn can_be_written(namespace: Namespace) -> Bool {
  claim if result {
    namespace.prefix.is_empty() or is_name_part(namespace.prefix.bytes)
  }

  if not xml_can_hold(namespace.uri) { return false }
  if namespace.uri == xml_namespace { return namespace.prefix == "xml" }
  namespace.prefix.is_empty() or (is_local_name(namespace.prefix) and not namespace.uri.is_empty())
}

// What the names and shape ids in one description refer to.
type Planner { scope: Scope, positions: Map<Text, Size>, shapes: ProofOnly<List<Shape>> }
  claim every id, at in @positions { has_id(@shapes, at, id) }
  claim @scope.context.namespace_of("xmlns".bytes).is_empty()
  claim every prefix: Text { is_xml_text(@scope.context.namespace_of(prefix.bytes)) }

fn Planner.layout(self, shape: Shape) -> Layout fails Flaw {
  claim if succeeds { layout_follows(@scope.context, @shapes, shape, result) }

  has_children = not shape.children.is_empty() or shape.other_children is not none
  if shape.body is :text(_, _) and has_children { fail :text_with_children }

  attributes = shape.attributes.map(field => @attribute_slot(field))
  children = shape.children.map(field => @child_slot(field))
  if first_repeat(attributes.map(slot => slot.name)) is some(name) { fail :duplicate_name(name) }
  if first_repeat(children.map(slot => slot.name)) is some(name) { fail :duplicate_name(name) }

  var child_keys = children.map(slot => slot.key)
  if shape.other_children is some(other) { child_keys.push(other.key) }
  if first_repeat(child_keys) is some(key) { fail :duplicate_key(key) }

  body_keys: List<Text> = match shape.body {
    :elements => child_keys
    :text(key, _) | :mixed(key, _) => [key]
  }

  var keys = attributes.map(slot => slot.key) + body_keys
  if shape.other_attributes is some(key) { keys.push(key) }
  if first_repeat(keys) is some(key) { fail :duplicate_key(key) }
  Layout {
    attributes,
    children,
    body: shape.body,
    other_attributes: shape.other_attributes,
    other_children: shape.other_children.map(other => other_slot(other, children)),
    keys: Set.of(keys),
  }
}

fn Planner.attribute_slot(self, field: AttributeField) -> AttributeSlot fails Flaw {
  name = @scope.attribute_name(field.name).to_name() catch _ { fail :invalid_name(field.name) }
  is_reserved = field.name == "xmlns" or name == nil_name
  if is_reserved or not is_local_name(name.local) { fail :invalid_name(field.name) }

  // Any other scalar would leave the value's prefix unresolved.
  if name == type_name and field.scalar is not :name { fail :xsi_type_not_a_name }

  key = field.key else name.local
  AttributeSlot { name, key, scalar: field.scalar, is_optional: field.is_optional }
}

fn Planner.child_slot(self, field: ChildField) -> ChildSlot fails Flaw {
  name = @element_name(field.name)
  key = field.key else name.local
  if field.occurs.max() is some(max) and field.occurs.min() > max { fail :impossible_count(key) }

  holds: Holds = match field.content {
    :scalar(scalar) => :scalar(scalar)
    :record(id) => :layout(@position(id))
  }

  ChildSlot { name, key, holds, occurs: field.occurs, is_nullable: field.is_nullable }
}

fn other_slot(other: OtherChildren, children: [ChildSlot]) -> OtherSlot fails Flaw {
  before = other.before else return OtherSlot { key: other.key, place: children.size }
  place = children.find_where(slot => slot.key == before) else fail :unknown_child(before)
  OtherSlot { key: other.key, place }
}

fn Planner.element_name(self, written: Str) -> Name fails Flaw {
  name = @scope.element_name(written).to_name() catch _ { fail :invalid_name(written) }
  if not is_local_name(name.local) { fail :invalid_name(written) }
  name
}

fn Planner.position(self, id: Str) -> Size fails Flaw {
  @positions.get(id) else fail :unknown_shape(id)
}

fn first_repeat<T: Key + Copy>(items: [T]) -> T? {
  claim if result is none {
    every i in 0..items.size {
      every j in 0..i { items[i] != items[j] }
    }
  }

  var seen = Set<T>()
  for item in items {
    if seen.has(item) { return item }
    seen.add(item)
  }

  none
}
