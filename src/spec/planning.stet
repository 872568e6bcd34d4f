// Says when a plan is the user's description with its names and shape ids resolved. The other
// claims are about the plan, so this is what ties them to what the user wrote.

import ../description { AttributeField, ChildField, Description, Namespace, OtherChildren, Shape }
import ../plan { AttributeSlot, ChildSlot, Layout, Plan }
import ./names { Context, declaring }

pub spec fn plan_follows(description: Description, plan: Plan) -> Bool {
  any context: Context { plan_follows_in(context, description, plan) }
}

// The context has to declare the description's namespaces, and no others.
pub spec fn plan_follows_in(context: Context, description: Description, plan: Plan) -> Bool {
  shapes = description.shapes
  declares_just(context, description.namespaces)
    and plan.namespaces == description.namespaces
    and plan.max_namespace_size == description.max_namespace_size
    and context.spells_element(description.root.bytes, plan.root)
    and has_id(shapes, plan.root_layout, description.root_shape)
    and plan.layouts.size == shapes.size
    and every at, shape in shapes { layout_follows(context, shapes, shape, plan.layouts[at]) }
}

spec fn declares_just(context: Context, namespaces: [Namespace]) -> Bool {
  context.declarations.size == namespaces.size and every at, attribute in context.declarations {
    attribute.name == declaring(namespaces[at].prefix.bytes)
      and attribute.value == namespaces[at].uri
  }
}

pub spec fn has_id(shapes: [Shape], at: Int, id: Str) -> Bool {
  shapes.get(at) is some(shape) and shape.id == id
}

pub spec fn layout_follows(
  context: Context,
  shapes: [Shape],
  shape: Shape,
  layout: Layout,
) -> Bool {
  layout.body == shape.body
    and layout.other_attributes == shape.other_attributes
    and others_follow(shape.other_children, layout)
    and layout.attributes.size == shape.attributes.size
    and layout.children.size == shape.children.size
    and every at, field in shape.attributes {
      attribute_follows(context, field, layout.attributes[at])
    }
    and every at, field in shape.children {
      child_follows(context, shapes, field, layout.children[at])
    }
}

spec fn others_follow(given: OtherChildren?, layout: Layout) -> Bool {
  other = given else return layout.other_children is none
  layout.other_children is some(slot) and slot.key == other.key and match other.before {
    none => slot.place == layout.children.size
    some(key) => layout.children.get(slot.place) is some(next) and next.key == key
  }
}

spec fn attribute_follows(context: Context, field: AttributeField, slot: AttributeSlot) -> Bool {
  context.spells_attribute(field.name.bytes, slot.name)
    and slot.key == (field.key else slot.name.local)
    and slot.scalar == field.scalar
    and slot.is_optional == field.is_optional
}

spec fn child_follows(
  context: Context,
  shapes: [Shape],
  field: ChildField,
  slot: ChildSlot,
) -> Bool {
  context.spells_element(field.name.bytes, slot.name)
    and slot.key == (field.key else slot.name.local)
    and slot.occurs == field.occurs
    and slot.is_nullable == field.is_nullable
    and match field.content {
      :scalar(scalar) => slot.holds == :scalar(scalar)
      :record(id) => slot.holds is :layout(at) and has_id(shapes, at, id)
    }
}
