// A description that has been checked, in the form that reading and writing use.

part planner

import ./characters { xml_can_hold }
import ./description {
  AttributeField, Body, ChildField, Description, Namespace, Occurs, OtherChildren, Shape,
}
import ./flaws { Flaw, InvalidDescription }
import ./prefixes { can_be_declared }
import ./scalar { Scalar }
import ./scope { Scope, declaration, declared_prefix, nil_name, type_name, xml_namespace }
import ./spec/names { can_name_attribute, declaring, is_name_part }
import ./spec/planning { has_id, layout_follows, plan_follows, plan_follows_in }
import ./spec/slots { attributes_differ, children_differ, is_key_of, other_key_is_free }
import ./spec/xml_text { is_xml_name, is_xml_text }
import ./tree { Name, is_local_name }

pub type Plan {
  pub readonly namespaces: List<Namespace>,
  pub readonly root: Name,
  pub readonly root_layout: Size,
  pub readonly layouts: List<Layout>,
  pub readonly max_namespace_size: Size,
}
  claim can_be_declared(@namespaces) and is_name_part(@root.local.bytes) and is_xml_name(@root)

// A shape that has been checked. Its fields become slots.
pub type Layout {
  pub readonly attributes: List<AttributeSlot>,
  pub readonly children: List<ChildSlot>,
  pub readonly body: Body,
  pub readonly other_attributes: Text?,
  pub readonly other_children: OtherSlot?,
  pub readonly keys: Set<Text>,  // Every key that a record with this layout can have.
}
  claim every key in @keys {
    @other_attributes == key or is_key_of(@attributes, @children, @other_children, @body, key)
  }
  // No field can overwrite another.
  claim attributes_differ(@attributes)
  claim children_differ(@children)
  claim if @body is :elements {
    every child in @children {
      every attribute in @attributes { child.key != attribute.key }
    }
  }
  claim if @body is :text(key, _) | :mixed(key, _) {
    every attribute in @attributes { attribute.key != key }
  }
  claim if @other_attributes is some(key) {
    not is_key_of(@attributes, @children, @other_children, @body, key)
  }
  claim other_key_is_free(@children, @other_children)
  claim if @other_children is some(other) {
    other.place <= @children.size
      and (@body is not :elements or every attribute in @attributes { attribute.key != other.key })
  }

pub type AttributeSlot {
  pub readonly name: Name,
  pub readonly key: Text,
  pub readonly scalar: Scalar,
  pub readonly is_optional: Bool,
}
  claim can_name_attribute(@name) and is_xml_name(@name) and @name != nil_name
  claim if @name == type_name { @scalar is :name }

pub type ChildSlot {
  pub readonly name: Name,
  pub readonly key: Text,
  pub readonly holds: Holds,
  pub readonly occurs: Occurs,
  pub readonly is_nullable: Bool,
}
  claim is_name_part(@name.local.bytes) and is_xml_name(@name)

// The place is the number of child slots that are written before the kept children.
pub data OtherSlot { key: Text, place: Size }

pub type Holds = scalar(Scalar) | layout(Size)

// Returns the slots for the attributes that a child in this slot may have.
pub fn ChildSlot.attributes_in(self, layouts: [Layout]) -> [AttributeSlot] {
  from layouts

  match @holds {
    :layout(at) => layouts[at].attributes
    :scalar(_) => []
  }
}

// Returns the key under which a child in this slot keeps its other attributes, if it does.
pub fn ChildSlot.other_attributes_in(self, layouts: [Layout]) -> Text? {
  if @holds is :layout(at) { layouts[at].other_attributes } else { none }
}

// Returns the part of an error's path that leads to one of this slot's children.
pub fn ChildSlot.step(self, index: Size) -> Text {
  if @occurs.is_list() { "{@key}[{index}]" } else { @key }
}
