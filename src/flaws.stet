// Why a description was refused.

import ./tree { Name }

// The shape is the id of the one that has the flaw, or "" if the flaw is outside the shapes.
pub data InvalidDescription { shape: Text = "", flaw: Flaw }

pub type Flaw =
  | invalid_namespaces
  | invalid_name(Text)
  | unknown_shape(Text)
  | duplicate_shape
  | duplicate_name(Name)
  | duplicate_key(Text)
  | impossible_count(Text)
  | text_with_children
  | xsi_type_not_a_name
  | unknown_child(Text)

InvalidDescription is Shown {
  fn text(self) -> Text {
    reason = match @flaw {
      :invalid_namespaces => "a prefix is repeated or malformed, or can't have that namespace"
      :invalid_name(name) => "\"{name}\" is malformed or reserved, or its prefix isn't declared"
      :unknown_shape(id) => "no shape has the id \"{id}\""
      :duplicate_shape => "another shape has the same id"
      :duplicate_name(name) => "two fields have the name {name}"
      :duplicate_key(key) => "the key \"{key}\" is already in use"
      :impossible_count(key) => "\"{key}\" has a minimum that's above its maximum"
      :text_with_children => "a text body can't have children, so it should be mixed"
      :xsi_type_not_a_name => "xsi:type has to be a :name"
      :unknown_child(key) => "no child has the key \"{key}\""
    }

    if @shape.is_empty() { reason } else { "shape {@shape}: {reason}" }
  }
}
