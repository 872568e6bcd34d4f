import random
import treebind { Binding, IndentWidth }
import ./indenting_model { model_indented }
import ./samples { any_description, any_document }

test "a document reads as the record that it means, however it's spelled" (seed: u64) {
  var rng = random.new(seed)
  description = any_description(edit rng)
  binding = Binding.new(description)
  for _ in 0..5 {
    (root, record) = any_document(edit rng, description)
    expect binding.read(root) == record
    expect binding.read(root, :skip) == record
  }
}

test "a record that fits is written, and reads back the same" (seed: u64) {
  var rng = random.new(seed)
  description = any_description(edit rng)
  binding = Binding.new(description)
  for _ in 0..5 {
    (_, record) = any_document(edit rng, description)
    expect binding.read(binding.write(record)) == record
  }
}

test "a width indents as far down as it can without changing the record" (
  seed: u64,
  width: IndentWidth,
) {
  var rng = random.new(seed)
  description = any_description(edit rng)
  binding = Binding.new(description)
  for _ in 0..5 {
    (_, record) = any_document(edit rng, description)
    root = binding.write(record, width)
    expect binding.read(root) == record
    expect root == model_indented(binding, binding.write(record), width)
  }
}
