import random
import treebind { Binding }
import ./samples { any_description, any_document }

test "a document reads as the record that it means, however it's spelled" (seed: u64) {
  var rng = random.new(seed)
  description = any_description(edit rng)
  binding = Binding.new(description)
  for _ in 0..5 {
    (root, record) = any_document(edit rng, description)
    expect binding.read(root) == record
    expect binding.read(root, :skip) == record
  }
}

test "a record that fits is written, and reads back the same" (seed: u64) {
  var rng = random.new(seed)
  description = any_description(edit rng)
  binding = Binding.new(description)
  for _ in 0..5 {
    (_, record) = any_document(edit rng, description)
    expect binding.read(binding.write(record)) == record
  }
}
