#!/bin/sh
# A program that asks for a width outside 0 to 8 doesn't compile.
mkdir -p tmp
trap 'rm -f tmp/misuse.stet' EXIT

for call in 'write(Record(), indent: 9)' 'write_from(Nothing {}, indent: -1)'; do
  cat > tmp/misuse.stet <<END
import treebind { Binding, Description, Record, Shape }
data Nothing {}
fn main() {
  binding = Binding.new(Description { root: "r", root_shape: "R", shapes: [Shape { id: "R" }] })
  _ = binding.$call
}
END
  if ! stet check tmp/misuse.stet 2>&1 | grep -q 'literal-range.*IndentWidth'; then
    echo "$call wasn't refused for its width"
    exit 1
  fi
done
