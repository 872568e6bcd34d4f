// Says what a child's `occurs` asks for.

import ../description { Occurs }
import ../value { Value }

// Whether a child may occur this many times.
pub spec fn allows(occurs: Occurs, count: Int) -> Bool {
  match occurs {
    :once => count == 1
    :optional => count <= 1
    :list => true
    :list_at_least(min) => count >= min
    :list_between(min, max) => min <= count <= max
  }
}

// Whether a field is what its declaration asks for. The field is none if the record lacks it.
pub spec fn is_as_declared(occurs: Occurs, field: Value?) -> Bool {
  match occurs {
    :once => field is some(value) and value is not :list(_)
    :optional => field is not some(:list(_))
    :list | :list_at_least(_) | :list_between(_, _) =>
      field is some(:list(items)) and allows(occurs, items.size)
  }
}
