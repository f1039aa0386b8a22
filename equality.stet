// What the proofs need to know about `==` on a board's values.
//
// Stet proves the board's claims again for each type of value. If a longer proof had to take `==`
// apart, its search would grow with the type until it ran out of time. So claims compare values by
// `is_equal`, and code by `are_equal`. The two laws are proved once for the type, and applied
// wherever `is_equal` is. It isn't `opaque`, since a caller's proofs need to get from it to `==`.

// Whether two cells are both empty, or hold equal values. T mustn't be `Exact`, since the prover
// can't relate that `==` to the code's for a type such as `(Int, List<F64>)`.
pub spec fn is_equal<T: Equal + Copy>(a: T?, b: T?) -> Bool {
  claim if a is none or b is none { result == (a is none and b is none) }

  a == b
}

// The contents of a cell that holds a value. Inside an `every`, an `any` or a closure, give
// `is_equal` this, and not the value or `some(value)`. If T is a type such as `Int?`, the prover
// can't show there that those fit `T?`, but it knows that a function's result does.
pub spec fn filled<T: Copy>(value: T) -> T? { some(value) }

pub inline fn are_equal<T: Equal + Copy>(a: read T?, b: read T?) -> Bool {
  claim result == is_equal(a, b)

  // An `==` of two optionals would be a call of its own, for a type such as Text.
  if a is some(first) and b is some(second) { first == second } else { a is none and b is none }
}

// If a release stops in this file, see "Values" in README.md.

proof fn values_are_symmetric<T: Equal + Copy>(a: T, b: T) {
  require a == b
  claim b == a
}

proof fn values_are_transitive<T: Equal + Copy>(a: T, b: T, c: T) {
  require a == b, b == c
  claim a == c
}

proof fn equality_reverses<T: Equal + Copy>(a: T?, b: T?) {
  require is_equal(a, b)
  claim is_equal(b, a)

  // A large type's laws are much quicker to prove of bare values.
  if a is some(first) and b is some(second) { values_are_symmetric(first, second) }
}

proof fn equality_is_symmetric<T: Equal + Copy>(a: T?, b: T?) {
  about is_equal(a, b)
  claim is_equal(a, b) == is_equal(b, a)

  // With both ways in one proof, a large type's search has to go through all of its fields.
  if is_equal(a, b) { equality_reverses(a, b) }

  // The other way is the same.
  if is_equal(b, a) { equality_reverses(b, a) }
}

proof fn equality_is_transitive<T: Equal + Copy>(a: T?, b: T?, c: T?) {
  about is_equal(a, b), is_equal(b, c)
  claim if is_equal(a, b) and is_equal(b, c) { is_equal(a, c) }

  // This law is also quicker to prove of bare values.
  if a is some(first) and b is some(second) and c is some(third) {
    if first == second and second == third { values_are_transitive(first, second, third) }
  }
}
