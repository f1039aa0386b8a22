// What the proofs need to know about `==` on a board's values.
//
// Stet proves the board's claims again for each type of value. On a type such as a Set or a list of
// floats, it can't work out the laws of `==` in the middle of a longer proof. So claims compare
// values by `is_equal`, and its two laws are proved once for the type, and applied wherever it is.

// Whether two cells are both empty, or hold equal values.
pub spec fn is_equal<T: Equal + Copy>(a: T?, b: T?) -> Bool {
  claim if a is none or b is none { result == (a is none and b is none) }

  a == b
}

// If a release stops at either of these, see "Values" in README.md.

proof fn equality_is_symmetric<T: Equal + Copy>(a: T?, b: T?) {
  about is_equal(a, b)
  claim is_equal(a, b) == is_equal(b, a)
}

proof fn equality_is_transitive<T: Equal + Copy>(a: T?, b: T?, c: T?) {
  about is_equal(a, b), is_equal(b, c)
  claim if is_equal(a, b) and is_equal(b, c) { is_equal(a, c) }
}
