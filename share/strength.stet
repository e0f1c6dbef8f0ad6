// How far a position's matches exceed what luck would give. Unlike the score, it doesn't favour a
// short overlap.
pub type Strength = Decimal(1)

// Of `n` overlapping years, `a` are narrow in the sample, `b` in the pattern, and `m` in both. This
// works on the square of NOTES.md's formula, in whole numbers, so that it rounds down exactly.
pub fn strength(n: Size, a: Size, b: Size, m: Size) -> Strength {
  require a <= n and b <= n
  claim result.units == tenths(n, a, b, m)
  claim is_rounded_down(result.units, n, a, b, m)

  // With 5,000 rings, the square doesn't fit in an Int.
  excess = i128(n) * m - i128(a) * b
  if excess <= 0 { return 0.0 }
  spread = i128(a) * b * (n - a) * (n - b)
  root = Int(100 * excess * excess * n / spread).isqrt()
  proof root_of_quotient(root, 100 * excess * excess * n, spread)
  Strength.units(root)
}

// A strength in tenths, for the claims about positions.
pub spec fn tenths(n: Int, a: Int, b: Int, m: Int) -> Int {
  opaque

  (excess, spread) = (n * m - a * b, a * b * (n - a) * (n - b))
  if excess <= 0 or spread <= 0 { return 0 }
  square = 100 * excess * excess * n / spread
  if 0 <= square <= Int.max_value() { square.isqrt() } else { 0 }
}

// `found` tenths is at most the formula's value, and one more is over it. Both sides are squared,
// so that nothing is rounded.
spec fn is_rounded_down(found: Int, n: Int, a: Int, b: Int, m: Int) -> Bool {
  excess = n * m - a * b
  if excess <= 0 { return found == 0 }
  is_root(found, 100 * excess * excess * n, a * b * (n - a) * (n - b))
}

spec fn is_root(root: Int, top: Int, bottom: Int) -> Bool {
  root >= 0 and root * root * bottom <= top < (root + 1) * (root + 1) * bottom
}

// Rounding a quotient down doesn't change its root's whole part.
proof fn root_of_quotient(root: Int, top: Int, bottom: Int) {
  require root >= 0 and top >= 0 and bottom > 0
  require root * root <= top / bottom < (root + 1) * (root + 1)
  claim is_root(root, top, bottom)

  mul_monotonic(root * root, top / bottom, bottom)
  mul_monotonic(top / bottom + 1, (root + 1) * (root + 1), bottom)
}
