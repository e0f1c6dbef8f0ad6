// How far a position's matches exceed what luck would give. Unlike the score, it doesn't favour a
// short overlap.
pub type Strength = Decimal(1)

// Of `n` overlapping years, `a` are narrow in the sample, `b` in the pattern, and `m` in both. This
// works on the square of NOTES.md's formula, in whole numbers, so that it rounds down exactly.
pub fn strength(n: Size, a: Size, b: Size, m: Size) -> Strength {
  claim result.units == tenths(n, a, b, m)

  // With 5,000 rings, the square doesn't fit in an Int.
  excess = i128(n) * m - i128(a) * b
  if excess <= 0 { return 0.0 }
  spread = i128(a) * b * (n - a) * (n - b)
  Strength.units(Int(100 * excess * excess * n / spread).isqrt())
}

// A strength in tenths, for the claims about positions.
pub spec fn tenths(n: Int, a: Int, b: Int, m: Int) -> Int {
  opaque

  (excess, spread) = (n * m - a * b, a * b * (n - a) * (n - b))
  if excess <= 0 or spread <= 0 or n <= 0 { return 0 }
  (100 * excess * excess * n / spread).isqrt()
}
