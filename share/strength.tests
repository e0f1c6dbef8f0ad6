test strength {
  30, 8, 7, 7                => 5.0
  30, 6, 7, 6                => 4.9  // from 4.96
  30, 4, 7, 4                => 3.8
  36, 7, 7, 7                => 6.0   // exactly
  5_000, 2_500, 2_500, 2_500 => 70.7  // the largest square that there can be
}

test "a fit that's no better than luck has no strength" {
  (a, b, m) = each((0, 7, 0), (30, 7, 7), (7, 0, 0), (7, 30, 7), (10, 6, 2), (10, 6, 1))
  expect strength(30, a, b, m) == 0.0
}

// A perfect fit's strength is the root of its overlap, which floats may put just under a tenth.
test "a strength that's exactly a tenth isn't rounded down to the one below" {
  for root in 6..=70 {
    for narrow in 1..root * root {
      expect strength(root * root, narrow, narrow, narrow) == Strength(root)
    }
  }
}
