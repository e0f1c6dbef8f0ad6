import ./helpers { offer }

fn verdict_of(strengths: [Strength]) -> Verdict { verdict(offer(strengths)) }

test verdict_of {
  [5.0]           => :firm
  [4.0, 5.0, 4.0] => :firm
  [4.0, 5.0, 4.1] => :tentative
  [9.0, 9.0]      => :tentative
  [4.9]           => :tentative
  [0.0, 4.0]      => :tentative
  [3.9]           => :no_match
  []              => :no_match
}

test "a position with too few matches is never firm, but is still a rival" {
  (sparse, rich) = (Fit { last_year: 1800, matches: 2 }, Fit { last_year: 1900, matches: 9 })
  expect verdict([Fit { ..sparse, strength: 9.0 }]) is :tentative
  (sparse_strength, expected) =
    each<(Strength, Verdict)>((5.0, :firm), (5.1, :tentative), (9.0, :tentative))
  expect verdict([Fit { ..rich, strength: 6.0 }, Fit { ..sparse, strength: sparse_strength }])
    == expected
}

test "a match that falls short in several ways is given the first, and its first rival" {
  sparse = offer([3.9, 4.9, 5.5, 5.5, 6.0, 9.0]).map(fit => Fit { ..fit, matches: 2 })
  expect assess(sparse[..1]) == :may_be_luck(sparse[0])
  expect assess(sparse[..2]) == :too_weak(sparse[1])
  expect assess(sparse[..4]) == :too_close(sparse[2], sparse[3])
  expect assess(sparse[..5]) == :too_close(sparse[4], sparse[2])
  expect assess(sparse) == :too_few_matches(sparse[5])
}

test "the firm position needn't be the best" {
  expect firm_position(offer([0.0, 4.5, 5.9]))?.last_year == 1902
}

test "equal strengths keep their order" {
  offered = offer([2.0, 3.0, 2.0, 3.0])
  expect strongest_first(offered).map(fit => Int(fit.last_year)) == [1901, 1903, 1900, 1902]
  expect strongest(offered)?.last_year == 1901
}
