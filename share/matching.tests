import ./helpers { dated }
import ./pattern { pool }
import ./rings { parse_rings }

// The years 1901 to 2000, of which 1910, 1923, 1931, 1950 and 1976 are narrow.
fn century() -> Pattern { pool([dated(100, "10, 23, 31, 50, 76", 2000)]) }

fn years_offered(pooled: Pattern, ring_count: Int, this_year: Year = 2100) -> List<Int> {
  positions(pooled, parse_rings(ring_count, ""), this_year).map(fit => Int(fit.last_year)).sorted()
}

test "a sample is placed where its narrow rings fall on the narrow years" {
  // From 1921, these fall on 1923, 1931, 1940 and 1950.
  best = positions(century(), parse_rings(40, "3, 11, 20, 30"), 2100)[0]
  expect best == Fit { last_year: 1960, overlap: 40, matches: 3, mismatches: 1, strength: 5.4 }
}

test "a narrow year that the sample lacks is a mismatch, and a ring off the end is nothing" {
  // From 1891, ring 1 is before the pattern, ring 20 is on 1910, and 1923 has an ordinary ring.
  expect fit_at(century(), parse_rings(40, "1, 20"), 1930)
    == Fit { last_year: 1930, overlap: 30, matches: 1, mismatches: 1, strength: 3.8 }
}

test "thirty overlapping years are enough at either end, and twenty-nine aren't" {
  expect years_offered(century(), 40) == List.filled_by(81, i => 1930 + i)
  expect years_offered(century(), 30).size == 71
  expect years_offered(century(), 29).is_empty()
  expect years_offered(pool([]), 40).is_empty()
}

test "the years in a gap don't overlap" {
  // These cover 1901 to 1915, and 1926 to 1940.
  gapped = pool([dated(15, "", 1915), dated(15, "", 1940)])
  expect years_offered(gapped, 40) == [1940]
  expect years_offered(gapped, 39).is_empty()
}

test "no position is in the future" {
  expect years_offered(century(), 40, this_year: 2003).last() == 2003
}

test "equal scores are listed by the longer overlap, and then by the later year" {
  tied = positions(pool([dated(32, "", 2000)]), parse_rings(31, ""), 2100)
  expect tied.map(fit => Int(fit.last_year)) == [2000, 1999, 2001, 1998]
}
