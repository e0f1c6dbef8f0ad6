// Slides a sample along the pattern, and scores each position. A position is known by the year that
// it gives the sample's last ring.
import ./pattern { Pattern, Signal, first_year }
import ./rings { Rings }
import ./strength { Strength, strength, tenths }
import ./years { Year, earliest_year }

pub const least_overlap = 30

// How one ring compares with the year that it lies on.
pub type Agreement = uncovered | neutral | matched | narrow_in_sample | narrow_in_pattern

pub table agreement(is_narrow: Bool, signal: Signal) -> Agreement {
  _     | :unknown  => :uncovered
  true  | :narrow   => :matched
  true  | :ordinary => :narrow_in_sample
  false | :narrow   => :narrow_in_pattern
  false | :ordinary => :neutral
}

pub data Fit {
  last_year: Year,
  overlap: Size = 0,
  matches: Size = 0,
  mismatches: Size = 0,
  strength: Strength = 0.0,
}

pub fn Fit.score(self) -> Int { @matches - @mismatches }

pub fn score_text(score: Int) -> Text {
  if score > 0 { "+{score}" } else if score < 0 { "−{-score}" } else { "0" }
}

// The plain meaning of a fit's figures, which shares nothing with `agreement`. Each counts
// among the first `n` rings, when the innermost lies on the year `start`.
pub spec fn overlap_of(pooled: Pattern, start: Int, n: Int) -> Int {
  range_list(0, n).count(ring => is_covered(pooled, start + ring))
}

pub spec fn matches_of(pooled: Pattern, rings: [Bool], start: Int, n: Int) -> Int {
  range_list(0, n).count(ring => rings.get(ring) == true and is_narrow_year(pooled, start + ring))
}

pub spec fn mismatches_of(pooled: Pattern, rings: [Bool], start: Int, n: Int) -> Int {
  range_list(0, n).count(ring => {
    is_covered(pooled, start + ring) and rings.get(ring) != is_narrow_year(pooled, start + ring)
  })
}

pub spec fn narrow_rings_of(pooled: Pattern, rings: [Bool], start: Int, n: Int) -> Int {
  range_list(0, n).count(ring => rings.get(ring) == true and is_covered(pooled, start + ring))
}

pub spec fn narrow_years_of(pooled: Pattern, start: Int, n: Int) -> Int {
  range_list(0, n).count(ring => is_narrow_year(pooled, start + ring))
}

spec fn is_covered(pooled: Pattern, year: Int) -> Bool {
  pooled.tallies.get(year - pooled.first_year) is some(tally) and tally.grown > 0
}

spec fn is_narrow_year(pooled: Pattern, year: Int) -> Bool {
  pooled.tallies.get(year - pooled.first_year) is some(tally)
    and 0 < tally.grown <= 2 * tally.narrow
}

pub spec fn is_fit_of(fit: Fit, pooled: Pattern, rings: [Bool]) -> Bool {
  start = fit.last_year - (rings.size - 1)
  fit.overlap == overlap_of(pooled, start, rings.size)
    and fit.matches == matches_of(pooled, rings, start, rings.size)
    and fit.mismatches == mismatches_of(pooled, rings, start, rings.size)
    and fit.strength.units == tenths(
      fit.overlap,
      narrow_rings_of(pooled, rings, start, rings.size),
      narrow_years_of(pooled, start, rings.size),
      fit.matches,
    )
}

pub fn fit_at(pooled: Pattern, rings: Rings, last_year: Year) -> Fit {
  claim result.last_year == last_year and is_fit_of(result, pooled, rings)

  start = first_year(rings, last_year)
  var fit = Fit { last_year }, narrow_rings = 0, narrow_years = 0
  for ring, is_narrow in rings {
    invariant fit.last_year == last_year and fit.overlap == overlap_of(pooled, start, ring)
    invariant fit.matches == matches_of(pooled, rings, start, ring)
    invariant fit.mismatches == mismatches_of(pooled, rings, start, ring)
    invariant narrow_rings == narrow_rings_of(pooled, rings, start, ring)
    invariant narrow_years == narrow_years_of(pooled, start, ring)

    outcome = agreement(is_narrow, pooled.at(start + ring).signal())
    if outcome is not :uncovered { fit.overlap += 1 }
    if outcome is :matched { fit.matches += 1 }
    if outcome is :narrow_in_sample | :narrow_in_pattern { fit.mismatches += 1 }
    if outcome is :matched | :narrow_in_sample { narrow_rings += 1 }
    if outcome is :matched | :narrow_in_pattern { narrow_years += 1 }
  }

  fit.strength = strength(fit.overlap, narrow_rings, narrow_years, fit.matches)
  fit
}

// Equal scores go by the longer overlap, and then by the later year.
pub spec fn ranks_above(a: Fit, b: Fit) -> Bool {
  lead = (a.matches - a.mismatches) - (b.matches - b.mismatches)
  if lead != 0 { return lead > 0 }
  if a.overlap != b.overlap { a.overlap > b.overlap } else { a.last_year > b.last_year }
}

pub spec fn is_best_first(offered: [Fit]) -> Bool {
  every j in 0..offered.size {
    every i in 0..j { ranks_above(offered[i], offered[j]) }
  }
}

pub spec fn has_each_year_once(offered: [Fit]) -> Bool {
  every j in 0..offered.size {
    every i in 0..j { offered[i].last_year != offered[j].last_year }
  }
}

// Every position that may be offered, best first. None puts a ring after `this_year`.
pub fn positions(pooled: Pattern, rings: Rings, this_year: Year) -> List<Fit> {
  claim every fit in result { fit.overlap >= 30 and fit.last_year <= this_year }
  claim every fit in result { is_fit_of(fit, pooled, rings) }
  claim every year: Year {
    if year <= this_year and overlap_of(pooled, year - (rings.size - 1), rings.size) >= 30 {
      any fit in result { fit.last_year == year }
    }
  }

  claim has_each_year_once(result) and is_best_first(result)

  // Outside these years, the sample doesn't touch the pattern at all.
  from = max(pooled.first_year, earliest_year)
  through = min(pooled.last_year() + rings.size - 1, this_year)
  var found = List<Fit>()
  for year in from..=through {
    invariant every fit in found { fit.last_year < year }
    invariant has_each_year_once(found)

    fit = fit_at(pooled, rings, year)
    if fit.overlap >= least_overlap { found.push(fit) }
  }

  found.sort_by(fit => (-fit.score(), -fit.overlap, -fit.last_year))
  found
}
