// The positions that a sample is offered, and the definitions that each claim about them goes by.
import ../share/evidence { Evidence }
import ../share/matching {
  Fit, has_each_year_once, is_best_first, is_fit_of, matches_of, mismatches_of, narrow_rings_of,
  narrow_years_of, overlap_of, positions,
}
import ../share/pattern { Pattern }
import ../share/rings { Rings }
import ../share/strength { tenths }
import ../share/verdict { Verdict, firm_position, strongest, verdict }
import ../share/years { Year }
import ./pooling { grown_count, is_pattern_of, narrow_count, pattern_of }
import ./records { Sample }

// ## What a match means
// These go straight from the saved samples to the figures, with no pattern in between.

// The rings of the sample whose id is `id`, tried against all the other `samples`.
pub spec data Trial { samples: [(Text, Sample)], id: Str, rings: [Bool], this_year: Int }

// `offered` has every position that may be offered and no other, each once, and the best first.
pub spec fn Trial.offers(self, offered: [Fit]) -> Bool {
  has_each_year_once(offered)
    and is_best_first(offered)
    and every fit in offered { @may_offer(fit.last_year) and @is_true_fit(fit) }
    and every year: Year {
      if @may_offer(year) {
        any fit in offered { fit.last_year == year }
      }
    }
}

pub spec fn Trial.may_offer(self, last_year: Int) -> Bool {
  last_year <= @this_year and @overlap(last_year) >= 30
}

pub spec fn Trial.is_true_fit(self, fit: Fit) -> Bool {
  fit.overlap == @overlap(fit.last_year)
    and fit.matches == @matches(fit.last_year)
    and fit.mismatches == @mismatches(fit.last_year)
    and fit.strength.units == @strength(fit.last_year)
}

pub spec fn Trial.is_true_evidence(self, saved: Evidence) -> Bool {
  saved.overlap == @overlap(saved.last_year)
    and saved.matches == @matches(saved.last_year)
    and saved.mismatches == @mismatches(saved.last_year)
    and saved.rating is some(rating)
    and rating.strength.units == @strength(saved.last_year)
    and (rating.grounds is :firm) == @is_firm_at(saved.last_year)
}

// It may be offered, and has at least three matches, a strength of at least 5.0, and 1.0 more than
// any other that may be, however few matches that has.
pub spec fn Trial.is_firm_at(self, last_year: Int) -> Bool {
  @may_offer(last_year)
    and @matches(last_year) >= 3
    and @strength(last_year) >= 50
    and every other: Year {
      if other != last_year and @may_offer(other) { @strength(last_year) >= @strength(other) + 10 }
    }
}

pub spec fn Trial.is_firm(self) -> Bool {
  any year: Year { @is_firm_at(year) }
}

pub spec fn Trial.has_verdict(self, given: Verdict) -> Bool {
  has_candidate = any year: Year { @may_offer(year) and @strength(year) >= 40 }
  match given {
    :firm => @is_firm()
    :tentative => not @is_firm() and has_candidate
    :no_match => not @is_firm() and not has_candidate
  }
}

// It may be offered, and none that may be is stronger.
pub spec fn Trial.is_strongest_at(self, last_year: Int) -> Bool {
  @may_offer(last_year) and every other: Year {
    if @may_offer(other) { @strength(last_year) >= @strength(other) }
  }
}

pub spec fn Trial.score(self, last_year: Int) -> Int {
  @matches(last_year) - @mismatches(last_year)
}

// In tenths.
pub spec fn Trial.strength(self, last_year: Int) -> Int {
  tenths(
    @overlap(last_year),
    @narrow_rings(last_year),
    @narrow_years(last_year),
    @matches(last_year),
  )
}

pub spec fn Trial.overlap(self, last_year: Int) -> Int {
  start = last_year - (@rings.size - 1)
  range_list(0, @rings.size).count(ring => @is_covered(start + ring))
}

spec fn Trial.matches(self, last_year: Int) -> Int {
  start = last_year - (@rings.size - 1)
  range_list(0, @rings.size).count(ring => @rings.get(ring) == true and @is_narrow(start + ring))
}

spec fn Trial.mismatches(self, last_year: Int) -> Int {
  start = last_year - (@rings.size - 1)
  range_list(0, @rings.size).count(ring => {
    @is_covered(start + ring) and @rings.get(ring) != @is_narrow(start + ring)
  })
}

spec fn Trial.narrow_rings(self, last_year: Int) -> Int {
  start = last_year - (@rings.size - 1)
  range_list(0, @rings.size).count(ring => @rings.get(ring) == true and @is_covered(start + ring))
}

spec fn Trial.narrow_years(self, last_year: Int) -> Int {
  start = last_year - (@rings.size - 1)
  range_list(0, @rings.size).count(ring => @is_narrow(start + ring))
}

spec fn Trial.is_covered(self, year: Int) -> Bool { grown_count(@samples, @id, year) > 0 }

spec fn Trial.is_narrow(self, year: Int) -> Bool {
  @is_covered(year) and 2 * narrow_count(@samples, @id, year) >= grown_count(@samples, @id, year)
}

// ## Working it out

// Gives the other samples' pattern, and the positions along it.
pub fn match_with_others(
  samples: [(Text, Sample)],
  id: Str,
  rings: Rings,
  this_year: Year,
) -> (Pattern, List<Fit>) {
  spec trial = Trial { samples, id, rings, this_year }
  claim is_pattern_of(result.0, samples, without: id) and trial.offers(result.1)

  others = pattern_of(samples, without: id)
  offered = positions(others, rings, this_year)
  proof positions_are_true(trial, others, rings, this_year)
  (others, offered)
}

// The positions along the other samples' pattern are just those that the trial offers.
pub proof fn positions_are_true(trial: Trial, others: Pattern, rings: Rings, this_year: Year) {
  require is_pattern_of(others, trial.samples, without: trial.id)
  require trial.rings == rings and trial.this_year == this_year
  claim if positions(others, rings, this_year) returns offered { trial.offers(offered) }

  if positions(others, rings, this_year) returns offered {
    prove every fit in offered { trial.is_true_fit(fit) } by { fit_is_true(trial, others, fit) }
    prove every year: Year {
      overlap_of(others, year - (rings.size - 1), rings.size) == trial.overlap(year)
    } by {
      overlap_is_true(trial, others, year)
    }
  }
}

proof fn overlap_is_true(trial: Trial, others: Pattern, last_year: Year) {
  require is_pattern_of(others, trial.samples, without: trial.id) and trial.rings.size <= 5_000
  claim overlap_of(others, last_year - (trial.rings.size - 1), trial.rings.size)
    == trial.overlap(last_year)
}

pub proof fn fit_is_true(trial: Trial, others: Pattern, fit: Fit) {
  require is_pattern_of(others, trial.samples, without: trial.id) and trial.rings.size <= 5_000
  require is_fit_of(fit, others, trial.rings)
  claim trial.is_true_fit(fit)

  (year, n) = (fit.last_year, trial.rings.size)
  start = year - (n - 1)
  overlap_is_true(trial, others, year)
  prove matches_of(others, trial.rings, start, n) == trial.matches(year)
  prove mismatches_of(others, trial.rings, start, n) == trial.mismatches(year)
  prove narrow_rings_of(others, trial.rings, start, n) == trial.narrow_rings(year)
  prove narrow_years_of(others, start, n) == trial.narrow_years(year)
}

// ## Every screen agrees
// Whoever has a trial's positions, on the server or the page, gets its true verdict from them.

pub proof fn strongest_is_true(trial: Trial, offered: [Fit]) {
  require trial.offers(offered)
  claim if strongest(offered) is some(top) {
    trial.is_strongest_at(top.last_year) and top.strength.units == trial.strength(top.last_year)
  } else {
    every year: Year { not trial.may_offer(year) }
  }
}

pub proof fn firm_position_is_true(trial: Trial, offered: [Fit]) {
  require trial.offers(offered)
  claim every year: Year {
    trial.is_firm_at(year) == (firm_position(offered)?.last_year == year)
  }

  claim trial.is_firm() == (firm_position(offered) is not none)

  if firm_position(offered) is some(firm) { prove trial.is_firm_at(firm.last_year) }
}

pub proof fn verdict_is_true(trial: Trial, offered: [Fit]) {
  require trial.offers(offered)
  claim trial.has_verdict(verdict(offered))

  firm_position_is_true(trial, offered)
}

// Nobody is ever told to trust two different dates for one sample.
pub proof fn one_year_is_firm(trial: Trial, one: Year, other: Year) {
  claim if trial.is_firm_at(one) and trial.is_firm_at(other) { one == other }
}

// Nobody is ever told to trust a date that rests on one or two narrow rings, whatever the pattern.
pub proof fn few_narrow_rings_are_never_firm(trial: Trial, offered: [Fit]) {
  require trial.offers(offered)
  require range_list(0, trial.rings.size).count(ring => trial.rings.get(ring) == true) <= 2
  claim verdict(offered) is not :firm
}
