// The regional pattern: for each year, how many dated samples grew in it, and how many were narrow.
import ./rings { Rings, max_rings }
import ./years { Year, earliest_year }

// A sample's first ring may be earlier than any last ring.
pub type RingYear = Int where earliest_year - max_rings < it <= 9_999

pub data DatedRings { rings: Rings, last_year: Year }

pub fn first_year(rings: Rings, last_year: Year) -> Int { last_year - rings.size + 1 }

pub data Tally { grown: Size = 0, narrow: Size = 0 }

// What the pattern says of a year. It's `unknown` if no dated sample grew in it.
pub type Signal = unknown | ordinary | narrow

pub fn Tally.signal(self) -> Signal {
  claim (result is :unknown) == (@grown == 0)
  claim (result is :narrow) == (@grown > 0 and @narrow >= @grown - @narrow)

  if @grown == 0 { :unknown } else if 2 * @narrow >= @grown { :narrow } else { :ordinary }
}

// This rounds down, so that it's only 50 or more for a narrow year.
pub fn Tally.percent(self) -> Int {
  claim if @grown > 0 { result * @grown <= 100 * @narrow < (result + 1) * @grown }
  claim (result >= 50) == (@signal() is :narrow)

  if @grown == 0 { 0 } else { @narrow * 100 / @grown }
}

// It has a tally for each year from the first that a sample covers to the last.
pub data Pattern { first_year: RingYear = 1, tallies: List<Tally> = [] }

pub fn Pattern.last_year(self) -> Int { @first_year + @tallies.size - 1 }

pub fn Pattern.at(self, year: Int) -> Tally {
  // The claims about a pattern read it through this, and the charts read its tallies.
  claim result == (@tallies.get(year - @first_year) else Tally {})

  if @first_year <= year <= @last_year() { @tallies[year - @first_year] } else { Tally {} }
}

pub fn Pattern.count_years(self, signal: Signal) -> Int {
  @tallies.count(tally => tally.signal() == signal)
}

// These count back from the last ring, and share nothing with the code that they check.
pub spec fn grew_in(sample: DatedRings, year: Int) -> Bool {
  0 <= sample.last_year - year < sample.rings.size
}

pub spec fn was_narrow_in(sample: DatedRings, year: Int) -> Bool {
  grew_in(sample, year) and sample.rings[sample.rings.size - 1 - (sample.last_year - year)]
}

pub fn pool(samples: [DatedRings]) -> Pattern {
  claim every year: Int {
    result.at(year).grown == samples.count(sample => grew_in(sample, year))
      and result.at(year).narrow == samples.count(sample => was_narrow_in(sample, year))
  }

  first = samples.map(sample => first_year(sample.rings, sample.last_year)).min()
    else return Pattern {}
  last = samples.map(sample => sample.last_year).max() else return Pattern {}
  var pattern = Pattern { first_year: first, tallies: List.filled(last - first + 1, Tally {}) }
  for done, sample in samples {
    invariant pattern.first_year == first and pattern.tallies.size == last - first + 1
    invariant every year: Int {
      pattern.at(year).grown == samples[..done].count(earlier => grew_in(earlier, year))
        and pattern.at(year).narrow
          == samples[..done].count(earlier => was_narrow_in(earlier, year))
    }

    pattern.add(sample)
  }

  pattern
}

fn Pattern.add(edit self, sample: DatedRings) {
  proved require @first_year <= first_year(sample.rings, sample.last_year)
  proved require sample.last_year <= @last_year()
  claim @first_year == old @first_year and @tallies.size == (old @tallies).size
  claim every year: Int {
    @at(year).grown == (old self).at(year).grown + Int(grew_in(sample, year))
      and @at(year).narrow == (old self).at(year).narrow + Int(was_narrow_in(sample, year))
  }

  start = first_year(sample.rings, sample.last_year) - @first_year
  for index, is_narrow in sample.rings {
    invariant @first_year == old @first_year and @tallies.size == (old @tallies).size
    invariant every i in 0..@tallies.size {
      is_done = start <= i < start + index
      @tallies[i].grown == (old @tallies)[i].grown + Int(is_done)
        and @tallies[i].narrow
          == (old @tallies)[i].narrow + Int(is_done and sample.rings[i - start])
    }

    edit tally = @tallies[start + index]
    tally.grown += 1
    if is_narrow { tally.narrow += 1 }
  }
}
