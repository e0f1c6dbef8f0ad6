// Makes the lab's pattern, and the one that a sample is matched against. In all of these, `without`
// is the id of the sample to leave out, if any.
import ../share/pattern { DatedRings, Pattern, grew_in, pool, was_narrow_in }
import ./records { Sample }

pub fn pattern_of(samples: [(Text, Sample)], without: Str?) -> Pattern {
  claim is_pattern_of(result, samples, without)

  var pooled = List<DatedRings>()
  for done, (id, sample) in samples {
    invariant every year: Int {
      pooled.count(dated => grew_in(dated, year)) == grown_count(samples[..done], without, year)
        and pooled.count(dated => was_narrow_in(dated, year))
          == narrow_count(samples[..done], without, year)
    }

    if without != id and sample.dated_rings() is some(dated) { pooled.push(dated) }
  }

  pool(pooled)
}

// ## What the claims mean

// Each dated sample that isn't left out counts once in each year that it grew, and nothing else
// counts.
pub spec fn is_pattern_of(pooled: Pattern, samples: [(Text, Sample)], without: Str?) -> Bool {
  every year: Int {
    pooled.at(year).grown == grown_count(samples, without, year)
      and pooled.at(year).narrow == narrow_count(samples, without, year)
  }
}

pub spec fn grown_count(samples: [(Text, Sample)], without: Str?, year: Int) -> Int {
  samples.count(((id, sample)) => {
    without != id and sample.dated_rings() is some(dated) and grew_in(dated, year)
  })
}

pub spec fn narrow_count(samples: [(Text, Sample)], without: Str?, year: Int) -> Int {
  samples.count(((id, sample)) => {
    without != id and sample.dated_rings() is some(dated) and was_narrow_in(dated, year)
  })
}
