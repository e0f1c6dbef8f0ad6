// Makes the lab's pattern, and the one that a sample is matched against.
import ../share/pattern { DatedRings, Pattern, grew_in, pool, was_narrow_in }
import ./records { Sample }

pub fn pattern_of(samples: [(Text, Sample)]) -> Pattern {
  claim is_pattern_of(result, samples)

  var pooled = List<DatedRings>()
  for done, (_, sample) in samples {
    invariant every year: Int {
      pooled.count(dated => grew_in(dated, year)) == all_grown(samples[..done], year)
        and pooled.count(dated => was_narrow_in(dated, year)) == all_narrow(samples[..done], year)
    }

    if sample.dated_rings() is some(dated) { pooled.push(dated) }
  }

  pool(pooled)
}

// Each dated sample counts once in each year that it grew, and nothing else counts.
pub spec fn is_pattern_of(pooled: Pattern, samples: [(Text, Sample)]) -> Bool {
  every year: Int {
    pooled.at(year).grown == all_grown(samples, year)
      and pooled.at(year).narrow == all_narrow(samples, year)
  }
}

spec fn all_grown(samples: [(Text, Sample)], year: Int) -> Int {
  samples.count(((_, sample)) => sample.dated_rings() is some(dated) and grew_in(dated, year))
}

spec fn all_narrow(samples: [(Text, Sample)], year: Int) -> Int {
  samples.count(((_, sample)) => sample.dated_rings() is some(dated) and was_narrow_in(dated, year))
}

// The pattern of every dated sample but the one whose id is `id`.
pub fn pattern_without(samples: [(Text, Sample)], id: Str) -> Pattern {
  claim is_pattern_without(result, samples, id)

  var others = List<DatedRings>()
  for done, (other_id, other) in samples {
    invariant every year: Int {
      others.count(dated => grew_in(dated, year)) == others_grown(samples[..done], id, year)
        and others.count(dated => was_narrow_in(dated, year))
          == others_narrow(samples[..done], id, year)
    }

    if other_id != id and other.dated_rings() is some(dated) { others.push(dated) }
  }

  pool(others)
}

pub spec fn is_pattern_without(pooled: Pattern, samples: [(Text, Sample)], id: Str) -> Bool {
  every year: Int {
    pooled.at(year).grown == others_grown(samples, id, year)
      and pooled.at(year).narrow == others_narrow(samples, id, year)
  }
}

pub spec fn others_grown(samples: [(Text, Sample)], id: Str, year: Int) -> Int {
  samples.count(((other_id, other)) => {
    other_id != id and other.dated_rings() is some(dated) and grew_in(dated, year)
  })
}

pub spec fn others_narrow(samples: [(Text, Sample)], id: Str, year: Int) -> Int {
  samples.count(((other_id, other)) => {
    other_id != id and other.dated_rings() is some(dated) and was_narrow_in(dated, year)
  })
}
