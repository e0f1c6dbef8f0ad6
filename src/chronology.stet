// The pooled pattern, and the dated samples that it's made of.
import server/backend { User }
import ../share/pattern { DatedRings, Pattern, pool }
import ./state { State, colleague }

pub data PooledSample { key id: Text, code: Text, dated: DatedRings }

// `samples` are in the order of their last rings, latest first.
pub data Chronology { pattern: Pattern, samples: List<PooledSample> }

export query current(user: User, db: State) -> Chronology {
  var samples = List<PooledSample>()
  for (id, sample) in db.all_samples(colleague(user)) {
    dated = sample.dated_rings() else continue
    samples.push(PooledSample { id, code: sample.label.code, dated })
  }

  samples.sort_by(sample => -sample.dated.last_year)
  Chronology { pattern: pool(samples.map(sample => sample.dated)), samples }
}
