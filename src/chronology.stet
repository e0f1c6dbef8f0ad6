// The pooled pattern, and the dated samples that it's made of.
import server/backend { User }
import ../share/pattern { DatedRings, Pattern }
import ./pooling { is_pattern_of, pattern_of }
import ./roles { Role }
import ./state { State, colleague }

pub data PooledSample { key id: Text, code: Text, dated: DatedRings }

// `samples` are in the order of their last rings, latest first.
pub data Chronology {
  pattern: Pattern,
  samples: List<PooledSample>,
  undated_count: Int,
  has_practice_set: Bool,
}

export query current(user: User, db: State) -> Chronology {
  claim succeeds == (user.role >= Role.technician.rank())
  claim if succeeds {
    is_pattern_of(result.pattern, db.sample_rows(), without: none)
  }

  viewer = colleague(user)
  all = db.all_samples(viewer)
  var samples = List<PooledSample>()
  for (id, sample) in all {
    dated = sample.dated_rings() else continue
    samples.push(PooledSample { id, code: sample.label.code, dated })
  }

  samples.sort_by(sample => -sample.dated.last_year)
  Chronology {
    pattern: pattern_of(all, without: none),
    undated_count: all.size - samples.size,
    has_practice_set: db.has_practice_set(viewer),
    samples,
  }
}
