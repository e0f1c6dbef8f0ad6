// Matches a sample against the pattern that the other samples make. For an undated sample that
// proposes a date, and for a dated one it checks the date.
import server/backend { Now, User }
import ../share/matching { Fit, is_fit_of, positions }
import ../share/pattern { Pattern }
import ../share/rings { Rings }
import ../share/years { year_of }
import ./pooling { is_pattern_without, pattern_without }
import ./records { Sample }
import ./state { State, colleague }

// All that a match depends on. A decision sends this back, and is refused if it's out of date.
pub data Basis { sample_id: Text, rings: Rings, pattern_version: Int }

pub fn Basis.new(db: State, id: Str, sample: Sample) -> Basis {
  Basis { sample_id: id, rings: sample.rings, pattern_version: db.pattern_version }
}

// `positions` has all that are offered, best first.
pub data Match { basis: Basis, last_year: Int?, pattern: Pattern, positions: List<Fit> }

export query for_sample(user: User, db: State, now: Now, id: Text) -> Match {
  // The pattern that's sent is that of the other saved samples, and each position is a fit with it.
  claim if succeeds {
    is_pattern_without(result.pattern, db.sample_rows(), id) and every fit in result.positions {
      fit.overlap >= 30 and is_fit_of(fit, result.pattern, result.basis.rings)
    }
  }

  claim if succeeds {
    db.sample_row(id)?.rings == result.basis.rings
      and result.basis.pattern_version == db.pattern_version
  }

  viewer = colleague(user)
  sample = db.sample(viewer, id)
  others = pattern_without(db.all_samples(viewer), id)
  Match {
    positions: positions(others, sample.rings, year_of(now)),
    pattern: others,
    last_year: sample.last_year(),
    basis: Basis(db, id, sample),
  }
}
