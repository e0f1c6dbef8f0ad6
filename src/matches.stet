// Matches a sample against the pattern that the other samples make. For an undated sample that
// proposes a date, and for a dated one it checks the date.
import fields
import server/backend { Now, User }
import ../share/matching { Fit }
import ../share/pattern { Pattern }
import ../share/rings { Rings }
import ../share/strength { Strength }
import ../share/years { Year, year_of }
import ./offers { Trial, match_with_others }
import ./pooling { is_pattern_of }
import ./records { Sample }
import ./roles { Role }
import ./state { State, colleague }

// All that a match depends on. A decision sends this back, and is refused if it's out of date.
pub data Basis { sample_id: Text, rings: Rings, rings_version: Int, pattern_version: Int }

pub fn Basis.new(db: State, id: Str, sample: Sample) -> Basis {
  Basis {
    sample_id: id,
    rings: sample.rings,
    rings_version: sample.rings_version,
    pattern_version: db.pattern_version,
  }
}

// A sample's firm position, with the code that it's shown under and the versions that it was found
// from. Unlike a Basis it leaves out the rings, which would make a list of these several times as
// large.
pub data FirmMatch {
  sample_id: Text,
  code: Text,
  rings_version: Int,
  pattern_version: Int,
  last_year: Year,
  strength: Strength,
}

pub FirmMatch is fields.Fields

// `positions` has all that are offered, best first.
pub data Match { basis: Basis, last_year: Int?, pattern: Pattern, positions: List<Fit> }

// One sample's rings against the others that are saved.
pub spec fn trial_of(db: State, id: Str, rings: [Bool], now: Moment) -> Trial {
  Trial { samples: db.sample_rows(), id, rings, this_year: year_of(now) }
}

export query for_sample(user: User, db: State, now: Now, id: Text) -> Match {
  claim succeeds == (user.role >= Role.technician.rank() and db.sample_row(id) is not none)
  claim if succeeds {
    db.sample_row(id) is some(sample)
      and result.basis.sample_id == id
      and result.basis.rings == sample.rings
      and result.basis.rings_version == sample.rings_version
      and result.basis.pattern_version == db.pattern_version
      and result.last_year == sample.last_year()
  }

  claim if succeeds {
    is_pattern_of(result.pattern, db.sample_rows(), without: id)
      and trial_of(db, id, result.basis.rings, now).offers(result.positions)
  }

  viewer = colleague(user)
  sample = db.sample(viewer, id)
  (pattern, positions) = match_with_others(db.all_samples(viewer), id, sample.rings, year_of(now))
  Match { basis: Basis(db, id, sample), last_year: sample.last_year(), pattern, positions }
}
