// Matches a sample against the pattern that the other samples make. For an undated sample that
// proposes a date, and for a dated one it checks the date.
import server/backend { Now, User }
import ../share/matching { Fit, positions }
import ../share/pattern { Pattern }
import ../share/rings { Rings }
import ../share/years { year_of }
import ./pooling { pattern_without }
import ./state { State, colleague }

// `positions` has all that are offered, best first.
pub data Match { rings: Rings, last_year: Int?, pattern: Pattern, positions: List<Fit> }

export query for_sample(user: User, db: State, now: Now, id: Text) -> Match {
  viewer = colleague(user)
  sample = db.sample(viewer, id)
  others = pattern_without(db.all_samples(viewer), id)
  Match {
    positions: positions(others, sample.rings, year_of(now)),
    pattern: others,
    last_year: sample.last_year(),
    rings: sample.rings,
  }
}
