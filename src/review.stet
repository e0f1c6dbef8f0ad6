// What needs the lab's attention: the samples that have no date, and the dates that look wrong.
import fields
import server/backend { Now, User }
import ../share/cross_check { cross_check }
import ../share/matching { positions }
import ../share/years { year_of }
import ./pooling { pattern_without }
import ./state { State, colleague }

// A sample is `reopened` if the pattern has changed since the lab head left it undated.
pub type Stage = waiting | reopened | declined

// The figures are those of its best position. `lead` is how far that's ahead of the next.
pub data UndatedRow {
  key id: Text,
  code: Text,
  source: Text,
  ring_count: Int,
  best_year: Int?,
  overlap: Int?,
  score: Int?,
  lead: Int?,
  stage: Stage,
}

pub UndatedRow is fields.Fields

// Those that are waiting come first, and among them the oldest.
export query undated(user: User, db: State, now: Now) -> List<UndatedRow> {
  all = db.all_samples(colleague(user))
  var rows = List<UndatedRow>()
  for (id, sample) in all {
    stage: Stage = match sample.dating {
      :undated => :waiting
      :declined(decision) if decision.pattern_version == db.pattern_version => :declined
      :declined(_) => :reopened
      :known(_) | :accepted(_) => continue
    }

    offered = positions(pattern_without(all, id), sample.rings, year_of(now))
    best = offered.first()
    rows.push(UndatedRow {
      id,
      code: sample.label.code,
      source: sample.label.source,
      ring_count: sample.rings.size,
      best_year: best.map(fit => Int(fit.last_year)),
      overlap: best.map(fit => Int(fit.overlap)),
      score: best?.score(),
      lead: offered.get(1).map(second => offered[0].score() - second.score()),
      stage,
    })
  }

  rows.sorted_by(row => Int(row.stage))
}

pub data Doubt {
  key id: Text,
  code: Text,
  source: Text,
  own_year: Int,
  own_score: Int,
  best_year: Int,
  best_score: Int,
}

pub Doubt is fields.Fields

pub data Checks { doubts: List<Doubt> = [], holding: Int = 0, unchecked: Int = 0 }

// Matches each dated sample against all the others.
export query checks(user: User, db: State, now: Now) -> Checks {
  all = db.all_samples(colleague(user))
  var found = Checks {}
  for (id, sample) in all {
    year = sample.last_year() else continue
    match cross_check(positions(pattern_without(all, id), sample.rings, year_of(now)), year) {
      :unchecked => found.unchecked += 1
      :holds => found.holding += 1
      :beaten(own, best) => found.doubts.push(Doubt {
        id,
        code: sample.label.code,
        source: sample.label.source,
        own_year: year,
        own_score: own.score(),
        best_year: best.last_year,
        best_score: best.score(),
      })
    }
  }

  found
}
