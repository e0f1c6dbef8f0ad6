// The lab's samples, as the page lists them.
import fields
import server/backend { User }
import ../share/evidence { Evidence }
import ../share/pattern { first_year }
import ../share/rings { count_narrow }
import ../share/years { span_text }
import ./account
import ./records { Decision, Sample }
import ./state { Colleague, State, colleague }

pub type Standing = undated | declined | known | accepted

pub data SampleRow {
  key id: Text,
  code: Text,
  source: Text,
  species: Text,
  ring_count: Int,
  narrow_count: Int,
  first_year: Int?,
  last_year: Int?,
  years: Text,  // Those two as people write them, for a search.
  standing: Standing,
  reporter: Text,
  revision: Int,  // so that a removal is refused after a change that the rest doesn't show
}

pub SampleRow is fields.Fields

// Gives the newest first.
export query list(user: User, db: State) -> List<SampleRow> {
  viewer = colleague(user)
  db.all_samples(viewer).reversed().map(((id, sample)) => SampleRow(db, viewer, id, sample))
}

export query has_practice_set(user: User, db: State) -> Bool {
  db.has_practice_set(colleague(user))
}

// A decision of the lab head's. If it was to accept a date, `fit` is the Evidence that was saved
// with it, and not a Fit. The field's name is in the calls' replies.
pub data Ruling { by: Text, at: Moment, note: Text, fit: Evidence? }

pub data SampleDetails {
  row: SampleRow,
  notes: Text,
  reported_at: Moment,
  ruling: Ruling?,
  is_practice: Bool,
  may_change: Bool,
  may_decide: Bool,
}

export query one(user: User, db: State, id: Text) -> SampleDetails {
  viewer = colleague(user)
  sample = db.sample(viewer, id)
  SampleDetails {
    row: SampleRow(db, viewer, id, sample),
    notes: sample.label.notes,
    reported_at: sample.reported_at,
    ruling: ruling_on(db, sample),
    is_practice: sample.is_practice,
    may_change: viewer.may_change(sample),
    may_decide: viewer.is_head,
  }
}

fn ruling_on(db: State, sample: Sample) -> Ruling? {
  match sample.dating {
    :accepted(acceptance) => Ruling(db, acceptance.decision, acceptance.fit)
    :declined(decision) => Ruling(db, decision, none)
    :undated | :known(_) => none
  }
}

pub fn Ruling.new(db: State, decision: Decision, evidence: Evidence?) -> Ruling {
  by = account.name_of(db, decision.by_id)
  Ruling { by, at: decision.at, note: decision.note, fit: evidence }
}

pub fn SampleRow.new(db: State, viewer: Colleague, id: Str, sample: Sample) -> SampleRow {
  SampleRow {
    id,
    code: sample.label.code,
    source: sample.label.source,
    species: sample.label.species,
    ring_count: sample.rings.size,
    narrow_count: count_narrow(sample.rings),
    first_year: sample.last_year().map(year => first_year(sample.rings, year)),
    last_year: sample.last_year(),
    years: sample.last_year().map(year => span_text(first_year(sample.rings, year), year)) else "",
    standing: match sample.dating {
      :undated => :undated
      :declined(_) => :declined
      :known(_) => :known
      :accepted(_) => :accepted
    },
    reporter: account.name_of(db, sample.reporter_id),
    revision: db.revision_of(viewer, id),
  }
}
