// The lab's samples, as the page lists them.
import fields
import server/backend { User }
import ../share/pattern { first_year }
import ../share/rings { count_narrow }
import ./account
import ./records { Sample }
import ./state { State, colleague }

pub type Standing = undated | known | accepted

pub data SampleRow {
  key id: Text,
  code: Text,
  source: Text,
  species: Text,
  ring_count: Int,
  narrow_count: Int,
  first_year: Int?,
  last_year: Int?,
  standing: Standing,
  reporter: Text,
}

pub SampleRow is fields.Fields

// Gives the newest first.
export query list(user: User, db: State) -> List<SampleRow> {
  db.all_samples(colleague(user)).reversed().map(((id, sample)) => row_for(db, id, sample))
}

pub data SampleDetails { row: SampleRow, notes: Text, reported_at: Moment }

export query one(user: User, db: State, id: Text) -> SampleDetails {
  sample = db.sample(colleague(user), id)
  SampleDetails {
    row: row_for(db, id, sample),
    notes: sample.label.notes,
    reported_at: sample.reported_at,
  }
}

fn row_for(db: State, id: Str, sample: Sample) -> SampleRow {
  SampleRow {
    id,
    code: sample.label.code,
    source: sample.label.source,
    species: sample.label.species,
    ring_count: sample.rings.size,
    narrow_count: count_narrow(sample.rings),
    first_year: sample.last_year().map(year => first_year(sample.rings, year)),
    last_year: sample.last_year(),
    standing: match sample.dating {
      :undated => :undated
      :known(_) => :known
      :accepted(_) => :accepted
    },
    reporter: account.name_of(db, sample.reporter_id),
  }
}
