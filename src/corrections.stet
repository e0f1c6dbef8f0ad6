// Correcting a report, and removing a sample.
import calls { Edit, Seen }
import server/backend { Tx, User }
import ../share/rings { Rings }
import ../share/years { Year }
import ./records { Dating, Sample }
import ./reports { Report }
import ./samples { SampleRow }
import ./state { Colleague, State, author, colleague }

pub data Editable { report: Report, is_accepted: Bool, may_give_year: Bool }

export query editable(user: User, db: State, id: Text) -> Editable {
  viewer = colleague(user)
  sample = db.sample_to_change(viewer, id)
  Editable {
    report: Report.of(sample),
    is_accepted: sample.dating is :accepted(_),
    may_give_year: viewer.may_give_year(sample),
  }
}

export mutation correct(edit db: State, edit tx: Tx, id: Text, change: Edit<Report>) -> Report {
  by = author(tx)
  saved = db.sample_to_change(by, id)
  report = change.over(Report.of(saved))
  rings = report.rings()
  dating = corrected_dating(by, saved, rings, report.year(tx.now))
  rings_version = saved.rings_version + Int(rings != saved.rings)
  corrected = Sample { ..saved, label: report.label(), rings, rings_version, dating }
  if corrected != saved { db.put_sample(edit tx, by, id, corrected) }
  Report.of(corrected)
}

fn corrected_dating(by: Colleague, saved: Sample, rings: Rings, known_year: Year?) -> Dating {
  is_same = rings == saved.rings and known_year is none
  if saved.dating is :accepted(_) | :declined(_) and is_same { return saved.dating }
  if saved.dating is :accepted(_) {
    fail calls.invalid(
      "This sample's date has been accepted. Its rings and year can't change until the lab head withdraws that."
    )
  }

  year = known_year else return :undated
  if not by.may_give_year(saved) {
    fail calls.forbidden(
      "Only the lab head can give a year to a sample that's on record without one."
    )
  }

  :known(year)
}

export mutation remove(edit db: State, edit tx: Tx, seen: Seen<SampleRow>) {
  by = author(tx)
  id = seen.value.id
  sample = db.sample_to_change(by, id)
  if sample.dating is :accepted(_) {
    fail calls.invalid("This sample can't be removed until the lab head withdraws its date.")
  }

  seen.check_unchanged(SampleRow(db, id, sample))
  db.remove_sample(edit tx, by, id)
}
