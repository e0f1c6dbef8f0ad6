// Correcting a report, and removing a sample.
import calls { Edit, Seen }
import server/backend { Tx, User }
import ../share/rings { Rings }
import ../share/years { Year }
import ./records { Dating, Sample }
import ./reports { Report }
import ./samples { SampleRow }
import ./state { State, author, colleague }

pub data Editable { report: Report, is_accepted: Bool, is_practice: Bool, may_change_year: Bool }

export query editable(user: User, db: State, id: Text) -> Editable {
  viewer = colleague(user)
  sample = db.sample_to_change(viewer, id)
  Editable {
    report: Report.of(sample),
    is_accepted: sample.dating is :accepted(_),
    is_practice: sample.is_practice,
    may_change_year: db.may_change_year(viewer, id, sample),
  }
}

export mutation correct(edit db: State, edit tx: Tx, id: Text, change: Edit<Report>) -> Report {
  by = author(tx)
  saved = db.sample_to_change(by, id)
  report = change.over(Report.of(saved))
  rings = report.rings()
  dating = corrected_dating(saved, rings, report.year(tx.now))
  if not db.may_change_year(by, id, saved) { check_year_is_kept(saved, dating) }
  rings_version = saved.rings_version + Int(rings != saved.rings)
  corrected = Sample { ..saved, label: report.label(), rings, rings_version, dating }
  if saved.is_practice and corrected.label.code != saved.label.code {
    fail calls.invalid("A practice sample's code can't be changed.", field: "code")
  }

  if corrected != saved { db.put_sample(edit tx, by, id, corrected) }
  Report.of(corrected)
}

fn corrected_dating(saved: Sample, rings: Rings, known_year: Year?) -> Dating {
  is_same = rings == saved.rings and known_year is none
  if saved.dating is :accepted(_) | :declined(_) and is_same { return saved.dating }
  if saved.dating is :accepted(_) {
    fail calls.invalid(
      "This sample's date has been accepted. Its rings and year can't change until the lab head withdraws that."
    )
  }

  if known_year is some(year) { :known(year) } else { :undated }
}

fn check_year_is_kept(saved: Sample, dating: Dating) {
  if Sample { ..saved, dating }.last_year() == saved.last_year() { return }
  fail calls.forbidden(
    if saved.last_year() is none {
      "Only the lab head can give a year to a sample that's on record without one."
    } else {
      "This year was given by the lab head, so only the lab head can change it."
    }
  )
}

export mutation remove(edit db: State, edit tx: Tx, seen: Seen<SampleRow>) {
  by = author(tx)
  id = seen.value.id
  sample = db.sample_to_change(by, id)
  if sample.dating is :accepted(_) {
    fail calls.invalid("This sample can't be removed until the lab head withdraws its date.")
  }

  seen.check_unchanged(SampleRow(db, by, id, sample))
  db.remove_sample(edit tx, by, id)
}
