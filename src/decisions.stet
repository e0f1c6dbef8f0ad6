// The lab head's decisions about a match.
import calls { Seen }
import server/backend { Tx }
import ../share/matching { fit_at, least_overlap }
import ../share/years { Year, year_of, year_text }
import ./matches { Basis }
import ./pooling { pattern_without }
import ./records { Acceptance, Decision, Note, Sample }
import ./samples { Ruling }
import ./state { Colleague, State, head }

// `seen` says which match the lab head was looking at. The fit is worked out again here, so none of
// the figures that are saved come from the browser.
export mutation accept(
  edit db: State,
  edit tx: Tx,
  seen: Seen<Basis>,
  last_year: Year,
  note: Note,
) {
  by = head(tx, to: "accept a date")
  id = seen.value.sample_id
  sample = sample_as_seen(db, by, seen)
  if last_year > year_of(tx.now) { fail calls.invalid("That year is in the future.") }

  fit = fit_at(pattern_without(db.all_samples(by), id), sample.rings, last_year)
  if fit.overlap < least_overlap {
    fail calls.invalid(
      "A date needs {least_overlap} overlapping years, and {year_text(last_year)} has {fit.overlap}."
    )
  }

  acceptance = Acceptance { decision: decide(tx, seen, note), fit }
  db.put_sample(edit tx, by, id, Sample { ..sample, dating: :accepted(acceptance) })
}

// The sample stays undated, and a date can still be accepted later.
export mutation decline(edit db: State, edit tx: Tx, seen: Seen<Basis>, note: Note) {
  by = head(tx, to: "decline a date")
  sample = sample_as_seen(db, by, seen)
  declined = Sample { ..sample, dating: :declined(decide(tx, seen, note)) }
  db.put_sample(edit tx, by, seen.value.sample_id, declined)
}

// Takes an accepted date back, and so takes the sample out of the pattern. `seen` keeps a late call
// from withdrawing a date that has been accepted since.
export mutation withdraw(edit db: State, edit tx: Tx, id: Text, seen: Seen<Ruling>) {
  by = head(tx, to: "withdraw a date")
  sample = db.sample(by, id)
  :accepted(acceptance) = sample.dating
    else fail calls.invalid("This sample has no accepted date. It may have been withdrawn already.")

  seen.check_unchanged(Ruling(db, acceptance.decision, acceptance.fit))
  db.put_sample(edit tx, by, id, Sample { ..sample, dating: :undated })
}

fn decide(tx: Tx, seen: Seen<Basis>, note: Note) -> Decision {
  Decision { by_id: tx.user_id, at: tx.now, pattern_version: seen.value.pattern_version, note }
}

// Returns the sample, if it's still undated and its match is still the one that was shown.
fn sample_as_seen(db: State, by: Colleague, seen: Seen<Basis>) -> Sample {
  id = seen.value.sample_id
  sample = db.sample(by, id)
  if sample.last_year() is some(year) {
    fail calls.invalid("This sample has already been dated to {year_text(year)}.")
  }

  what = if seen.value.rings_version == sample.rings_version {
    "The pattern has"
  } else {
    "This sample's rings have"
  }

  seen.check_unchanged(
    Basis(db, id, sample),
    message: "{what} changed since this match was shown. Look again before you decide.",
  )

  sample
}
