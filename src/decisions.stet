// The lab head's decisions about a match.
import calls { Seen }
import server/backend { Tx }
import ../share/matching { fit_at, least_overlap }
import ../share/years { Year, year_of, year_text }
import ./matches { Basis }
import ./pooling { pattern_without }
import ./records { Acceptance, Decision, Note, Sample }
import ./state { Colleague, State, head }

// `seen` says which match the lab head was looking at. The fit is worked out again here, so none of
// the figures that are saved come from the browser.
export mutation accept(
  edit db: State,
  edit tx: Tx,
  seen: Seen<Basis>,
  last_year: Year,
  note: Note,
) {
  by = head(tx, to: "accept a date")
  id = seen.value.sample_id
  sample = sample_as_seen(db, by, seen)
  if last_year > year_of(tx.now) { fail calls.invalid("That year is in the future.") }

  fit = fit_at(pattern_without(db.all_samples(by), id), sample.rings, last_year)
  if fit.overlap < least_overlap {
    fail calls.invalid(
      "A date needs {least_overlap} overlapping years, and {year_text(last_year)} has {fit.overlap}."
    )
  }

  decision = Decision {
    by_id: by.id,
    at: tx.now,
    pattern_version: seen.value.pattern_version,
    note,
  }

  db.put_sample(edit tx, by, id, Sample {
    ..sample,
    dating: :accepted(Acceptance { decision, fit }),
  })
}

// Returns the sample, if it's still undated and its match is still the one that was shown.
fn sample_as_seen(db: State, by: Colleague, seen: Seen<Basis>) -> Sample {
  id = seen.value.sample_id
  sample = db.sample(by, id)
  if sample.last_year() is some(year) {
    fail calls.invalid("This sample has already been dated to {year_text(year)}.")
  }

  what = if seen.value.rings == sample.rings {
    "The pattern has"
  } else {
    "This sample's rings have"
  }

  seen.check_unchanged(
    Basis(db, id, sample),
    message: "{what} changed since this match was shown. Look again before you decide.",
  )

  sample
}
