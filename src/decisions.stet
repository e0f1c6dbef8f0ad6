// The lab head's decisions about a match.
import calls { Seen }
import unicode
import server/backend { Tx }
import ../share/evidence { Evidence }
import ../share/matching { fit_at, least_overlap, positions }
import ../share/rings { Rings }
import ../share/years { Year, year_of, year_text }
import ./matches { Basis, FirmMatch, trial_of }
import ./offers { Trial, firm_position_is_true, fit_is_true, positions_are_true }
import ./pooling { pattern_of }
import ./records { Acceptance, Decision, Note, Sample }
import ./roles { Role }
import ./samples { Ruling }
import ./state { Colleague, State, head }

// `seen` says which match the lab head was looking at. The fit is worked out again here, so none of
// the figures that are saved come from the browser.
export mutation accept(
  edit db: State,
  edit tx: Tx,
  seen: Seen<Basis>,
  last_year: Year,
  note: Note,
) {
  claim succeeds == may_accept(old db, tx, seen.value, last_year, note)
  claim if succeeds { has_accepted(db, old db, tx, seen.value, last_year, note) }

  by = head(tx, to: "accept a date")
  id = seen.value.sample_id
  sample = sample_as_seen(db, by, seen)
  if not sample.is_practice and db.has_practice_set(by) {
    fail calls.invalid(
      "A real sample can't be dated while the lab has invented ones. The lab head has to remove the practice set first."
    )
  }

  evidence = evidence_at(db.all_samples(by), id, sample.rings, last_year, year_of(tx.now))
  if note.is_blank() and evidence.rating?.grounds is not some(:firm) {
    fail calls.invalid(
      "Give a reason for accepting {year_text(last_year)}, since it isn't a firm position.",
      field: "note",
    )
  }

  db.put_dating(edit tx, by, id, :accepted(Acceptance(decide(tx, seen, note), evidence)))
}

// Accepts a match from the list of undated samples. It's `accept` with no note, so only a firm
// position gets through. The list asks its question by the sample's code, so this also refuses a
// sample that no longer has that code.
export mutation accept_firm(edit db: State, edit tx: Tx, shown: FirmMatch) {
  spec listed = (old db).sample_row(shown.sample_id)
  claim succeeds
    == (listed is some(sample)
      and unicode.name_key(sample.label.code) == unicode.name_key(shown.code)
      and may_accept(old db, tx, basis_of(shown, sample), shown.last_year, ""))
  claim if succeeds {
    listed is some(sample)
      and has_accepted(db, old db, tx, basis_of(shown, sample), shown.last_year, "")
      and db.sample_row(shown.sample_id)?.dating is some(:accepted(accepted))
      and accepted.fit.rating?.grounds is some(:firm)
  }

  FirmMatch { sample_id, code, rings_version, pattern_version, last_year, .. } = shown
  Sample { label, rings, .. } = db.sample(head(tx, to: "accept a date"), sample_id)
  if unicode.name_key(label.code) != unicode.name_key(code) {
    fail calls.invalid(
      "This sample's code has changed from {code} to {label.code}. Look again before you decide."
    )
  }

  // If these aren't the rings that were matched, their version has changed, and that's refused.
  basis = Basis { sample_id, rings, rings_version, pattern_version }
  accept(edit db, edit tx, Seen.of(basis), last_year, "")
}

// The sample stays undated, and a date can still be accepted later.
export mutation decline(edit db: State, edit tx: Tx, seen: Seen<Basis>, note: Note) {
  spec shown = seen.value
  claim succeeds == may_decide(old db, tx.role, shown)
  claim if succeeds {
    db.sample_row(shown.sample_id) is some(saved)
      and saved.rings == shown.rings
      and saved.dating is :declined(decision)
      and is_decision_on(decision, shown, tx, note)
      and db.has_only_dated_since(old db, shown.sample_id, saved.dating)
  }

  by = head(tx, to: "decline a date")
  _ = sample_as_seen(db, by, seen)
  db.put_dating(edit tx, by, seen.value.sample_id, :declined(decide(tx, seen, note)))
}

// Takes an accepted date back, and so takes the sample out of the pattern. `seen` keeps a late call
// from withdrawing a date that has been accepted since.
export mutation withdraw(edit db: State, edit tx: Tx, id: Text, seen: Seen<Ruling>) {
  claim succeeds
    == (tx.role >= Role.lab_head.rank()
      and (old db).sample_row(id)?.dating is some(:accepted(accepted))
      and seen.value == Ruling(old db, accepted.decision, accepted.fit))
  claim if succeeds { db.has_only_dated_since(old db, id, :undated) }

  by = head(tx, to: "withdraw a date")
  sample = db.sample(by, id)
  :accepted(acceptance) = sample.dating
    else fail calls.invalid("This sample has no accepted date. It may have been withdrawn already.")

  seen.check_unchanged(Ruling(db, acceptance.decision, acceptance.fit))
  db.put_dating(edit tx, by, id, :undated)
}

fn decide(tx: Tx, seen: Seen<Basis>, note: Note) -> Decision {
  Decision { by_id: tx.user_id, at: tx.now, pattern_version: seen.value.pattern_version, note }
}

// Returns the sample, if it's still undated and its match is still the one that was shown.
fn sample_as_seen(db: State, by: Colleague, seen: Seen<Basis>) -> Sample {
  id = seen.value.sample_id
  sample = db.sample(by, id)
  if sample.last_year() is some(year) {
    fail calls.invalid("This sample has already been dated to {year_text(year)}.")
  }

  what = if seen.value.rings_version == sample.rings_version {
    "The pattern has"
  } else {
    "This sample's rings have"
  }

  seen.check_unchanged(
    Basis(db, id, sample),
    message: "{what} changed since this match was shown. Look again before you decide.",
  )

  sample
}

// Gives what an acceptance would record of a position, and refuses one that isn't offered.
fn evidence_at(
  samples: [(Text, Sample)],
  id: Str,
  rings: Rings,
  last_year: Year,
  this_year: Year,
) -> Evidence {
  if last_year > this_year { fail calls.invalid("That year is in the future.") }

  spec trial = Trial { samples, id, rings, this_year }
  others = pattern_of(samples, without: id)

  // The fit isn't taken from `offered`, since a refusal gives the overlap of a year that's left
  // out.
  fit = fit_at(others, rings, last_year)
  proof fit_is_true(trial, others, fit)
  if fit.overlap < least_overlap {
    fail calls.invalid(
      "A date needs {least_overlap} overlapping years, and {year_text(last_year)} has {fit.overlap}."
    )
  }

  offered = positions(others, rings, this_year)
  proof positions_are_true(trial, others, rings, this_year)
  proof firm_position_is_true(trial, offered)
  Evidence(fit, offered)
}

// ## What the claims mean

// The caller is a lab head, the sample has no date, and nothing has changed since `shown` was.
spec fn may_decide(db: State, rank: Int, shown: Basis) -> Bool {
  rank >= Role.lab_head.rank()
    and db.sample_row(shown.sample_id) is some(sample)
    and sample.dating is :undated | :declined(_)
    and shown.rings == sample.rings
    and shown.rings_version == sample.rings_version
    and shown.pattern_version == db.pattern_version
}

// The position is offered, and it's the firm one or there's a reason. A real sample also has to
// wait until the practice set has gone.
spec fn may_accept(db: State, tx: Tx, shown: Basis, last_year: Year, note: Str) -> Bool {
  trial = trial_of(db, shown.sample_id, shown.rings, tx.now)
  is_held_up = db.sample_row(shown.sample_id)?.is_practice == false and db.has_practice_row()
  may_decide(db, tx.role, shown)
    and trial.may_offer(last_year)
    and (trial.is_firm_at(last_year) or not note.is_blank())
    and not is_held_up
}

spec fn is_decision_on(decision: Decision, shown: Basis, tx: Tx, note: Str) -> Bool {
  decision.pattern_version == shown.pattern_version
    and decision.by_id == tx.user_id
    and decision.at == tx.now
    and decision.note == note
}

// The sample that was shown has this year, with its true figures, and nothing else has changed.
spec fn has_accepted(
  db: State,
  earlier: State,
  tx: Tx,
  shown: Basis,
  last_year: Year,
  note: Str,
) -> Bool {
  db.sample_row(shown.sample_id) is some(saved)
    and saved.rings == shown.rings
    and saved.dating is :accepted(accepted)
    and is_decision_on(accepted.decision, shown, tx, note)
    and accepted.fit.last_year == last_year
    and trial_of(earlier, shown.sample_id, shown.rings, tx.now).is_true_evidence(accepted.fit)
    and db.has_only_dated_since(earlier, shown.sample_id, saved.dating)
}

// A match from the list has no rings, and stands for them by their version.
spec fn basis_of(shown: FirmMatch, sample: Sample) -> Basis {
  FirmMatch { sample_id, rings_version, pattern_version, .. } = shown
  Basis { sample_id, rings: sample.rings, rings_version, pattern_version }
}
