// The samples that have no date, each with the figures of its match.
part of review

// A sample is `reopened` if the pattern has changed since the lab head left it undated.
pub type Stage = waiting | reopened | declined

// `overlap` and `score` are its best position's, and `lead` is how far that's ahead of the next.
// Only a lab head is sent a match `to_accept`.
pub data UndatedRow {
  key id: Text,
  code: Text,
  source: Text,
  ring_count: Int,
  verdict: Verdict,
  strongest_year: Int?,
  strength: Strength?,
  best_year: Int?,
  overlap: Int?,
  score: Int?,
  lead: Int?,
  stage: Stage,
  to_accept: FirmMatch?,
}

pub UndatedRow is fields.Fields

// What every row of one list is worked out from.
data Listing { samples: [(Text, Sample)], pattern_version: Int, this_year: Year, is_for_head: Bool }

// Those that are waiting come first, and among them the oldest.
export query undated(user: User, db: State, now: Now) -> List<UndatedRow> {
  claim succeeds == (user.role >= Role.technician.rank())
  claim if succeeds {
    is_permutation(result.map(row => row.id), undated_ids(db.sample_rows()))
  }

  claim if succeeds {
    every row in result { is_true_row(row, true_listing(db, user, now)) }
  }

  viewer = colleague(user)
  all = db.all_samples(viewer)
  listing = Listing {
    samples: all,
    pattern_version: db.pattern_version,
    this_year: year_of(now),
    is_for_head: viewer.is_head,
  }

  var rows = List<UndatedRow>()
  for done, (id, sample) in all {
    invariant rows.map(row => row.id) == undated_ids(all[..done])
    invariant every row in rows { is_true_row(row, listing) }

    stage: Stage = match sample.dating {
      :undated => :waiting
      :declined(decision) if decision.pattern_version == db.pattern_version => :declined
      :declined(_) => :reopened
      :known(_) | :accepted(_) => continue
    }

    rows.push(listing.row(id, sample, stage))
  }

  rows.sorted_by(row => Int(row.stage))
}

fn Listing.row(self, id: Str, sample: Sample, stage: Stage) -> UndatedRow {
  claim result.id == id and is_row_of(result, sample, self)

  (_, offered) = match_with_others(@samples, id, sample.rings, @this_year)
  spec trial = Trial { samples: @samples, id, rings: sample.rings, this_year: @this_year }
  proof strongest_is_true(trial, offered)
  proof verdict_is_true(trial, offered)
  proof firm_position_is_true(trial, offered)
  (best, top) = (offered.first(), strongest(offered))
  firm = if @is_for_head { firm_position(offered) } else { none }
  UndatedRow {
    id,
    code: sample.label.code,
    source: sample.label.source,
    ring_count: sample.rings.size,
    verdict: verdict(offered),
    strongest_year: top.map(fit => Int(fit.last_year)),
    strength: top?.strength,
    best_year: best.map(fit => Int(fit.last_year)),
    overlap: best.map(fit => Int(fit.overlap)),
    score: best?.score(),
    lead: offered.get(1).map(second => offered[0].score() - second.score()),
    stage,
    to_accept: firm.map(fit => FirmMatch {
      sample_id: id,
      code: sample.label.code,
      rings_version: sample.rings_version,
      pattern_version: @pattern_version,
      last_year: fit.last_year,
      strength: fit.strength,
    }),
  }
}

// ## What the claims mean

spec fn undated_ids(samples: [(Text, Sample)]) -> [Text] {
  samples.filter(((_, sample)) => sample.last_year() is none).map(((id, _)) => id)
}

spec fn true_listing(db: State, user: User, now: Moment) -> Listing {
  Listing {
    samples: db.sample_rows(),
    pattern_version: db.pattern_version,
    this_year: year_of(now),
    is_for_head: user.role >= Role.lab_head.rank(),
  }
}

spec fn is_true_row(row: UndatedRow, listing: Listing) -> Bool {
  any (id, sample) in listing.samples { id == row.id and is_row_of(row, sample, listing) }
}

spec fn is_row_of(row: UndatedRow, sample: Sample, listing: Listing) -> Bool {
  Listing { samples, this_year, .. } = listing
  trial = Trial { samples, id: row.id, rings: sample.rings, this_year }
  shows_best(row, trial)
    and shows_verdict(row, trial)
    and has_match_to_accept(row, trial, sample, listing)
}

// Its figures are those of the first two positions that the sample's own screen has.
spec fn shows_best(row: UndatedRow, trial: Trial) -> Bool {
  any offered: List<Fit> {
    trial.offers(offered)
      and if offered.first() is some(best) {
        row.best_year == best.last_year
          and row.overlap == best.overlap
          and row.score == trial.score(best.last_year)
      } else {
        row.best_year is none and row.overlap is none and row.score is none
      }
      and if offered.get(1) is some(second) {
        row.lead == trial.score(offered[0].last_year) - trial.score(second.last_year)
      } else {
        row.lead is none
      }
  }
}

spec fn shows_verdict(row: UndatedRow, trial: Trial) -> Bool {
  trial.has_verdict(row.verdict)
    and if row.strongest_year is some(year) {
      trial.is_strongest_at(year) and row.strength?.units == trial.strength(year)
    } else {
      row.strength is none and every year: Year { not trial.may_offer(year) }
    }
}

// Only a lab head's firm row has a match to accept, which is the sample's firm position as it is
// now.
spec fn has_match_to_accept(
  row: UndatedRow,
  trial: Trial,
  sample: Sample,
  listing: Listing,
) -> Bool {
  is_due = listing.is_for_head and row.verdict is :firm
  firm = row.to_accept else return not is_due
  is_due
    and firm.sample_id == row.id
    and firm.code == sample.label.code
    and firm.rings_version == sample.rings_version
    and firm.pattern_version == listing.pattern_version
    and trial.is_firm_at(firm.last_year)
    and firm.strength.units == trial.strength(firm.last_year)
}
