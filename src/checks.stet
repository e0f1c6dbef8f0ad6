// The cross-check, which finds the dates that look wrong.
part of review

// A dated sample that's doubted or unconfirmed. `own_strength` is none if its year isn't offered.
pub data CheckRow {
  key id: Text,
  code: Text,
  source: Text,
  own_year: Int,
  own_strength: Strength?,
  strongest_year: Int,
  strength: Strength,
}

pub CheckRow is fields.Fields

fn CheckRow.new(id: Str, sample: Sample, own_year: Year, own: Fit?, top: Fit) -> CheckRow {
  CheckRow {
    id,
    code: sample.label.code,
    source: sample.label.source,
    own_year,
    own_strength: own?.strength,
    strongest_year: top.last_year,
    strength: top.strength,
  }
}

pub data Checks {
  confirmed: Int = 0,
  doubted: List<CheckRow> = [],
  unconfirmed: List<CheckRow> = [],
  unchecked: Int = 0,
}

// Matches each dated sample against all the others.
export query checks(user: User, db: State, now: Now) -> Checks {
  claim succeeds == (user.role >= Role.technician.rank())
  claim if succeeds {
    result.sums_up(db.sample_rows(), db.sample_rows(), year_of(now))
  }

  all = db.all_samples(colleague(user))
  this_year = year_of(now)
  var found = Checks {}
  for done, (id, sample) in all {
    invariant found.sums_up(all[..done], all, this_year)

    year = sample.last_year() else continue
    match check_year(all, id, sample.rings, year, this_year) {
      :confirmed => found.confirmed += 1
      :doubted(own, top) => found.doubted.push(CheckRow(id, sample, year, own, top))
      :unconfirmed(own, top) => found.unconfirmed.push(CheckRow(id, sample, year, own, top))
      :unchecked => found.unchecked += 1
    }
  }

  found
}

fn check_year(
  all: [(Text, Sample)],
  id: Str,
  rings: Rings,
  year: Year,
  this_year: Year,
) -> CrossCheck {
  spec trial = Trial { samples: all, id, rings, this_year }
  spec expected = finding_at(trial, year)
  claim match result {
    :confirmed => expected is :confirmed
    :doubted(own, top) => expected is :doubted
      and are_own_and_top(trial, year, own?.strength, top.last_year, top.strength)
    :unconfirmed(own, top) => expected is :unconfirmed
      and are_own_and_top(trial, year, own.strength, top.last_year, top.strength)
    :unchecked => expected is :unchecked
  }

  (_, offered) = match_with_others(all, id, rings, this_year)
  proof strongest_is_true(trial, offered)
  proof firm_position_is_true(trial, offered)
  cross_check(offered, year)
}

// ## What the claims mean

// Each dated sample among `checked` is counted once, by how its year fares against the other
// `samples`.
spec fn Checks.sums_up(
  self,
  checked: [(Text, Sample)],
  samples: [(Text, Sample)],
  this_year: Int,
) -> Bool {
  @confirmed == ids_found(:confirmed, checked, samples, this_year).size
    and @doubted.map(row => row.id) == ids_found(:doubted, checked, samples, this_year)
    and @unconfirmed.map(row => row.id) == ids_found(:unconfirmed, checked, samples, this_year)
    and @unchecked == ids_found(:unchecked, checked, samples, this_year).size
    and every row in @doubted { is_true_check(row, samples, this_year) }
    and every row in @unconfirmed { is_true_check(row, samples, this_year) }
}

type Finding = confirmed | doubted | unconfirmed | unchecked

spec fn finding_at(trial: Trial, own_year: Int) -> Finding {
  if trial.is_firm_at(own_year) { return :confirmed }
  if trial.is_firm() { return :doubted }
  if trial.may_offer(own_year) { :unconfirmed } else { :unchecked }
}

spec fn ids_found(
  wanted: Finding,
  checked: [(Text, Sample)],
  samples: [(Text, Sample)],
  this_year: Int,
) -> [Text] {
  checked
    .filter(((id, sample)) => {
      sample.last_year() is some(year)
        and finding_at(Trial { samples, id, rings: sample.rings, this_year }, year) == wanted
    })
    .map(((id, _)) => id)
}

spec fn is_true_check(row: CheckRow, samples: [(Text, Sample)], this_year: Int) -> Bool {
  any (id, sample) in samples {
    trial = Trial { samples, id, rings: sample.rings, this_year }
    id == row.id
      and sample.last_year() == row.own_year
      and are_own_and_top(trial, row.own_year, row.own_strength, row.strongest_year, row.strength)
  }
}

// `own` is the strength at `own_year` if that's offered, and `top` is the greatest, at `top_year`.
spec fn are_own_and_top(
  trial: Trial,
  own_year: Int,
  own: Strength?,
  top_year: Int,
  top: Strength,
) -> Bool {
  trial.is_strongest_at(top_year)
    and top.units == trial.strength(top_year)
    and if trial.may_offer(own_year) { own?.units == trial.strength(own_year) } else { own is none }
}
