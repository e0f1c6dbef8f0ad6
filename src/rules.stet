// The rules that every change has to follow, whichever mutation made it.
part of state

pub State is saved_state.Stored {
  keeps_members = true
  keeps_jobs = true
  staff_role = Role.lab_head.rank()

  // The version is counted here, so that no mutation can forget to.
  fn add_to_change(before: State, edit after: State, edit _tx: Tx) {
    if not has_same_pattern(before, after) { after.pattern_version = before.pattern_version + 1 }
  }

  // If a rule is broken, nothing is saved. Those with `proved require` can't be, by any mutation.
  fn rules(before: State, after: State, edit tx: Tx) {
    // A new table won't compile until it's listed here.
    State { names, log, samples: _, pattern_version: _ } = after
    is_in_lab = tx.role >= Role.technician.rank()
    is_head = tx.role >= Role.lab_head.rank()

    only_own_name = names.all_changes(before.names, (member_id, _, _) => member_id == tx.user_id)
    tx.guard_rule("only the lab head can set someone else's name", only_own_name or is_head)

    head_renames = tx.keeps_rule(
      "only the lab head changes or removes a name",
      is_head or names.all_old_rows(before.names, _ => false),
    )
    proved require head_renames

    only_the_lab = tx.keeps_rule(
      "nobody outside the lab changes a sample",
      is_in_lab or changes_no_sample(before, after),
    )
    proved require only_the_lab

    own_reports = tx.keeps_rule(
      "nobody reports a sample in another's name",
      reports_only_as(tx.user_id, before, after),
    )
    proved require own_reports

    own_samples = tx.keeps_rule(
      "only its reporter or the lab head changes a sample",
      is_head or changes_only_samples_of(tx.user_id, before, after),
    )
    proved require own_samples

    no_future = tx.keeps_rule(
      "no ring is dated in the future",
      dates_nothing_after(year_of(tx.now), before, after),
    )
    proved require no_future

    head_accepts = tx.keeps_rule(
      "only the lab head accepts or withdraws a date",
      is_head or has_same_acceptances(before, after),
    )
    proved require head_accepts

    head_gives_years = tx.keeps_rule(
      "only the lab head gives a year to a sample that has none",
      is_head or dates_no_undated_sample(before, after),
    )
    proved require head_gives_years

    head_keeps_years = tx.keeps_rule(
      "only the lab head changes the year of a sample that has ever had none",
      is_head or changes_only_reported_years(before, after),
    )
    proved require head_keeps_years

    head_declines =
      tx.keeps_rule("only the lab head declines a date", is_head or declines_nothing(before, after))
    proved require head_declines

    versions = tx.keeps_rule(
      "each change to the pattern makes a new version",
      counts_pattern_change(before, after),
    )
    proved require versions

    rings_versions = tx.keeps_rule(
      "each correction to a sample's rings makes a new version of them",
      counts_ring_changes(before, after),
    )
    proved require rings_versions

    looked_again = tx.keeps_rule(
      "no date is accepted or declined from a pattern that has since changed",
      decides_only_from_current_pattern(before, after),
    )
    proved require looked_again

    same_rings = tx.keeps_rule(
      "a decision stays with the rings that were matched",
      keeps_decided_rings(before, after),
    )
    proved require same_rings

    own_decisions = tx.keeps_rule(
      "a decision has the name of whoever made it, and the time",
      decides_only_as(tx.user_id, tx.now, before, after),
    )
    proved require own_decisions

    withdrawn_first = tx.keeps_rule(
      "a sample isn't removed while its date is accepted, unless it's for practice",
      removes_no_accepted_sample(before, after),
    )
    proved require withdrawn_first

    fixed_practice = tx.keeps_rule(
      "a real sample never becomes a practice one, or the reverse",
      keeps_practice_marks(before, after),
    )
    proved require fixed_practice

    fixed_codes =
      tx.keeps_rule("a practice sample keeps its code", keeps_practice_codes(before, after))
    proved require fixed_codes

    kinds_apart = tx.keeps_rule(
      "a real sample is never added beside a practice one, or the reverse",
      adds_only_to_own_kind(before, after),
    )
    proved require kinds_apart

    real_evidence = tx.keeps_rule(
      "no real sample's date is accepted while a practice sample is in the lab",
      not before.holds_practice() or accepts_only_for_practice(before, after),
    )
    proved require real_evidence

    true_fits = tx.keeps_rule(
      "an accepted date's fit is its fit with the other samples",
      accepts_only_true_fits(year_of(tx.now), before, after),
    )
    proved require true_fits

    reasons = tx.keeps_rule(
      "a date is accepted as firm, or with a reason",
      accepts_only_firm_or_explained(before, after),
    )
    proved require reasons

    fixed_records = tx.keeps_rule(
      "what an acceptance records never changes",
      rewrites_no_acceptance(before, after),
    )
    proved require fixed_records

    logged = tx.keeps_rule("every change to a sample is logged", logs_each_change(before, after))
    proved require logged

    true_log = tx.keeps_rule(
      "a log entry says truly who changed what, and when",
      logs_only_the_truth(tx.user_id, tx.now, before, after),
    )
    proved require true_log

    fixed_log =
      tx.keeps_rule("the log is never rewritten", log.all_old_rows(before.log, _ => false))
    proved require fixed_log
  }
}

// ## What a change does
// In these, `was` and `now` are one sample before and after, or none if it isn't there.

fn changes_no_sample(before: State, after: State) -> Bool {
  after.samples.all_changes(before.samples, (_, _, _) => false)
}

fn reports_only_as(user_id: Str, before: State, after: State) -> Bool {
  after.samples.all_new_values(before.samples, sample => sample.reporter_id, id => id == user_id)
}

fn changes_only_samples_of(user_id: Str, before: State, after: State) -> Bool {
  after.samples.all_old_rows(before.samples, sample => sample.reporter_id == user_id)
}

fn dates_nothing_after(year: Int, before: State, after: State) -> Bool {
  after.samples.all_new_values(
    before.samples,
    sample => sample.last_year(),
    last => (last else year) <= year,
  )
}

fn has_same_acceptances(before: State, after: State) -> Bool {
  after.samples.all_changes(
    before.samples,
    (_, was, now) => acceptance_of(was) == acceptance_of(now),
  )
}

fn dates_no_undated_sample(before: State, after: State) -> Bool {
  after.samples.all_changes(before.samples, (_, was, now) => {
    was is none or was?.last_year() is not none or now?.last_year() is none
  })
}

fn changes_only_reported_years(before: State, after: State) -> Bool {
  after.samples.all_changes(before.samples, (id, was, now) => {
    (some(earlier), some(later)) = (was, now) else return true
    later.last_year() == earlier.last_year() or not before.was_ever_undated(id)
  })
}

// Any year that such a sample has now came from the lab head.
fn State.was_ever_undated(self, id: Str) -> Bool { @log.count_by(it => it.undated, id) > 0 }

fn declines_nothing(before: State, after: State) -> Bool {
  after.samples.all_new_values(
    before.samples,
    sample => sample.dating,
    dating => dating is not :declined(_),
  )
}

// Whether every sample adds to the pattern just what it did before.
fn has_same_pattern(before: State, after: State) -> Bool {
  after.samples.all_changes(before.samples, (_, was, now) => pools_the_same(was, now))
}

fn pools_the_same(was: Sample?, now: Sample?) -> Bool {
  // The count of versions and its rule both call this, so only this claim would notice a mistake.
  claim result
    == (was?.last_year() == now?.last_year()
      and (now?.last_year() is none or was?.rings == now?.rings))

  was?.dated_rings() == now?.dated_rings()
}

fn counts_pattern_change(before: State, after: State) -> Bool {
  if has_same_pattern(before, after) {
    after.pattern_version == before.pattern_version
  } else {
    after.pattern_version == before.pattern_version + 1
  }
}

fn counts_ring_changes(before: State, after: State) -> Bool {
  after.samples.all_changes(before.samples, (_, was, now) => {
    (some(earlier), some(later)) = (was, now) else return true
    later.rings_version == earlier.rings_version + Int(later.rings != earlier.rings)
  })
}

fn decides_only_from_current_pattern(before: State, after: State) -> Bool {
  after.samples.all_changes(before.samples, (_, was, now) => {
    decision = new_decision(was, now) else return true
    decision.pattern_version == before.pattern_version
  })
}

fn keeps_decided_rings(before: State, after: State) -> Bool {
  after.samples.all_changes(before.samples, (_, was, now) => {
    now?.dating.decision() is none or was?.rings == now?.rings
  })
}

fn decides_only_as(user_id: Str, time: Moment, before: State, after: State) -> Bool {
  after.samples.all_changes(before.samples, (_, was, now) => {
    decision = new_decision(was, now) else return true
    decision.by_id == user_id and decision.at == time
  })
}

fn removes_no_accepted_sample(before: State, after: State) -> Bool {
  after.samples.all_changes(before.samples, (_, was, now) => {
    now is not none or acceptance_of(was) is none or was?.is_practice == true
  })
}

fn keeps_practice_marks(before: State, after: State) -> Bool {
  after.samples.all_changes(before.samples, (_, was, now) => {
    (some(earlier), some(later)) = (was, now) else return true
    later.is_practice == earlier.is_practice
  })
}

fn keeps_practice_codes(before: State, after: State) -> Bool {
  after.samples.all_changes(before.samples, (_, was, now) => {
    (some(earlier), some(later)) = (was, now) else return true
    not earlier.is_practice or later.label.code == earlier.label.code
  })
}

// Practice samples only go into an empty lab.
fn adds_only_to_own_kind(before: State, after: State) -> Bool {
  after.samples.all_changes(before.samples, (_, was, now) => {
    (none, some(added)) = (was, now) else return true
    if added.is_practice { before.samples.size() == 0 } else { not after.holds_practice() }
  })
}

fn accepts_only_for_practice(before: State, after: State) -> Bool {
  after.samples.all_changes(before.samples, (_, was, now) => {
    new_acceptance(was, now) is none or now?.is_practice == true
  })
}

fn State.holds_practice(self) -> Bool {
  // The rules and the code both call this, so only this claim would notice a mistake in the index.
  claim result == @has_practice_row()

  @samples.count_by(it => it.practice, 0) > 0
}

fn accepts_only_true_fits(this_year: Year, before: State, after: State) -> Bool {
  after.samples.all_changes(before.samples, (id, was, now) => {
    sample = now else return true
    evidence = new_acceptance(was, now)?.fit else return true
    others = pattern_of(before.samples.all().to_list(), without: id)
    offered = positions(others, sample.rings, this_year)
    evidence == Evidence(fit_at(others, sample.rings, evidence.last_year), offered)
  })
}

fn accepts_only_firm_or_explained(before: State, after: State) -> Bool {
  after.samples.all_changes(before.samples, (_, was, now) => {
    accepted = new_acceptance(was, now) else return true
    accepted.fit.rating?.grounds is some(:firm) or not accepted.decision.note.is_blank()
  })
}

fn rewrites_no_acceptance(before: State, after: State) -> Bool {
  after.samples.all_changes(before.samples, (_, was, now) => {
    (some(earlier), some(later)) = (acceptance_of(was), acceptance_of(now)) else return true
    later == earlier
  })
}

fn logs_each_change(before: State, after: State) -> Bool {
  after.samples.all_changes(before.samples, (id, _, _) => {
    after.log.count_under(id) > before.log.count_under(id)
  })
}

fn logs_only_the_truth(user_id: Str, time: Moment, before: State, after: State) -> Bool {
  after.log.all_changes(before.log, ((id, _), earlier, added) => {
    (none, some(entry)) = (earlier, added) else return true
    entry.sample_id == id
      and entry.by_id == user_id
      and entry.at == time
      and entry.was == before.samples.get(id)
      and entry.now == after.samples.get(id)
  })
}

fn acceptance_of(sample: Sample?) -> Acceptance? {
  if sample?.dating is some(:accepted(acceptance)) { acceptance } else { none }
}

fn new_decision(was: Sample?, now: Sample?) -> Decision? {
  if now?.dating == was?.dating { none } else { now?.dating.decision() }
}

fn new_acceptance(was: Sample?, now: Sample?) -> Acceptance? {
  if acceptance_of(now) == acceptance_of(was) { none } else { acceptance_of(now) }
}
