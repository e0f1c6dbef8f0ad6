// The rules that every change has to follow, whichever mutation made it.
part of state

pub State is saved_state.Stored {
  keeps_members = true
  keeps_jobs = true
  staff_role = Role.lab_head.rank()

  // The version is counted here, so that no mutation can forget to.
  fn add_to_change(before: State, edit after: State, edit _tx: Tx) {
    if not has_same_pattern(before, after) { after.pattern_version = before.pattern_version + 1 }
  }

  // If a rule is broken, nothing is saved. Those with `proved require` can't be, by any mutation.
  fn rules(before: State, after: State, edit tx: Tx) {
    State { names, samples, log, pattern_version } = after
    is_head = tx.role >= Role.lab_head.rank()

    only_own_name = names.all_changes(before.names, (member_id, _, _) => member_id == tx.user_id)
    tx.guard_rule("only the lab head can set someone else's name", only_own_name or is_head)

    only_the_lab =
      tx.role >= Role.technician.rank() or samples.all_changes(before.samples, (_, _, _) => false)
    kept_only_the_lab = tx.keeps_rule("nobody outside the lab changes a sample", only_the_lab)
    proved require kept_only_the_lab

    own_reports =
      samples.all_new_values(before.samples, sample => sample.reporter_id, id => id == tx.user_id)
    kept_own_reports = tx.keeps_rule("nobody reports a sample in another's name", own_reports)
    proved require kept_own_reports

    own_samples =
      is_head or samples.all_old_rows(before.samples, sample => sample.reporter_id == tx.user_id)
    kept_own_samples =
      tx.keeps_rule("only its reporter or the lab head changes a sample", own_samples)
    proved require kept_own_samples

    this_year = year_of(tx.now)
    not_in_future = samples.all_new_values(
      before.samples,
      sample => sample.last_year(),
      last_year => (last_year else this_year) <= this_year,
    )
    kept_not_in_future = tx.keeps_rule("no ring is dated in the future", not_in_future)
    proved require kept_not_in_future

    head_decides = is_head or samples.all_changes(before.samples, (_, was, now) => {
      acceptance_of(was) == acceptance_of(now)
    })

    kept_head_decides = tx.keeps_rule("only the lab head accepts or withdraws a date", head_decides)
    proved require kept_head_decides

    head_gives_years = is_head or samples.all_changes(before.samples, (_, was, now) => {
      was is none or was?.last_year() is not none or now?.last_year() is none
    })

    kept_head_gives_years =
      tx.keeps_rule("only the lab head gives a year to a sample that has none", head_gives_years)
    proved require kept_head_gives_years

    head_declines = samples.all_new_values(
      before.samples,
      sample => sample.dating,
      dating => is_head or dating is not :declined(_),
    )
    kept_head_declines = tx.keeps_rule("only the lab head declines a date", head_declines)
    proved require kept_head_declines

    is_counted =
      pattern_version == before.pattern_version + Int(not has_same_pattern(before, after))
    kept_is_counted = tx.keeps_rule("each change to the pattern makes a new version", is_counted)
    proved require kept_is_counted

    looked_again = samples.all_changes(before.samples, (_, was, now) => {
      accepted = new_acceptance(was, now) else return true
      accepted.decision.pattern_version == before.pattern_version
    })

    kept_looked_again =
      tx.keeps_rule("no date is accepted from a pattern that has since changed", looked_again)
    proved require kept_looked_again

    same_rings = samples.all_changes(before.samples, (_, was, now) => {
      acceptance_of(now) is none or was?.rings == now?.rings
    })

    kept_same_rings =
      tx.keeps_rule("an accepted date stays with the rings that were matched", same_rings)
    proved require kept_same_rings

    true_fit = samples.all_changes(before.samples, (id, was, now) => {
      sample = now else return true
      fit = new_acceptance(was, now)?.fit else return true
      others = pattern_without(before.samples.all().to_list(), id)
      fit == fit_at(others, sample.rings, fit.last_year)
    })

    kept_true_fit =
      tx.keeps_rule("an accepted date's fit is its fit with the other samples", true_fit)
    proved require kept_true_fit

    is_logged = samples.all_changes(
      before.samples,
      (id, _, _) => log.count_under(id) > before.log.count_under(id),
    )
    kept_is_logged = tx.keeps_rule("every change to a sample is logged", is_logged)
    proved require kept_is_logged

    log_is_fixed = log.all_old_rows(before.log, _ => false)
    kept_log_is_fixed = tx.keeps_rule("the log is never rewritten", log_is_fixed)
    proved require kept_log_is_fixed
  }
}

// Whether every sample adds to the pattern just what it did before.
fn has_same_pattern(before: State, after: State) -> Bool {
  after.samples.all_changes(
    before.samples,
    (_, was, now) => was?.dated_rings() == now?.dated_rings(),
  )
}

fn acceptance_of(sample: Sample?) -> Acceptance? {
  if sample?.dating is some(:accepted(acceptance)) { acceptance } else { none }
}

fn new_acceptance(was: Sample?, now: Sample?) -> Acceptance? {
  if acceptance_of(now) == acceptance_of(was) { none } else { acceptance_of(now) }
}
