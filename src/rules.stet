// The rules that every change has to follow, whichever mutation made it.
part of state

pub State is saved_state.Stored {
  keeps_members = true
  keeps_jobs = true
  staff_role = Role.lab_head.rank()

  // This runs after every change. If a rule is broken, nothing is saved.
  fn rules(before: State, after: State, edit tx: saved_state.Tx) {
    State { names, samples } = after
    is_head = tx.role >= Role.lab_head.rank()

    only_own_name = names.all_changes(before.names, (member_id, _, _) => member_id == tx.user_id)
    tx.guard_rule("only the lab head can set someone else's name", only_own_name or is_head)

    only_the_lab =
      tx.role >= Role.technician.rank() or samples.all_changes(before.samples, (_, _, _) => false)
    tx.guard_rule("nobody outside the lab changes a sample", only_the_lab)

    own_reports =
      samples.all_new_values(before.samples, sample => sample.reporter_id, id => id == tx.user_id)
    tx.guard_rule("nobody reports a sample in another's name", own_reports)

    this_year = year_of(tx.now)
    not_in_future = samples.all_new_values(
      before.samples,
      sample => sample.last_year(),
      last_year => (last_year else this_year) <= this_year,
    )
    tx.guard_rule("no ring is dated in the future", not_in_future)
  }
}
