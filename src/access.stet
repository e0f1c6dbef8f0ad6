// Who may see and do what. Queries and mutations get their rows from these functions, and don't
// test the caller themselves.
part of state

// A caller whom the lab head has let in. Only this module can make one, so no export can skip that.
pub check Colleague { pub readonly id: Text, pub readonly is_head: Bool }

pub fn colleague(user: User) -> Colleague { admit(user.id, user.role) }

// The same for a mutation. It goes by the transaction, as `State.rules` does.
pub fn author(tx: Tx) -> Colleague { admit(tx.user_id, tx.role) }

// `to` says what they're doing, as in "accept a date".
pub fn head(tx: Tx, to: Str) -> Colleague {
  by = author(tx)
  if not by.is_head { fail calls.forbidden("Only the lab head can {to}.") }
  by
}

fn admit(id: Str, rank: Int) -> Colleague {
  claim succeeds == (rank >= Role.technician.rank())
  claim if succeeds {
    result.id == id and result.is_head == (rank >= Role.lab_head.rank())
  }

  if rank < Role.technician.rank() {
    fail calls.forbidden("Your account is ready. Now ask the lab head to let you in.")
  }

  Colleague { id, is_head: rank >= Role.lab_head.rank() }
}

// Everyone in the lab sees every sample. These are by id, oldest first.
pub fn State.all_samples(self, _viewer: Colleague) -> List<(Text, Sample)> {
  @samples.all().to_list()
}

pub fn State.sample(self, _viewer: Colleague, id: Str) -> Sample {
  @samples.get(id) else fail calls.not_found("There's no such sample. It may have been removed.")
}

pub fn State.has_sample(self, _viewer: Colleague, id: Str) -> Bool { @samples.has(id) }

pub fn State.has_practice_set(self, _viewer: Colleague) -> Bool { @holds_practice() }

// The caller of a report or an import. A real sample would be matched against any invented ones.
pub fn State.reporter(self, tx: Tx) -> Colleague {
  by = author(tx)
  if @holds_practice() { fail calls.invalid(reporting_is_closed) }
  by
}

// Everyone in the lab reads the log too. Both of these give the newest entries first.
pub fn State.log_page(self, _viewer: Colleague, cursor: Str) -> store.Page<Entry> {
  @log.all_by(it => it.order).reversed().page(cursor, 50, (_, entry) => some(copy entry))
}

pub fn State.log_of(self, _viewer: Colleague, sample_id: Str) -> List<Entry> {
  @log.all().under(sample_id).reversed().values()
}

// This goes up with each change to the sample, since each is logged.
pub fn State.revision_of(self, _viewer: Colleague, sample_id: Str) -> Int {
  @log.count_under(sample_id)
}

pub fn State.sample_to_change(self, by: Colleague, id: Str) -> Sample {
  sample = @sample(by, id)
  if not by.may_change(sample) {
    fail calls.forbidden("Only its reporter or the lab head can change a sample.")
  }

  sample
}

pub fn Colleague.may_change(self, sample: Sample) -> Bool { @is_head or sample.reporter_id == @id }

// A technician who could add a year, or replace the lab head's, could copy it from the match, and
// so go round the lab head.
pub fn State.may_change_year(self, by: Colleague, id: Str, sample: Sample) -> Bool {
  by.is_head or (sample.dating is :known(_) and not @was_ever_undated(id))
}
