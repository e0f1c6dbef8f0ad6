// The only ways to change a sample. Each takes a Colleague, so access.stet has let the caller in.
part of state

// Returns its id.
pub fn State.add_sample(edit self, edit tx: Tx, by: Colleague, take sample: Sample) -> Text {
  proved require sample.dating.decision() is none and not sample.is_practice

  @insert_sample(edit tx, by, sample)
}

// A sample that's added this way will be removed with the practice set.
pub fn State.add_practice_sample(edit self, edit tx: Tx, by: Colleague, take sample: Sample) {
  proved require sample.dating.decision() is none

  _ = @insert_sample(edit tx, by, Sample { ..sample, is_practice: true })
}

fn State.insert_sample(edit self, edit tx: Tx, by: Colleague, take sample: Sample) -> Text {
  proved require sample.dating.decision() is none

  id = tx.new_id()
  @check_code_is_free(id, sample.label.code)
  @write_in_log(edit tx, by, id, copy sample)
  @samples.insert(id, sample)
  id
}

// Saves a correction, which may keep a decision but can't make one.
pub fn State.put_sample(edit self, edit tx: Tx, by: Colleague, id: Str, take sample: Sample) {
  proved require sample.dating.decision() is none or @samples.row(id)?.dating == sample.dating
  proved require @samples.row(id) is not none

  @check_code_is_free(id, sample.label.code)
  @write_in_log(edit tx, by, id, copy sample)
  @samples.put(id, sample)
}

// Saves a decision of the lab head's. Unlike a correction, this can't be refused for its code.
pub fn State.put_dating(edit self, edit tx: Tx, by: Colleague, id: Str, take dating: Dating) {
  sample = Sample { ..(@samples.get(id) else panic("the caller has just read it")), dating }
  @write_in_log(edit tx, by, id, copy sample)
  @samples.put(id, sample)
}

pub fn State.remove_sample(edit self, edit tx: Tx, by: Colleague, id: Str) {
  claim @has_logged_changes_since(old self)
  claim @samples.row(id) is none and @samples.differs_only_at(old @samples, id)

  @write_in_log(edit tx, by, id, none)
  @samples.remove(id)
}

fn State.check_code_is_free(self, id: Str, code: Str) {
  holder = @samples.find(it => it.code, unicode.name_key(code))
  if holder is some((holder_id, _)) and holder_id != id {
    fail calls.invalid("Another sample already has the code {code}.", field: "code")
  }
}

fn State.write_in_log(edit self, edit tx: Tx, by: Colleague, sample_id: Str, take now: Sample?) {
  id = tx.new_id()
  entry = Entry { id, sample_id, by_id: by.id, at: tx.now, was: @samples.get(sample_id), now }
  @log.insert((sample_id, id), entry)
}

// The one sample has this dating, and nothing else about it or any other sample has changed.
pub spec fn State.has_only_dated_since(self, earlier: State, id: Str, dating: Dating) -> Bool {
  earlier.samples.row(id) is some(was)
    and @samples.row(id) == Sample { ..was, dating }
    and @samples.differs_only_at(earlier.samples, id)
}

// A loop that changes several samples keeps these, so that the rules can be proved of it.
pub spec fn State.has_logged_changes_since(self, earlier: State) -> Bool {
  every id: Text {
    (entries, earlier_entries) = (@log.count_in(:under(id)), earlier.log.count_in(:under(id)))
    entries > earlier_entries
      or (entries == earlier_entries and @samples.row(id) == earlier.samples.row(id))
  }
}

pub spec fn State.has_logged_truly_since(self, earlier: State, tx: Tx) -> Bool {
  every key: (Text, Text) {
    if earlier.log.row(key) is none and @log.row(key) is some(entry) {
      entry.sample_id == key.0
        and entry.by_id == tx.user_id
        and entry.at == tx.now
        and entry.was == earlier.samples.row(key.0)
        and entry.now == @samples.row(key.0)
        and (entry.was is none) != (entry.now is none)
    }
  }
}

pub spec fn State.has_only_added_since(self, earlier: State) -> Bool {
  every id: Text {
    if earlier.samples.row(id) is some(was) {
      @samples.row(id) == was
    } else {
      @samples.row(id)?.dating.decision() is none
    }
  }
}

pub spec fn State.has_only_removed_practice_since(self, earlier: State) -> Bool {
  every id: Text {
    @samples.row(id) == earlier.samples.row(id)
      or (@samples.row(id) is none and earlier.samples.row(id)?.is_practice == true)
  }
}
