// The only ways to change a sample. Each takes a Colleague, so access.stet has let the caller in.
part of state

// Returns its id.
pub fn State.add_sample(
  edit self,
  edit tx: saved_state.Tx,
  _by: Colleague,
  take sample: Sample,
) -> Text {
  id = tx.new_id()
  @check_code_is_free(id, sample.label.code)
  @samples.insert(id, sample)
  id
}

pub fn State.put_sample(
  edit self,
  edit _tx: saved_state.Tx,
  _by: Colleague,
  id: Str,
  take sample: Sample,
) {
  @check_code_is_free(id, sample.label.code)
  @samples.put(id, sample)
}

pub fn State.remove_sample(edit self, edit _tx: saved_state.Tx, _by: Colleague, id: Str) {
  @samples.remove(id)
}

fn State.check_code_is_free(self, id: Str, code: Str) {
  if @samples.find(it => it.code, unicode.name_key(code)) is some((other_id, _))
      and other_id != id {
    fail calls.invalid("Another sample already has the code {code}.", field: "code")
  }
}
