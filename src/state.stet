// What the server saves, and the rules that every change has to follow. The samples are private to
// this module, and access.stet says who gets them.
part access

import calls
import unicode
import server/backend { User }
import server/members
import server/saved_state
import server/store
import ../share/pattern { DatedRings }
import ../share/rings { Rings }
import ../share/years { Year, year_of }
import ./roles { Role }

// A form shows the message that follows each `where`.
pub type UserName = Text
  where not it.is_blank() and it.char_count() <= 100, "Enter a name of up to 100 characters."

pub type Code = Text
  where not it.is_blank() and it.char_count() <= 24, "Enter a code of up to 24 characters."

pub type Caption = Text where it.char_count() <= 120, "Keep this to 120 characters."
pub type Note = Text where it.char_count() <= 2_000, "Keep this to 2,000 characters."

// What's written on a sample's tag. None of it affects a match.
pub data Label { code: Code, source: Caption = "", species: Caption = "", notes: Note = "" }

// A year here is that of the sample's last ring. One that's `known` is its reporter's word.
pub type Dating = undated | known(Year)

pub data Sample {
  label: Label,
  reporter_id: Text,
  reported_at: Moment,
  rings: Rings,
  dating: Dating,
  is_practice: Bool = false,
}

pub fn Sample.last_year(self) -> Year? {
  match @dating {
    :undated => none
    :known(year) => year
  }
}

// What this sample adds to the pattern.
pub fn Sample.dated_rings(self) -> DatedRings? {
  DatedRings { rings: @rings, last_year: try @last_year() }
}

pub data SampleIndexes { code: store.Index<Text> }

pub SampleIndexes is store.Indexes<Text, Sample> {
  fn add_keys(edit self, _id: Text, sample: Sample) {
    @code.add_unique(unicode.name_key(sample.label.code))
  }
}

pub type State {
  // By user id. Show these to others, and not email addresses.
  pub names: store.Table<Text, UserName> = store.Table(),
  samples: store.Table<Text, Sample, store.InMemory, SampleIndexes> = store.Table(),  // by id
}

pub State is store.Tables

pub const database = saved_state.Database<State>.new()

// Users sign in with an email address that they've shown is theirs. Their session is in a cookie.
pub const store_options: saved_state.Options = saved_state.Options {
  members: members.Options {
    token_transport: :cookie,
    names: :confirmed_emails,
    top_role: Role.lab_head.rank(),  // so that a lab head who leaves can be removed by the next
  },
}

pub State is saved_state.Stored {
  keeps_members = true
  keeps_jobs = true
  staff_role = Role.lab_head.rank()

  // This runs after every change. If a rule is broken, nothing is saved.
  fn rules(before: State, after: State, edit tx: saved_state.Tx) {
    State { names, samples } = after
    is_head = tx.role >= Role.lab_head.rank()

    only_own_name = names.all_changes(before.names, (member_id, _, _) => member_id == tx.user_id)
    tx.guard_rule("only the lab head can set someone else's name", only_own_name or is_head)

    only_the_lab =
      tx.role >= Role.technician.rank() or samples.all_changes(before.samples, (_, _, _) => false)
    tx.guard_rule("nobody outside the lab changes a sample", only_the_lab)

    own_reports =
      samples.all_new_values(before.samples, sample => sample.reporter_id, id => id == tx.user_id)
    tx.guard_rule("nobody reports a sample in another's name", own_reports)

    this_year = year_of(tx.now)
    not_in_future = samples.all_new_values(
      before.samples,
      sample => sample.last_year(),
      last_year => (last_year else this_year) <= this_year,
    )
    tx.guard_rule("no ring is dated in the future", not_in_future)
  }
}

// ## Changing samples

// Returns its id.
pub fn State.add_sample(
  edit self,
  edit tx: saved_state.Tx,
  _by: Colleague,
  take sample: Sample,
) -> Text {
  id = tx.new_id()
  @check_code_is_free(id, sample.label.code)
  @samples.insert(id, sample)
  id
}

pub fn State.remove_sample(edit self, edit _tx: saved_state.Tx, _by: Colleague, id: Str) {
  @samples.remove(id)
}

fn State.check_code_is_free(self, id: Str, code: Str) {
  if @samples.find(it => it.code, unicode.name_key(code)) is some((other_id, _))
      and other_id != id {
    fail calls.invalid("Another sample already has the code {code}.", field: "code")
  }
}
