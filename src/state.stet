// What the server saves. The samples are private to this module, whose parts say who gets them, how
// they change, and what every change has to follow.
part access
part changes
part rules

import calls
import unicode
import server/backend { User }
import server/members
import server/saved_state { Tx }
import server/store
import ../share/evidence { Evidence }
import ../share/matching { fit_at, positions }
import ../share/practice_set { reporting_is_closed }
import ../share/years { Year, year_of }
import ./pooling { pattern_of }
import ./records { Acceptance, Dating, Decision, Entry, Sample }
import ./roles { Role }

pub type UserName = Text
  where not it.is_blank() and it.char_count() <= 100, "Enter a name of up to 100 characters."

// `practice` has the practice samples, all under the key 0, so that they're found without a scan.
pub data SampleIndexes { code: store.Index<Text>, practice: store.Index<Int> }

pub SampleIndexes is store.Indexes<Text, Sample> {
  fn add_keys(edit self, _id: Text, sample: Sample) {
    @code.add_unique(unicode.name_key(sample.label.code))
    if sample.is_practice { @practice.add(0) }
  }
}

// `undated` has the entries that left their sample without a year, by the sample's id.
pub data LogIndexes { order: store.Index<Text>, undated: store.Index<Text> }

pub LogIndexes is store.Indexes<(Text, Text), Entry> {
  fn add_keys(edit self, _key: (Text, Text), entry: Entry) {
    @order.add(entry.id)
    if entry.now is some(sample) and sample.last_year() is none { @undated.add(entry.sample_id) }
  }
}

pub type State {
  // By user id. Show these to others, and not email addresses.
  pub names: store.Table<Text, UserName> = store.Table(),
  samples: store.Table<Text, Sample, store.InMemory, SampleIndexes> = store.Table(),  // by id

  // By the sample's id, and then the entry's.
  log: store.Table<(Text, Text), Entry, store.InMemory, LogIndexes> = store.Table(),

  // This goes up with each change to the dated samples, even one that puts an earlier one back.
  pub readonly pattern_version: Int = 0,
}

pub State is store.Tables

pub const database = saved_state.Database<State>.new()

// Users sign in with an email address that they've shown is theirs. Their session is in a cookie.
pub const store_options: saved_state.Options = saved_state.Options {
  members: members.Options {
    token_transport: :cookie,
    names: :confirmed_emails,
    top_role: Role.lab_head.rank(),  // so that a lab head who leaves can be removed by the next
  },
}

// These let another module's claims speak of the saved samples. Code can't call them.
pub spec fn State.sample_rows(self) -> [(Text, Sample)] { @samples.entries() }
pub spec fn State.sample_row(self, id: Str) -> Sample? { @samples.row(id) }

pub spec fn State.has_practice_row(self) -> Bool {
  any id: Text { @samples.row(id)?.is_practice == true }
}
