// Proves that someone who hasn't been let in learns nothing about the samples. Nothing calls this.
import calls { CallError, Edit, Seen }
import server/backend { Now, Tx, User }
import ../share/import_limits { max_file_bytes }
import ../share/years { Year }
import ./chronology
import ./corrections
import ./decisions
import ./logbook
import ./matches { Basis, FirmMatch }
import ./practice
import ./records { Note }
import ./reports { Report }
import ./review
import ./roles { Role }
import ./samples { Ruling, SampleRow }
import ./spreadsheets
import ./state { State }

// Every query about the samples, with its arguments. Add a case for each new one.
pub type Query =
  | chronology
  | editable(Text)
  | recent_log(Text?)
  | sample_log(Text)
  | sample_match(Text)
  | undated
  | checks
  | sample_list
  | has_practice_set
  | sample(Text)
  | samples_file
  | pattern_file

// The same for the mutations.
pub type Mutation =
  | report(Report)
  | import_file(calls.Upload<max_file_bytes>)
  | correct(Text, Edit<Report>)
  | remove(Seen<SampleRow>)
  | accept(Seen<Basis>, Year, Note)
  | accept_firm(FirmMatch)
  | decline(Seen<Basis>, Note)
  | withdraw(Text, Seen<Ruling>)
  | load_practice
  | remove_practice

pub fn refuses_newcomers_query(user: User, db: State, now: Now, query: Query) -> Bool
    fails nothing {
  claim result

  if user.role >= Role.technician.rank() { return true }
  ask(user, db, now, query) catch refusal {
    return refusal is CallError(error) and is_not_let_in(error)
  }

  false
}

pub fn refuses_newcomers_mutation(edit db: State, edit tx: Tx, mutation: Mutation) -> Bool
    fails nothing {
  claim result

  if tx.role >= Role.technician.rank() { return true }
  send(edit db, edit tx, mutation) catch refusal {
    return refusal is CallError(error) and is_not_let_in(error)
  }

  false
}

// The whole refusal is a constant, so it says nothing about what's saved.
fn is_not_let_in(refusal: CallError) -> Bool {
  refusal == calls.forbidden("Your account is ready. Now ask the lab head to let you in.")
}

fn ask(user: User, db: State, now: Now, query: Query) {
  match query {
    :chronology => _ = chronology.current(user, db)
    :editable(id) => _ = corrections.editable(user, db, id)
    :recent_log(before) => _ = logbook.recent(user, db, before)
    :sample_log(id) => _ = logbook.of_sample(user, db, id)
    :sample_match(id) => _ = matches.for_sample(user, db, now, id)
    :undated => _ = review.undated(user, db, now)
    :checks => _ = review.checks(user, db, now)
    :sample_list => _ = samples.list(user, db)
    :has_practice_set => _ = samples.has_practice_set(user, db)
    :sample(id) => _ = samples.one(user, db, id)
    :samples_file => _ = spreadsheets.samples_file(user, db)
    :pattern_file => _ = spreadsheets.pattern_file(user, db)
  }
}

fn send(edit db: State, edit tx: Tx, mutation: Mutation) {
  match mutation {
    :report(report) => _ = reports.add(edit db, edit tx, report)
    :import_file(file) => _ = spreadsheets.import_samples(edit db, edit tx, file)
    :correct(id, change) => _ = corrections.correct(edit db, edit tx, id, change)
    :remove(seen) => corrections.remove(edit db, edit tx, seen)
    :accept(seen, year, note) => decisions.accept(edit db, edit tx, seen, year, note)
    :accept_firm(shown) => decisions.accept_firm(edit db, edit tx, shown)
    :decline(seen, note) => decisions.decline(edit db, edit tx, seen, note)
    :withdraw(id, seen) => decisions.withdraw(edit db, edit tx, id, seen)
    :load_practice => practice.load(edit db, edit tx)
    :remove_practice => practice.remove(edit db, edit tx)
  }
}
