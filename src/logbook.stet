// Who did what to each sample, in words.
import server/backend { User }
import ../share/evidence { rating_text }
import ../share/matching { score_text }
import ../share/rings { narrow_text }
import ../share/years { year_text }
import ./account
import ./records { Entry, Sample }
import ./state { Colleague, State, colleague }

// `deed` follows the person's name, as in "removed it". `sample_id` is none if it's been removed.
pub data Line {
  key id: Text,
  at: Moment,
  by: Text,
  code: Text,
  sample_id: Text?,
  deed: Text,
  note: Text,
}

// `next` is what to pass as `before` for the following page, if there is one.
pub data LogPage { lines: List<Line>, next: Text? }

// Both of these give the newest first.
export query recent(user: User, db: State, before: Text?) -> LogPage {
  viewer = colleague(user)
  page = db.log_page(viewer, before else "")
  LogPage { lines: page.items.map(entry => Line(db, viewer, entry)), next: page.next }
}

export query of_sample(user: User, db: State, id: Text) -> List<Line> {
  viewer = colleague(user)
  db.log_of(viewer, id).map(entry => Line(db, viewer, entry))
}

fn Line.new(db: State, viewer: Colleague, entry: Entry) -> Line {
  (deed, note) = describe(entry.was, entry.now)
  Line {
    id: entry.id,
    at: entry.at,
    by: account.name_of(db, entry.by_id),
    code: entry.now?.label.code else entry.was?.label.code else "",
    sample_id: if db.has_sample(viewer, entry.sample_id) { entry.sample_id } else { none },
    deed,
    note,
  }
}

// Gives what was done, and the note that came with it.
fn describe(before: Sample?, after: Sample?) -> (Text, Text) {
  now = after else return ("removed it", "")
  was = before else return (describe_report(now), "")
  match (was.dating, now.dating) {
    _ if was.dating == now.dating => (describe_correction(was, now), "")
    (_, :accepted(acceptance)) => {
      evidence = acceptance.fit
      var figures = "scored {score_text(evidence.score())} over {evidence.overlap} years"
      if evidence.rating is some(rating) { figures.add(" (strength {rating_text(rating)})") }
      ("accepted {year_text(evidence.last_year)}, which {figures}", acceptance.decision.note)
    }
    (_, :declined(decision)) => ("left it undated", decision.note)
    (:accepted(acceptance), _) => ("withdrew the date {year_text(acceptance.fit.last_year)}", "")
    else => (describe_correction(was, now), "")
  }
}

fn describe_report(sample: Sample) -> Text {
  year = sample.last_year() else return "reported it without a year"
  "reported it with its last ring in {year_text(year)}"
}

fn describe_correction(was: Sample, now: Sample) -> Text {
  var parts = List<Text>()
  if was.label.code != now.label.code { parts.push("changed the code from {was.label.code}") }
  if was.label.source != now.label.source { parts.push("changed the source") }
  if was.label.species != now.label.species { parts.push("changed the species") }
  if was.label.notes != now.label.notes { parts.push("changed the notes") }
  if was.rings.size != now.rings.size {
    parts.push("changed the ring count from {was.rings.size} to {now.rings.size}")
  }

  (marked, unmarked) = (narrow_only_in(now, was), narrow_only_in(was, now))
  if marked != "" { parts.push("added {marked} to the narrow rings") }
  if unmarked != "" { parts.push("took {unmarked} off the narrow rings") }
  if was.last_year() != now.last_year() {
    parts.push("changed the year from {year_or_unknown(was)} to {year_or_unknown(now)}")
  }

  parts.join("; ")
}

fn narrow_only_in(one: Sample, other: Sample) -> Text {
  narrow_text(List.filled_by(one.rings.size, i => one.rings[i] and other.rings.get(i) != true))
}

fn year_or_unknown(sample: Sample) -> Text { sample.last_year().map(year_text) else "unknown" }
