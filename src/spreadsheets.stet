// Samples in and out of CSV files, and the pattern out to one.
import calls
import csv
import server/backend { Tx, User }
import ../share/evidence { Evidence, grounds_text }
import ../share/import_limits { max_file_bytes, max_samples, max_total_rings, must_be_split }
import ../share/pattern { Pattern }
import ../share/years { year_text }
import ./pooling { is_pattern_of, pattern_of }
import ./reports { Report }
import ./roles { Role }
import ./state { Colleague, State, colleague }

// The server names a file, since the practice set may have come or gone since the screen was drawn.
pub data Download { name: Text, text: Text }

fn Download.new(db: State, viewer: Colleague, name: Str, take text: Text) -> Download {
  Download { name: if db.has_practice_set(viewer) { "practice-{name}" } else { name }, text }
}

const report_headings: List<Text> = csv.column_names<Report>()

// An import ignores these, so that an accepted date can't come back in as a known one.
const accepted_headings: List<Text> = ["accepted_year", "accepted_strength", "accepted_as"]

// `last_year` is blank unless it's known.
export query samples_file(user: User, db: State) -> Download {
  viewer = colleague(user)
  var sheet = csv.Writer.for_people(',', [:codes, :words, :words, :words, :general, :codes])
  sheet.write_row(report_headings + accepted_headings)
  for (_, sample) in db.all_samples(viewer) {
    Report { code, source, species, notes, ring_count, narrow_rings, last_year } = Report.of(sample)
    accepted: Evidence? = if sample.dating is :accepted(acceptance) { acceptance.fit } else { none }
    rating = accepted?.rating
    sheet.write_row([
      code,
      source,
      species,
      notes,
      "{ring_count}",
      narrow_rings,
      last_year,
      accepted.map(it => year_text(it.last_year)) else "",
      rating.map(it => "{it.strength}") else "",
      rating.map(it => Text(grounds_text(it.grounds))) else "",
    ])
  }

  Download(db, viewer, "samples.csv", for_excel(sheet.take_text()))
}

export query pattern_file(user: User, db: State) -> Download {
  claim succeeds == (user.role >= Role.technician.rank())
  claim if succeeds {
    any pooled: Pattern {
      is_pattern_of(pooled, db.sample_rows()) and result.text == pattern_sheet(pooled)
    }
  }

  viewer = colleague(user)
  Download(db, viewer, "pattern.csv", pattern_sheet(pattern_of(db.all_samples(viewer))))
}

fn pattern_sheet(pooled: Pattern) -> Text {
  var sheet = csv.Writer.for_people(',')
  sheet.write_row(["year", "samples", "narrow", "percent_narrow"])
  for index, tally in pooled.tallies {
    if tally.grown == 0 { continue }
    year = year_text(pooled.first_year + index)
    sheet.write_row([year, "{tally.grown}", "{tally.narrow}", "{tally.percent()}"])
  }

  for_excel(sheet.take_text())
}

// Without this mark, Excel misreads letters that aren't ASCII.
fn for_excel(text: Str) -> Text { "\u{feff}{text}" }

// Reports every row, or none if any has a mistake. Returns how many there were.
export mutation import_samples(
  edit db: State,
  edit tx: Tx,
  file: calls.Upload<max_file_bytes>,
) -> Int {
  by = db.reporter(tx)
  text = file.bytes.utf8() else fail refusal("Save the file as CSV in UTF-8, and choose it again.")
  rows = read_rows(text) catch e {
    match e {
      csv.ParseError(bad) => fail bad_line(bad.line, "{bad.kind.message()}")
      csv.RecordError(bad) => fail bad_line(bad.line, "{bad.column}: {bad.message}")
      UnknownColumn(bad) => fail bad_line(bad.line, bad.reason())
      TooLarge(_) => fail refusal(must_be_split)
    }
  }

  if rows.is_empty() { fail refusal("That file has no rows under its headings.") }

  for (line, report) in rows {
    invariant db.has_logged_changes_since(old db) and db.has_only_added_since(old db)
    invariant db.has_logged_truly_since(old db, tx) and not db.has_practice_row()

    _ = db.add_sample(edit tx, by, report.new_sample(by, tx.now)) catch e {
      fail bad_line(line, "{e.message}")
    }
  }

  rows.size
}

data TooLarge {}

// The cell on this line is filled. Columns are numbered from 1, and `heading` is as it was typed.
data UnknownColumn { line: Int, number: Int, heading: Text }

fn UnknownColumn.reason(self) -> Text {
  problem = if @heading.is_blank() {
    "Column {@number} has something in it, but no heading."
  } else {
    "The column “{@heading.trim().first_bytes(200)}” has something in it, but the import doesn't know that heading."
  }

  "{problem} The headings that are read are: {report_headings.join(", ")}."
}

// Gives each report with its line in the file. It stops at the first row that's over a limit.
fn read_rows(text: Str) -> List<(Int, Report)> {
  var reader = csv.named_reader(text, csv.guess_separator(text), max_cells: 100)
  typed_headings = copy reader.names
  reader.rename_columns(name => name.trim().lower_ascii().replace(" ", "_"))
  is_known = reader.names.map(name => report_headings.has(name) or accepted_headings.has(name))
  options = csv.RecordOptions {
    allow_missing: ["source", "species", "notes"],
    trim_cells: true,
    unescape_formulas: true,
  }

  var rows = List<(Int, Report)>(), total_rings = 0
  while reader.next() {
    if reader.row.all(cell => cell.is_blank()) { continue }
    for index, cell in reader.row {
      if is_known[index] or cell.is_blank() { continue }
      fail UnknownColumn { line: reader.line, number: index + 1, heading: typed_headings[index] }
    }

    report = reader.decode<Report>(options)
    total_rings += report.ring_count
    if rows.size == max_samples or total_rings > max_total_rings { fail TooLarge {} }
    rows.push((reader.line, report))
  }

  rows
}

fn bad_line(line: Int, reason: Str) -> calls.CallError {
  refusal("Nothing was imported. Line {line}: {reason}")
}

fn refusal(reason: Str) -> calls.CallError { calls.invalid(reason, field: "file") }
