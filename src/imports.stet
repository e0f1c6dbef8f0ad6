// Reports many samples at once, from a CSV file.
part of spreadsheets

// Reports every row, or none if any has a mistake. Returns how many there were.
export mutation import_samples(
  edit db: State,
  edit tx: Tx,
  file: calls.Upload<max_file_bytes>,
) -> Int {
  by = db.reporter(tx)
  rows = read_file(file.bytes)
  for (line, report) in rows {
    invariant db.has_logged_changes_since(old db) and db.has_only_added_since(old db)
    invariant db.has_logged_truly_since(old db, tx) and not db.has_practice_row()

    spec earlier = db
    _ = db.add_sample(edit tx, by, report.new_sample(by, tx.now)) catch e {
      fail bad_line(line, "{e.message}")
    }

    prove db.has_logged_changes_since(earlier)
  }

  rows.size
}

// Gives each report with its line in the file.
fn read_file(bytes: [u8]) -> List<(Int, Report)> {
  text = bytes.utf8() else fail refusal("Save the file as CSV in UTF-8, and choose it again.")
  rows = read_rows(text) catch csv.ParseError(bad) {
    fail bad_line(bad.line, "{bad.kind.message()}")
  }

  if rows.is_empty() { fail refusal("That file has no rows under its headings.") }
  rows
}

// Each row is checked before the next is read, so a file that's over a limit isn't read to its end.
fn read_rows(text: Str) -> List<(Int, Report)> {
  var reader = csv.named_reader(text, csv.guess_separator(text), max_cells: max_columns)
  unknown = unknown_columns(reader.names)
  reader.rename_columns(tidy_heading)
  var rows = List<(Int, Report)>(), total_rings = 0
  while reader.next() {
    if reader.row.all(cell => cell.is_blank()) { continue }
    check_cells_are_blank(reader, unknown)
    report = decode_report(reader)
    total_rings += report.ring_count
    if rows.size == max_samples or total_rings > max_total_rings { fail refusal(must_be_split) }
    rows.push((reader.line, report))
  }

  rows
}

const cell_options = csv.RecordOptions {
  allow_missing: ["source", "species", "notes"],
  trim_cells: true,
  unescape_formulas: true,  // A download puts a ' before a cell that a spreadsheet would change.
}

fn decode_report(reader: csv.Reader) -> Report {
  reader.decode<Report>(cell_options) catch bad {
    fail bad_line(bad.line, "{bad.column}: {bad.message}")
  }
}

// ## Headings

fn tidy_heading(typed: Str) -> Text { typed.trim().lower_ascii().replace(" ", "_") }

// `heading` is as it was typed.
data UnknownColumn { index: Int, heading: Text }

fn unknown_columns(headings: [Text]) -> List<UnknownColumn> {
  var unknown = List<UnknownColumn>()
  for index, heading in headings {
    name = tidy_heading(heading)
    if report_headings.has(name) or accepted_headings.has(name) { continue }
    unknown.push(UnknownColumn { index, heading })
  }

  unknown
}

// Whatever is under an unknown heading would be lost, so it stops the file.
fn check_cells_are_blank(reader: csv.Reader, unknown: [UnknownColumn]) {
  for column in unknown {
    if not reader.row[column.index].is_blank() { fail bad_line(reader.line, column.reason()) }
  }
}

fn UnknownColumn.reason(self) -> Text {
  problem = if @heading.is_blank() {
    "Column {@index + 1} has something in it, but no heading."
  } else {
    "The column “{@heading.trim().first_bytes(200)}” has something in it, but the import doesn't know that heading."
  }

  "{problem} The headings that are read are: {report_headings.join(", ")}."
}

// ## Refusals

fn bad_line(line: Int, reason: Str) -> calls.CallError {
  refusal("Nothing was imported. Line {line}: {reason}")
}

fn refusal(reason: Str) -> calls.CallError { calls.invalid(reason, field: "file") }
