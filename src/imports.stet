// Reports many samples at once, from a CSV file.
part of spreadsheets

// Reports every row, or none if any has a mistake. Returns how many there were.
export mutation import_samples(
  edit db: State,
  edit tx: Tx,
  file: calls.Upload<max_file_bytes>,
) -> Int {
  by = db.reporter(tx)
  text = file.bytes.utf8() else fail refusal("Save the file as CSV in UTF-8, and choose it again.")
  rows = read_rows(text) catch e {
    match e {
      csv.ParseError(bad) => fail bad_line(bad.line, "{bad.kind.message()}")
      csv.RecordError(bad) => fail bad_line(bad.line, "{bad.column}: {bad.message}")
      UnknownColumn(bad) => fail bad_line(bad.line, bad.reason())
      TooLarge(_) => fail refusal(must_be_split)
    }
  }

  if rows.is_empty() { fail refusal("That file has no rows under its headings.") }

  for (line, report) in rows {
    invariant db.has_logged_changes_since(old db) and db.has_only_added_since(old db)
    invariant db.has_logged_truly_since(old db, tx) and not db.has_practice_row()

    _ = db.add_sample(edit tx, by, report.new_sample(by, tx.now)) catch e {
      fail bad_line(line, "{e.message}")
    }
  }

  rows.size
}

data TooLarge {}

// The cell on this line is filled. Columns are numbered from 1, and `heading` is as it was typed.
data UnknownColumn { line: Int, number: Int, heading: Text }

fn UnknownColumn.reason(self) -> Text {
  problem = if @heading.is_blank() {
    "Column {@number} has something in it, but no heading."
  } else {
    "The column “{@heading.trim().first_bytes(200)}” has something in it, but the import doesn't know that heading."
  }

  "{problem} The headings that are read are: {report_headings.join(", ")}."
}

// Gives each report with its line in the file. It stops at the first row that's over a limit.
fn read_rows(text: Str) -> List<(Int, Report)> {
  var reader = csv.named_reader(text, csv.guess_separator(text), max_cells: 100)
  typed_headings = copy reader.names
  reader.rename_columns(name => name.trim().lower_ascii().replace(" ", "_"))
  is_known = reader.names.map(name => report_headings.has(name) or accepted_headings.has(name))
  options = csv.RecordOptions {
    allow_missing: ["source", "species", "notes"],
    trim_cells: true,
    unescape_formulas: true,
  }

  var rows = List<(Int, Report)>(), total_rings = 0
  while reader.next() {
    if reader.row.all(cell => cell.is_blank()) { continue }
    for index, cell in reader.row {
      if is_known[index] or cell.is_blank() { continue }
      fail UnknownColumn { line: reader.line, number: index + 1, heading: typed_headings[index] }
    }

    report = reader.decode<Report>(options)
    total_rings += report.ring_count
    if rows.size == max_samples or total_rings > max_total_rings { fail TooLarge {} }
    rows.push((reader.line, report))
  }

  rows
}

fn bad_line(line: Int, reason: Str) -> calls.CallError {
  refusal("Nothing was imported. Line {line}: {reason}")
}

fn refusal(reason: Str) -> calls.CallError { calls.invalid(reason, field: "file") }
