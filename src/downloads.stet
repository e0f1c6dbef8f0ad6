// The samples and the pattern, as CSV files.
part of spreadsheets

// The server names a file, since the practice set may have come or gone since the screen was drawn.
pub data Download { name: Text, text: Text }

fn Download.new(db: State, viewer: Colleague, name: Str, take text: Text) -> Download {
  Download { name: if db.has_practice_set(viewer) { "practice-{name}" } else { name }, text }
}

// How each column of the samples' file is kept from being changed by a spreadsheet. In :codes any
// cell with a digit is marked as text, and in :words any that would pass for a number, such as 007.
// A number in :general stays a number.
const sample_formats: List<csv.ColumnFormat> = [
  :codes,    // code
  :words,    // source
  :words,    // species
  :words,    // notes
  :general,  // ring_count
  :codes,    // narrow_rings
  :general,  // last_year
  :general,  // accepted_year
  :general,  // accepted_strength
  :general,  // accepted_as
]

// `last_year` is blank unless it's known.
export query samples_file(user: User, db: State) -> Download {
  viewer = colleague(user)
  var sheet = csv.Writer.for_people(',', sample_formats)
  sheet.write_row(report_headings + accepted_headings)
  for (_, sample) in db.all_samples(viewer) {
    Report { code, source, species, notes, ring_count, narrow_rings, last_year } = Report.of(sample)
    accepted: Evidence? = if sample.dating is :accepted(acceptance) { acceptance.fit } else { none }
    rating = accepted?.rating
    sheet.write_row([
      code,
      source,
      species,
      notes,
      "{ring_count}",
      narrow_rings,
      last_year,
      accepted.map(it => year_text(it.last_year)) else "",
      rating.map(it => "{it.strength}") else "",
      rating.map(it => Text(grounds_text(it.grounds))) else "",
    ])
  }

  Download(db, viewer, "samples.csv", for_excel(sheet.take_text()))
}

export query pattern_file(user: User, db: State) -> Download {
  claim succeeds == (user.role >= Role.technician.rank())
  claim if succeeds {
    any pooled: Pattern {
      is_pattern_of(pooled, db.sample_rows(), without: none)
        and result.text == pattern_sheet(pooled)
    }
  }

  viewer = colleague(user)
  sheet = pattern_sheet(pattern_of(db.all_samples(viewer), without: none))
  Download(db, viewer, "pattern.csv", sheet)
}

fn pattern_sheet(pooled: Pattern) -> Text {
  var sheet = csv.Writer.for_people(',')
  sheet.write_row(["year", "samples", "narrow", "percent_narrow"])
  for index, tally in pooled.tallies {
    if tally.grown == 0 { continue }
    year = year_text(pooled.first_year + index)
    sheet.write_row([year, "{tally.grown}", "{tally.narrow}", "{tally.percent()}"])
  }

  for_excel(sheet.take_text())
}

// Without this mark, Excel misreads letters that aren't ASCII.
fn for_excel(text: Str) -> Text { "\u{feff}{text}" }
