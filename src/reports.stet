// What a technician types about a sample, and how that becomes a saved one.
import calls
import unicode
import server/backend { Tx }
import ../share/rings { RingCount, Rings, parse_rings }
import ../share/years { Year, parse_year, year_of }
import ./records { Caption, Code, Label, Note, Sample }
import ./state { State, author }

pub type RingList = Text where it.size <= 50_000, "That list is too long."

// `last_year` is blank unless it's known.
pub data Report {
  code: Code,
  source: Caption = "",
  species: Caption = "",
  notes: Note = "",
  ring_count: RingCount,
  narrow_rings: RingList = "",
  last_year: Caption = "",
}

// Returns the new sample's id.
export mutation add(edit db: State, edit tx: Tx, report: Report) -> Text {
  by = author(tx)
  sample = Sample {
    label: report.label(),
    reporter_id: by.id,
    reported_at: tx.now,
    rings: report.rings(),
    dating: if report.year(tx.now) is some(year) { :known(year) } else { :undated },
  }

  db.add_sample(edit tx, by, sample)
}

fn Report.label(self) -> Label {
  code = Code.of(Text(unicode.trim(@code))) else fail calls.invalid("Enter a code.", field: "code")
  Label { code, source: tidy(@source), species: tidy(@species), notes: @notes }
}

fn tidy(caption: Caption) -> Caption {
  Caption.of(Text(unicode.trim(caption))) else panic("trimming can't make it longer")
}

fn Report.rings(self) -> Rings {
  parse_rings(@ring_count, @narrow_rings) catch e {
    fail calls.invalid(e.reason, field: "narrow_rings")
  }
}

fn Report.year(self, now: Moment) -> Year? {
  if @last_year.is_blank() { return none }
  year = parse_year(@last_year)
    else fail calls.invalid("Enter a year such as 1642 or 330 BC.", field: "last_year")

  if year > year_of(now) {
    fail calls.invalid("That year is in the future.", field: "last_year")
  }

  year
}
