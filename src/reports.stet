// What a technician types about a sample, and how that becomes a saved one.
import calls
import csv
import unicode
import server/backend { Tx }
import ../share/rings { RingCount, Rings, narrow_text, parse_rings }
import ../share/years { Year, parse_year, year_of, year_text }
import ./records { Caption, Code, Label, Note, Sample }
import ./state { Colleague, State }

pub type RingList = Text where it.size <= 50_000, "That list is too long."

// `last_year` is blank unless it's known.
pub data Report {
  code: Code,
  source: Caption = "",
  species: Caption = "",
  notes: Note = "",
  ring_count: RingCount,
  narrow_rings: RingList = "",
  last_year: Caption = "",
}

pub Report is csv.Csv

// Returns the new sample's id.
export mutation add(edit db: State, edit tx: Tx, report: Report) -> Text {
  by = db.reporter(tx)
  db.add_sample(edit tx, by, report.new_sample(by, tx.now))
}

pub fn Report.new_sample(self, by: Colleague, now: Moment) -> Sample {
  Sample {
    label: @label(),
    reporter_id: by.id,
    reported_at: now,
    rings: @rings(),
    dating: if @year(now) is some(known) { :known(known) } else { :undated },
  }
}

// An accepted year isn't part of the report.
pub fn Report.of(sample: Sample) -> Report {
  Label { code, source, species, notes } = sample.label
  Report {
    code,
    source,
    species,
    notes,
    ring_count: sample.rings.size,
    narrow_rings: narrow_text(sample.rings),
    last_year: if sample.dating is :known(year) { year_text(year) } else { "" },
  }
}

pub fn Report.label(self) -> Label {
  code = Code.of(Text(unicode.trim(@code))) else fail calls.invalid("Enter a code.", field: "code")
  Label { code, source: tidy(@source), species: tidy(@species), notes: @notes }
}

fn tidy(caption: Caption) -> Caption {
  Caption.of(Text(unicode.trim(caption))) else panic("trimming can't make it longer")
}

pub fn Report.rings(self) -> Rings {
  parse_rings(@ring_count, @narrow_rings) catch e {
    fail calls.invalid(e.reason, field: "narrow_rings")
  }
}

pub fn Report.year(self, now: Moment) -> Year? {
  if @last_year.is_blank() { return none }
  year = parse_year(@last_year)
    else fail calls.invalid("Enter a year such as 1642 or 330 BC.", field: "last_year")

  if year > year_of(now) {
    fail calls.invalid("That year is in the future.", field: "last_year")
  }

  year
}
