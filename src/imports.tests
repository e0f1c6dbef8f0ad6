import test_tabs { css }
import server/scenarios
import ./helpers/lab {
  accept_now, accepted_cells, correct_to, import_call, import_text, last_year_of, refusal_of,
  remove_now, sample_id_of, withdraw_call,
}
import ./helpers/page { comma_is_unclear }
import ./helpers/users { lab_head, technician }
import ./helpers/wood { beam, oak, report_oak_and_beam }
import ./main { play }
import ./reports
import ./samples

with scenarios

const headings = "code,ring_count,narrow_rings,last_year\n"

test "a file's rows are reported, however its headings are written" with test_tabs {
  play(() => {
    ann = technician("ann")
    tab = ann.open_tab("/import")
    tab.add_file(
      "lab.csv",
      "text/csv",
      "Code;Ring count;Narrow rings;Last year\nA;40;3, 9;330 BC\n;;;\nB;50;;\n",
    )
    tab.type("CSV file", "lab.csv")
    tab.click("Import")
    expect tab.is_visible("Imported 2 samples.") and tab.texts(css("tbody a")) == ["B", "A"]
    rows = ann.send(Server.samples.list())
    expect rows.map(row => (row.narrow_count, row.last_year)) == [(0, none), (2, some(-329))]
  })
}

test "one bad row stops the whole file, and its line is named" {
  play(() => {
    ann = technician("ann")
    expect refusal_of(ann, import_call("{headings}A,40,3,1900\nB,40,41,\n"))
      == "Nothing was imported. Line 3: There's no ring 41, since the last is ring 40."
    expect refusal_of(ann, import_call("{headings}A,40,3,1900\na,40,4,\n"))
      == "Nothing was imported. Line 3: Another sample already has the code a."
    expect refusal_of(ann, import_call("{headings}A,40,3,2999\n"))
      .ends_with("That year is in the future.")
    expect refusal_of(ann, import_call("{headings}A,0,3,\n"))
      .ends_with("Line 2: ring_count: Enter a count of 1 to 5,000 rings.")
    expect refusal_of(ann, import_call("code,ring_count,narrow,last_year\nA,40,3,\n"))
      .contains("“narrow”")
    expect refusal_of(ann, import_call("code,ring_count,narrow,last_year\nA,40,,\n"))
      .contains("narrow_rings: there's no column")
    expect refusal_of(ann, import_call("{headings}A,40,3,9,1900\n"))
      .contains("a different number of cells")
    expect refusal_of(ann, import_call(each("", headings)))
      == "That file has no rows under its headings."
    expect ann.send(Server.samples.list()).is_empty()
  })
}

test "a file is refused if a heading comes twice, or it isn't in UTF-8" {
  play(() => {
    ann = technician("ann")
    twice = "code,ring_count,narrow_rings,last_year,Last year\nA,40,3,1900,1900"
    expect refusal_of(ann, import_call(twice))
      == "Nothing was imported. Line 1: two columns have the same name"
    latin_1 = concat([headings, [0xd8], ",40,3,1900"])  // The code is Ø.
    expect refusal_of(ann, import_call(latin_1))
      == "Save the file as CSV in UTF-8, and choose it again."
  })
}

test "a file may have a hundred columns and no more, even if they're blank" {
  play(() => {
    ann = technician("ann")
    expect refusal_of(ann, import_call(with_blank_columns(97)))
      == "Nothing was imported. Line 1: a row has too many cells"
    expect import_text(ann, with_blank_columns(96)) == 1
    expect ann.send(Server.samples.list()).map(row => row.code) == ["A"]
  })
}

fn with_blank_columns(count: Size) -> Text {
  commas = ",".repeat(count)
  "code,ring_count,narrow_rings,last_year{commas}\nA,40,3,1900{commas}"
}

test "a thousands comma in the narrow rings stops the whole file" {
  play(() => {
    ann = technician("ann")
    expect refusal_of(ann, import_call("{headings}Z,40,3 9,1900\nA,2000,\"1,204 1,500\",1900\n"))
      == "Nothing was imported. Line 3: “1,204” {comma_is_unclear}"
    expect ann.send(Server.samples.list()).is_empty()
  })
}

const headings_read = "The headings that are read are: code, source, species, notes, ring_count, narrow_rings, last_year."

test "a filled column that the import doesn't know stops the whole file, and is named"
    with test_tabs {
  play(() => {
    ann = technician("ann")
    (file, problem) = each(
      (
        "code,site,ring_count,narrow_rings,last_year\nA,Mill,40,3 9,1900",
        "The column “site” has something in it, but the import doesn't know that heading.",
      ),
      (
        "code,ring_count,narrow_rings,last_year,\nA,40,3,9,1900",
        "Column 5 has something in it, but no heading.",
      ),
    )

    tab = ann.open_tab("/import")
    expect tab.has_text(css("form"), "under any other heading, or under none, the file is refused")
    tab.add_file("lab.csv", "text/csv", file)
    tab.type("CSV file", "lab.csv")
    tab.click("Import")
    expect ann.send(Server.samples.list()).is_empty()
    expect tab.texts(css(".field-error"))
      == ["Nothing was imported. Line 2: {problem} {headings_read}"]
  })
}

test "the first cell under an unknown heading is named, even after a ring that doesn't exist" {
  play(() => {
    ann = technician("ann")
    (rest, heading) = each(
      ("site,note\nA,40,3,1900,,\nB,40,3,1900,,bark\nC,40,3,1900,Mill,", "note"),
      ("site\nA,40,41,1900,\nB,40,3,1900,Mill", "site"),
    )

    expect refusal_of(ann, import_call("code,ring_count,narrow_rings,last_year,{rest}"))
      .starts_with("Nothing was imported. Line 3: The column “{heading}” has something in it")
    expect ann.send(Server.samples.list()).is_empty()
  })
}

test "a column that has only blank cells is ignored, with a heading or without" {
  play(() => {
    ann = technician("ann")
    expect import_text(ann, "Code, Ring Count,narrow_rings,last_year,site,\nA,40,3 9,1900,,") == 1
    expect ann.send(Server.samples.list())
        .map(row => (row.ring_count, row.narrow_count, row.last_year))
      == [(40, 2, some(1900))]
  })
}

table Heading | typed: Str          | fate: Fate {
  source      | "source"            | :saved
  species     | " Species"          | :saved
  notes       | "NOTES"             | :saved
  year        | "accepted_year"     | :ignored
  strength    | "Accepted strength" | :ignored
  grounds     | "accepted_as"       | :ignored
  note        | "note"              | :unknown
  find_site   | "Find Site"         | :unknown
  accepted_by | "accepted_by"       | :unknown
  missing     | ""                  | :unknown
}

// What should become of a filled cell.
type Fate = saved | ignored | unknown

// A column to put among the four that a file needs. It's filled in one of three rows, or in none.
data Extra { heading: Heading, place: u8, filled_row: u8 }

type Extras = List<Extra> where it.size <= 4

test "every filled cell is saved, or the file is refused and its column is named" (extras: Extras) {
  set_time_limit(2m)
  var sheet: List<List<Text>> = [["code", "ring_count", "narrow_rings", "last_year"]]
  for code in ["A", "B", "C"] { sheet.push([code, "40", "3", ""]) }
  for Extra { heading, place, filled_row } in extras {
    if heading is not :missing and sheet[0].has(heading.typed) { continue }
    at = Int(place) % (sheet[0].size + 1)
    sheet[0].insert(at, heading.typed)
    for row in 1..=3 {
      sheet[row].insert(
        at,
        if row == filled_row % 4 { "<{heading.fate.name} {heading.name}>" } else { " " },
      )
    }
  }

  play(() => {
    ann = technician("ann")
    outcome = refusal_of(ann, import_call(sheet.map(row => row.join(",")).join("\n")))
    download = ann.send(Server.spreadsheets.samples_file()).text
    var unknown = List<Text>()
    for row in sheet[1..] {
      for at, cell in row {
        heading = sheet[0][at]
        if cell.starts_with("<unknown") {
          unknown.push(if heading == "" { "Column {at + 1} " } else { "“{heading}”" })
        }

        if outcome == "It was saved." and cell.starts_with("<") {
          expect download.contains(cell) or cell.starts_with("<ignored")
        }
      }
    }

    if unknown.is_empty() {
      expect outcome == "It was saved."
    } else {
      expect unknown.any(name => outcome.contains(name)) and outcome.ends_with(headings_read)
      expect ann.send(Server.samples.list()).is_empty()
    }
  })
}

test "a file that's over any limit is refused at the file, and has to be split" with test_tabs {
  set_time_limit(2m)
  play(() => {
    ann = technician("ann")
    tab = ann.open_tab("/import")
    (count, rest) = each((20_001, "1,,"), (2_001, "5000,,"), (1_000, "40,{"3 ".repeat(1_000)},"))
    tab.add_file(
      "lab.csv",
      "text/csv",
      headings + List.filled_by(count, i => "{i},{rest}\n").join(""),
    )
    tab.type("CSV file", "lab.csv")
    tab.click("Import")
    expect tab.texts(css(".field-error")) == [
      "Nothing was imported. Split the file into smaller ones, each of at most 20,000 samples, 10,000,000 rings in all, and 2 MB.",
    ]
    expect ann.send(Server.samples.list()).is_empty()
  })
}

test "downloaded samples import as they were" {
  play(() => {
    ann = technician("ann")
    odd = Report {
      ..beam,
      code: "=1+1",
      source: "Øster \"mill\", east",
      notes: "a\nb",
      narrow_rings: "",
    }

    for report in [oak, odd] { _ = ann.send(Server.reports.add(report)) }
    file = ann.send(Server.spreadsheets.samples_file()).text
    expect not file.contains("\n=1+1")
    for row in ann.send(Server.samples.list()) { remove_now(ann, row.id) }
    expect import_text(ann, file) == 2 and ann.send(Server.spreadsheets.samples_file()).text == file
  })
}

test "an import ignores an accepted date, its strength and its grounds" {
  play(() => {
    boss = lab_head()
    id = report_oak_and_beam(boss)
    _ = boss.send(Server.reports.add(Report { ..beam, code: "B-2", narrow_rings: "5" }))
    correct_to(boss, id, Report { ..beam, source: "Mill" })
    accept_now(boss, id, 1960)
    file = boss.send(Server.spreadsheets.samples_file()).text
    boss.send(withdraw_call(boss, id))
    for row in boss.send(Server.samples.list()) { remove_now(boss, row.id) }
    expect import_text(boss, file) == 3 and last_year_of(boss, sample_id_of(boss, "BEAM")) is none
    for code in ["OAK", "BEAM"] { expect accepted_cells(boss, code) == ["", "", ""] }
  })
}
