import test_tabs
import server/scenarios
import ./helpers/lab { accept_now, import_text }
import ./helpers/users { lab_head, technician }
import ./helpers/wood { report_oak_and_beam }
import ./main { play }

with scenarios

test "the pattern's file has a row for each year that's covered, and none for a gap" {
  play(() => {
    ann = technician("ann")
    headings = "code,ring_count,narrow_rings,last_year\n"
    _ = import_text(ann, "{headings}A,3,1 3,1\nB,2,,1\nC,1,,1\nD,1,1,4\nUNDATED,9,1-9,\n")
    rows =
      csv.rows(ann.send(Server.spreadsheets.pattern_file()).text, ',').map(row => row.join("|"))
    expect rows == [
      "year|samples|narrow|percent_narrow", "2 BC|1|1|100", "1 BC|2|0|0", "AD 1|3|1|33",
      "AD 4|1|1|100",
    ]
  })
}

test "the samples and the pattern can be downloaded" with test_tabs {
  play(() => {
    boss = lab_head()
    accept_now(boss, report_oak_and_beam(boss), 1960)
    tab = boss.open_tab("/")
    tab.click("Download CSV")
    tab.click("Samples")
    tab.click("Download CSV")
    [years, listed] = tab.downloads().map(file => file.text()) else panic("two files were saved")
    expect years.lines().size == 101 and years.contains("\n1940,2,1,50\r")
    expect csv.rows(listed, ',')[2].map(csv.unescape_formula)
      == ["BEAM", "", "", "", "40", "3, 11, 20, 30", "", "1960", "5.4", "firm"]
  })
}
