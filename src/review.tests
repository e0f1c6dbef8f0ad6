import test_tabs { BrowserTab, css }
import server/scenarios { becomes_true }
import ./corrections { correct_to }
import ./decisions { look_at }
import ./main { play }
import ./matches { beam, oak, report_oak_and_beam, report_outscored_match, the_seven }
import ./people { lab_head, technician }
import ./practice { id_of, report_of }
import ./reports { Report, core }

with scenarios

fn cells(tab: BrowserTab, within: Str = "main") -> Text {
  tab.texts(css("{within} tbody td")).filter(cell => cell != "").join("|")
}

test "each undated sample is listed with its best position, the waiting first" with test_tabs {
  play(() => {
    boss = lab_head()
    id = report_oak_and_beam(boss)
    _ = boss.send(Server.reports.add(Report { code: "PEG", ring_count: 12 }))
    tab = boss.open_tab("/undated")
    expect cells(tab)
      == "BEAM|40|Firm|1960|5.4|1960|40|+2|4|Waiting|PEG|12|No match|None|None|Waiting"

    boss.send(Server.decisions.decline(look_at(boss, id), ""))
    expect becomes_true(
      15s,
      () => cells(tab)
        == "PEG|12|No match|None|None|Waiting|BEAM|40|Firm|1960|5.4|1960|40|+2|4|Left undated",
    )
    _ = boss.send(Server.reports.add(core("FAR-AWAY", "1500")))
    expect becomes_true(15s, () => tab.is_visible("Left undated, on an older pattern"))
  })
}

test "the practice set's undated samples have their verdicts, and sort by position or strength"
    with test_tabs {
  play(() => {
    boss = lab_head()
    boss.send(Server.practice.load())
    tab = boss.open_tab("/undated")
    rows = tab.texts(css("tbody td")).chunks(11).map(row => "{row[0]}|{row[3..7].join("|")}")
    expect rows == [
      "BARN-1|Firm|1703|10.2|1703",
      "PRI-01|Firm|1598|8.7|1598",
      "SHIP-1|No match|1693|3.5|1523",
      "PEG-01|No match|None||None",
    ]
    expect sort_by(tab, "Strongest position") == ["PRI-01", "SHIP-1", "BARN-1", "PEG-01"]
    expect sort_by(tab, "Strength") == ["SHIP-1", "PRI-01", "BARN-1", "PEG-01"]
    expect sort_by(tab, "Strength") == ["BARN-1", "PRI-01", "SHIP-1", "PEG-01"]
  })
}

test "verdicts sort from firm to no match, and not by their spelling" with test_tabs {
  play(() => {
    boss = lab_head()
    reports = [
      Report { code: "A", ring_count: 30, narrow_rings: the_seven, last_year: "1900" },
      Report { code: "NO-MATCH", ring_count: 30 },
      Report { code: "FIRM", ring_count: 30, narrow_rings: "{the_seven}, 8" },
      Report { code: "TENTATIVE", ring_count: 30, narrow_rings: "2, 5, 11, 16, 20, 27" },
    ]

    for report in reports { _ = boss.send(Server.reports.add(report)) }
    tab = boss.open_tab("/undated")
    expect sort_by(tab, "Verdict") == ["FIRM", "TENTATIVE", "NO-MATCH"]
    expect sort_by(tab, "Verdict") == ["NO-MATCH", "TENTATIVE", "FIRM"]
  })
}

// Returns the codes in their new order.
fn sort_by(tab: BrowserTab, heading: Str) -> List<Text> {
  tab.click(css("th button", text: heading))
  tab.texts(css("tbody a"))
}

test "only a lab head is sent a match to accept, and it's the firm one and not the best" {
  play(() => {
    (boss, ann) = (lab_head(), technician("ann"))
    id = report_outscored_match(ann)
    _ = ann.send(Server.reports.add(Report { code: "PEG", ring_count: 12 }))
    firm = FirmMatch {
      sample_id: id,
      rings_version: 0,
      pattern_version: 1,
      last_year: 1900,
      strength: 5.9,
    }

    expect boss.send(Server.review.undated()).map(row => row.to_accept) == [some(firm), none]
    expect ann.send(Server.review.undated()).map(row => row.to_accept) == [none, none]
  })
}

test "a mistyped year is found by matching its sample against the others" with test_tabs {
  play(() => {
    boss = lab_head()
    reports = [
      oak,
      Report { ..oak, code: "OAK-2" },
      Report { ..oak, code: "OAK-3" },
      Report { ..beam, last_year: "1996" },
      core("FAR-AWAY", "1500"),
    ]

    for report in reports { _ = boss.send(Server.reports.add(report)) }
    tab = boss.open_tab("/cross-check")
    expect tab.texts(css(".stats dd")) == ["3", "1", "0", "1"]
    expect cells(tab, within: ".doubted") == "BEAM|1996|3.0|1960|5.4"
    tab.click("BEAM")
    expect tab.is_visible("Doubted: its firm position is 1960, with a strength of 5.4.")
  })
}

test "the practice set's beams match where they grew, and its one wrong year is found" {
  play(() => {
    boss = lab_head()
    boss.send(Server.practice.load())
    [barn, priory, ship, peg] = boss.send(Server.review.undated()) else panic("four are undated")
    expect (barn.best_year, priory.best_year, peg.best_year) == (some(1703), some(1598), none)
    expect (ship.score else 1) <= 0
    doubts = boss.send(Server.review.checks()).doubted
    expect doubts.map(doubt => "{doubt.code} {doubt.strongest_year}") == ["QUA-02 1822"]
  })
}

test "the practice set's wrong year is doubted, even where it isn't offered, until it's right"
    with test_tabs {
  play(() => {
    boss = lab_head()
    boss.send(Server.practice.load())
    (quay, tab) = (id_of(boss, "QUA-02"), boss.open_tab("/cross-check"))
    expect tab.texts(css(".stats dt"))
      == ["Confirmed", "Doubted", "Unconfirmed", "Overlap too little to check"]
    expect tab.texts(css(".stats dd")) == ["16", "1", "0", "0"]
    expect cells(tab, within: ".doubted") == "QUA-02|Town quay, fender|1832|0.0|1822|9.4"

    correct_to(boss, quay, Report { ..report_of(boss, quay), last_year: "1282" })
    tab.reload()
    expect tab.texts(css(".stats dd")) == ["16", "1", "0", "0"]
    expect cells(tab, within: ".doubted") == "QUA-02|Town quay, fender|1282|Not offered|1822|9.4"
    tab.click("QUA-02")
    expect tab.is_visible("Doubted: its firm position is 1822, with a strength of 9.4.")

    correct_to(boss, quay, Report { ..report_of(boss, quay), last_year: "1822" })
    tab.visit("/cross-check")
    expect tab.texts(css(".stats dd")) == ["17", "0", "0", "0"]
  })
}

test "a year that's offered but not firm is unconfirmed, and listed apart" with test_tabs {
  play(() => {
    boss = lab_head()
    a = Report { code: "A", ring_count: 30, narrow_rings: the_seven, last_year: "1900" }
    b = Report { ..a, code: "B", narrow_rings: "2, 5, 11, 16, 20, 27" }
    c = Report { ..a, code: "C", ring_count: 20, narrow_rings: "3" }
    for report in [a, b, c] { _ = boss.send(Server.reports.add(report)) }
    tab = boss.open_tab("/cross-check")
    expect tab.texts(css(".stats dd")) == ["0", "0", "2", "1"]
    expect tab.is_visible("No date is doubted.")
    expect cells(tab, within: ".unconfirmed") == "A|1900|4.4|1900|4.4|B|1900|4.5|1900|4.5"
    tab.click("A")
    expect tab.is_visible("Verdict: Tentative")
    expect tab.is_visible("Unconfirmed: this year has a strength of 4.4, but no position is firm.")
  })
}
