import test_tabs { BrowserTab, css }
import server/scenarios { becomes_true }
import ./decisions { look_at }
import ./main { play }
import ./matches { beam, oak, report_oak_and_beam, the_seven }
import ./people { lab_head }
import ./practice
import ./reports { Report, core }

with scenarios

fn cells(tab: BrowserTab) -> Text {
  tab.texts(css("tbody td")).filter(cell => cell != "").join("|")
}

test "each undated sample is listed with its best position, the waiting first" with test_tabs {
  play(() => {
    boss = lab_head()
    id = report_oak_and_beam(boss)
    _ = boss.send(Server.reports.add(Report { code: "PEG", ring_count: 12 }))
    tab = boss.open_tab("/undated")
    expect cells(tab)
      == "BEAM|40|Firm|1960|5.4|1960|40|+2|4|Waiting|PEG|12|No match|None|None|Waiting"

    boss.send(Server.decisions.decline(look_at(boss, id), ""))
    expect becomes_true(
      15s,
      () => cells(tab)
        == "PEG|12|No match|None|None|Waiting|BEAM|40|Firm|1960|5.4|1960|40|+2|4|Left undated",
    )
    _ = boss.send(Server.reports.add(core("FAR-AWAY", "1500")))
    expect becomes_true(15s, () => tab.is_visible("Left undated, on an older pattern"))
  })
}

test "the practice set's undated samples have their verdicts, and sort by position or strength"
    with test_tabs {
  play(() => {
    boss = lab_head()
    boss.send(Server.practice.load())
    tab = boss.open_tab("/undated")
    rows = tab.texts(css("tbody td")).chunks(11).map(row => "{row[0]}|{row[3..7].join("|")}")
    expect rows == [
      "BARN-1|Firm|1703|10.2|1703",
      "PRI-01|Firm|1598|8.7|1598",
      "SHIP-1|No match|1693|3.5|1523",
      "PEG-01|No match|None||None",
    ]
    expect sort_by(tab, "Strongest position") == ["PRI-01", "SHIP-1", "BARN-1", "PEG-01"]
    expect sort_by(tab, "Strength") == ["SHIP-1", "PRI-01", "BARN-1", "PEG-01"]
    expect sort_by(tab, "Strength") == ["BARN-1", "PRI-01", "SHIP-1", "PEG-01"]
  })
}

test "verdicts sort from firm to no match, and not by their spelling" with test_tabs {
  play(() => {
    boss = lab_head()
    reports = [
      Report { code: "A", ring_count: 30, narrow_rings: the_seven, last_year: "1900" },
      Report { code: "NO-MATCH", ring_count: 30 },
      Report { code: "FIRM", ring_count: 30, narrow_rings: "{the_seven}, 8" },
      Report { code: "TENTATIVE", ring_count: 30, narrow_rings: "2, 5, 11, 16, 20, 27" },
    ]

    for report in reports { _ = boss.send(Server.reports.add(report)) }
    tab = boss.open_tab("/undated")
    expect sort_by(tab, "Verdict") == ["FIRM", "TENTATIVE", "NO-MATCH"]
    expect sort_by(tab, "Verdict") == ["NO-MATCH", "TENTATIVE", "FIRM"]
  })
}

// Returns the codes in their new order.
fn sort_by(tab: BrowserTab, heading: Str) -> List<Text> {
  tab.click(css("th button", text: heading))
  tab.texts(css("tbody a"))
}

test "a mistyped year is found by matching its sample against the others" with test_tabs {
  play(() => {
    boss = lab_head()
    reports = [
      oak,
      Report { ..oak, code: "OAK-2" },
      Report { ..oak, code: "OAK-3" },
      Report { ..beam, last_year: "1996" },
      core("FAR-AWAY", "1500"),
    ]

    for report in reports { _ = boss.send(Server.reports.add(report)) }
    tab = boss.open_tab("/cross-check")
    expect tab.texts(css(".stats dd")) == ["3", "1", "1"]
    expect cells(tab) == "BEAM|1996|−2|1960|+2"
    tab.click("BEAM")
    expect tab.is_visible("It fits better with its last ring in 1960, which scores 4 more.")
  })
}

test "the practice set's beams match where they grew, and its one wrong year is found" {
  play(() => {
    boss = lab_head()
    boss.send(Server.practice.load())
    [barn, priory, ship, peg] = boss.send(Server.review.undated()) else panic("four are undated")
    expect (barn.best_year, priory.best_year, peg.best_year) == (some(1703), some(1598), none)
    expect (ship.score else 1) <= 0
    doubts = boss.send(Server.review.checks()).doubts
    expect doubts.map(doubt => "{doubt.code} {doubt.best_year}") == ["QUA-02 1822"]
  })
}
