import test_tabs { BrowserTab, css }
import server/scenarios { becomes_true }
import ./decisions { look_at }
import ./main { play }
import ./matches { beam, oak, report_oak_and_beam }
import ./people { lab_head }
import ./practice
import ./reports { Report, core }

with scenarios

fn cells(tab: BrowserTab) -> Text {
  tab.texts(css("tbody td")).filter(cell => cell != "").join("|")
}

test "each undated sample is listed with its best position, the waiting first" with test_tabs {
  play(() => {
    boss = lab_head()
    id = report_oak_and_beam(boss)
    _ = boss.send(Server.reports.add(Report { code: "PEG", ring_count: 12 }))
    tab = boss.open_tab("/undated")
    expect cells(tab) == "BEAM|40|1960|40|+2|4|Waiting|PEG|12|None|Waiting"

    boss.send(Server.decisions.decline(look_at(boss, id), ""))
    expect becomes_true(
      15s,
      () => cells(tab) == "PEG|12|None|Waiting|BEAM|40|1960|40|+2|4|Left undated",
    )
    _ = boss.send(Server.reports.add(core("FAR-AWAY", "1500")))
    expect becomes_true(15s, () => tab.is_visible("Left undated, on an older pattern"))
  })
}

test "a mistyped year is found by matching its sample against the others" with test_tabs {
  play(() => {
    boss = lab_head()
    reports = [
      oak,
      Report { ..oak, code: "OAK-2" },
      Report { ..oak, code: "OAK-3" },
      Report { ..beam, last_year: "1996" },
      core("FAR-AWAY", "1500"),
    ]

    for report in reports { _ = boss.send(Server.reports.add(report)) }
    tab = boss.open_tab("/cross-check")
    expect tab.texts(css(".stats dd")) == ["3", "1", "1"]
    expect cells(tab) == "BEAM|1996|−2|1960|+2"
    tab.click("BEAM")
    expect tab.is_visible("It fits better with its last ring in 1960, which scores 4 more.")
  })
}

test "the practice set's beams match where they grew, and its one wrong year is found" {
  play(() => {
    boss = lab_head()
    boss.send(Server.practice.load())
    [barn, priory, ship, peg] = boss.send(Server.review.undated()) else panic("four are undated")
    expect (barn.best_year, priory.best_year, peg.best_year) == (some(1703), some(1598), none)
    expect (ship.score else 1) <= 0
    doubts = boss.send(Server.review.checks()).doubts
    expect doubts.map(doubt => "{doubt.code} {doubt.best_year}") == ["QUA-02 1822"]
  })
}
