import test_tabs { css }
import server/scenarios
import ./helpers/lab { correct_to, head_with_practice_set, report_of, sample_id_of }
import ./helpers/page { cells }
import ./helpers/users { lab_head }
import ./helpers/wood { beam, core, oak, the_seven }
import ./main { play }
import ./reports { Report }

with scenarios

test "a mistyped year is found by matching its sample against the others" with test_tabs {
  play(() => {
    boss = lab_head()
    reports = [
      oak,
      Report { ..oak, code: "OAK-2" },
      Report { ..oak, code: "OAK-3" },
      Report { ..beam, last_year: "1996" },
      core("FAR-AWAY", "1500"),
    ]

    for report in reports { _ = boss.send(Server.reports.add(report)) }
    tab = boss.open_tab("/cross-check")
    expect tab.texts(css(".stats dd")) == ["3", "1", "0", "1"]
    expect cells(tab, within: ".doubted") == "BEAM|1996|3.0|1960|5.4"
    tab.click("BEAM")
    expect tab.is_visible("Doubted: its firm position is 1960, with a strength of 5.4.")
  })
}

test "the practice set's wrong year is doubted, even where it isn't offered, until it's right"
    with test_tabs {
  play(() => {
    boss = head_with_practice_set()
    (quay, tab) = (sample_id_of(boss, "QUA-02"), boss.open_tab("/cross-check"))
    expect tab.texts(css(".stats dt"))
      == ["Confirmed", "Doubted", "Unconfirmed", "Overlap too little to check"]
    expect tab.texts(css(".stats dd")) == ["16", "1", "0", "0"]
    expect cells(tab, within: ".doubted") == "QUA-02|Town quay, fender|1832|0.0|1822|9.4"

    correct_to(boss, quay, Report { ..report_of(boss, quay), last_year: "1282" })
    tab.reload()
    expect tab.texts(css(".stats dd")) == ["16", "1", "0", "0"]
    expect cells(tab, within: ".doubted") == "QUA-02|Town quay, fender|1282|Not offered|1822|9.4"
    tab.click("QUA-02")
    expect tab.is_visible("Doubted: its firm position is 1822, with a strength of 9.4.")

    correct_to(boss, quay, Report { ..report_of(boss, quay), last_year: "1822" })
    tab.visit("/cross-check")
    expect tab.texts(css(".stats dd")) == ["17", "0", "0", "0"]
  })
}

test "a year that's offered but not firm is unconfirmed, and listed apart" with test_tabs {
  play(() => {
    boss = lab_head()
    a = Report { code: "A", ring_count: 30, narrow_rings: the_seven, last_year: "1900" }
    b = Report { ..a, code: "B", narrow_rings: "2, 5, 11, 16, 20, 27" }
    c = Report { ..a, code: "C", ring_count: 20, narrow_rings: "3" }
    for report in [a, b, c] { _ = boss.send(Server.reports.add(report)) }
    tab = boss.open_tab("/cross-check")
    expect tab.texts(css(".stats dd")) == ["0", "0", "2", "1"]
    expect tab.is_visible("No date is doubted.")
    expect cells(tab, within: ".unconfirmed") == "A|1900|4.4|1900|4.4|B|1900|4.5|1900|4.5"
    tab.click("A")
    expect tab.is_visible("Verdict: Tentative")
    expect tab.is_visible("Unconfirmed: this year has a strength of 4.4, but no position is firm.")
  })
}
