import test_tabs { BrowserTab, css }
import server/scenarios
import ../share/rings { RingCount }
import ./helpers/lab { correct_to, head_with_practice_set, report_of, sample_id_of }
import ./helpers/page { position_shown, reason_is_needed, verdict_shown }
import ./helpers/users { joined, technician }
import ./helpers/wood { beam, oak, report_oak_and_beam, report_outscored_match, the_seven }
import ./main { play }
import ./reports { Report }

with scenarios

test "an undated sample gets every position that overlaps by thirty years, best first" {
  play(() => {
    ann = technician("ann")
    found = ann.send(Server.matches.for_sample(report_oak_and_beam(ann)))
    expect found.positions[0]
      == Fit { last_year: 1960, overlap: 40, matches: 3, mismatches: 1, strength: 5.4 }
    expect found.positions.map(fit => Int(fit.last_year)).sorted()
      == List.filled_by(81, i => 1930 + i)
  })
}

test "a dated sample never counts toward its own match" {
  play(() => {
    ann = technician("ann")
    id = ann.send(Server.reports.add(oak))
    expect ann.send(Server.matches.for_sample(id)).positions.is_empty()

    _ = ann.send(Server.reports.add(Report { ..beam, last_year: "1960" }))
    found = ann.send(Server.matches.for_sample(id))
    expect (found.pattern.first_year, found.pattern.tallies.size) == (1921, 40)
    expect found.positions[0]
      == Fit { last_year: 2000, overlap: 40, matches: 3, mismatches: 1, strength: 5.4 }
  })
}

test "no position is later than this year" {
  play(() => {
    ann = technician("ann")
    _ = ann.send(Server.reports.add(Report { ..oak, last_year: "2026" }))
    found = ann.send(Server.matches.for_sample(ann.send(Server.reports.add(beam))))
    expect found.positions.map(fit => Int(fit.last_year)).max() == 2027
  })
}

test "a newcomer can't tell whether a sample exists" {
  play(() => {
    (ann, mal) = (technician("ann"), joined("mal"))
    for id in [report_oak_and_beam(ann), "nothing"] {
      expect mal.send(Server.matches.for_sample(id)) fails e and e.kind is :forbidden
    }

    expect ann.send(Server.matches.for_sample("nothing")) fails e and e.kind is :not_found
  })
}

// ## Through the page

test "a sample is first shown at its strongest position, with the rings that count" with test_tabs {
  play(() => {
    ann = technician("ann")
    tab = ann.open_tab("/samples/{report_oak_and_beam(ann)}")
    expect position_shown(tab) == "Last ring in 1960 40 3 1 +2 5.4"
    expect tab.is_visible("Its rings would be 1921–1960")
    tab.click("The years that match, and those that don't")
    expect tab.texts(css(".year-lists dd")) == ["1923, 1931, 1950", "None", "1940"]

    // The chart begins in 1909, so 1921 is 12 along and 1940 is 31 along.
    expect tab.attribute(css(".strip .wood"), "x") == "12"
    expect tab.attribute(css(".share[data-year='1923']"), "x") == "14.1"
    expect tab.attribute(css(".mark.narrow_in_sample"), "x") == "31.1"
    expect tab.count(css(".mark.matched")) == 3 and tab.count(css(".mark")) == 4
    expect tab.texts(css(".depth .track-label span")) == ["Samples", "per year,", "0 to 1"]
  })
}

test "a match that spans 1 BC and AD 1 has its years as people write them" with test_tabs {
  play(() => {
    ann = technician("ann")
    _ = ann.send(Server.reports.add(Report { ..oak, last_year: "AD 60" }))
    tab = ann.open_tab("/samples/{ann.send(Server.reports.add(beam))}")
    expect tab.is_visible("Verdict: Firm") and tab.is_visible("Last ring in AD 20")
    expect tab.is_visible("Its rings would be 20 BC–AD 20")
    tab.click("The years that match, and those that don't")
    expect tab.texts(css(".year-lists dd")) == ["18 BC, 10 BC, AD 10", "None", "1 BC"]
  })
}

test "sliding stops where fewer than thirty years would overlap" with test_tabs {
  play(() => {
    ann = technician("ann")
    tab = ann.open_tab("/samples/{report_oak_and_beam(ann)}")
    tab.click("Later")
    expect position_shown(tab) == "Last ring in 1961 40 0 7 −7 0.0"
    tab.type("Position", "0")
    expect position_shown(tab) == "Last ring in 1930 30 1 3 −2 1.9" and tab.is_disabled("Earlier")
    tab.type("Position", "80")
    expect position_shown(tab) == "Last ring in 2010 30 0 5 −5 0.0" and tab.is_disabled("Later")
  })
}

test "a sample can be dragged along the chart" with test_tabs {
  play(() => {
    ann = technician("ann")
    tab = ann.open_tab("/samples/{report_oak_and_beam(ann)}")
    strip = css(".strip svg")
    tab.point_at(strip, 20.0, 1.0)
    tab.pointer_down()
    tab.point_at(strip, 25.0, 1.0)
    tab.pointer_up()
    expect tab.is_visible("Last ring in 1965")
    expect tab.attribute(css(".strip .wood"), "x") == "17"
  })
}

test "a sample that has no position says why" with test_tabs {
  play(() => {
    ann = technician("ann")
    tab = ann.open_tab("/samples/{ann.send(Server.reports.add(oak))}")
    expect tab.has_text(css("main"), "and no other sample is dated yet.")
    short = Report { ..beam, ring_count: 29, narrow_rings: "3, 11" }
    tab.visit("/samples/{ann.send(Server.reports.add(short))}")
    expect tab.has_text(css("main"), "and this sample has only 29 rings.")
  })
}

test "a sample has to reach across a gap in the pattern to overlap by thirty years" with test_tabs {
  play(() => {
    ann = technician("ann")
    reports = [
      Report { code: "A", ring_count: 15, last_year: "1915" },
      Report { code: "B", ring_count: 15, last_year: "1940" },
      Report { code: "U", ring_count: 39 },
      Report { code: "V", ring_count: 40 },
    ]

    for report in reports { _ = ann.send(Server.reports.add(report)) }
    tab = ann.open_tab("/samples/{sample_id_of(ann, "U")}")
    expect tab.is_visible(
      "A position needs 30 overlapping years, and the other dated samples don't yet cover that many within its length."
    )

    tab.visit("/samples/{sample_id_of(ann, "V")}")
    expect position_shown(tab) == "Last ring in 1940 30 0 0 0 0.0"
    expect tab.is_visible("Only one position can be offered.")

    tab.visit("/samples/{sample_id_of(ann, "A")}")
    expect tab.is_visible("This year was reported as known. It wasn't accepted from a match.")
    expect tab.is_visible("At this year it overlaps the other samples too little to be checked.")
  })
}

test "the best positions are listed by score, and each can be shown" with test_tabs {
  play(() => {
    ann = technician("ann")
    tab = ann.open_tab("/samples/{report_oak_and_beam(ann)}")
    rows = tab.texts(css(".best tbody td")).chunks(6).map(cells => cells.join(" "))
    expect rows == [
      "1960 40 3 1 +2 5.4", "1996 40 1 3 −2 3.0", "2005 35 1 3 −2 2.8", "1930 30 1 3 −2 1.9",
      "1987 40 1 4 −3 1.9",
    ]
    expect tab.is_visible("1960 scores 4 more than any other position.")
    tab.click("Show 1996")
    expect position_shown(tab) == "Last ring in 1996 40 1 3 −2 3.0"

    // The chart of scores runs from 1930, and down from +2 to −7.
    expect tab.attribute(css(".scores .current"), "d") == "M66 4h1V10h-1z"
    expect (tab.attribute(css(".scores path:first-child"), "d") else "").starts_with(
      "M30 0h1V10h-1z"
    )
  })
}

test "pressing the chart of scores shows the position there" with test_tabs {
  play(() => {
    ann = technician("ann")
    tab = ann.open_tab("/samples/{report_oak_and_beam(ann)}")
    tab.point_at(css(".scores svg"), 66.5, 8.0)
    tab.pointer_down()
    tab.pointer_up()
    expect tab.is_visible("Last ring in 1996")
  })
}

test "a tie for first place is called one, and so is a sample that fits nowhere" with test_tabs {
  play(() => {
    ann = technician("ann")
    _ = ann.send(Server.reports.add(Report { ..oak, narrow_rings: "" }))
    tab = ann.open_tab(
      "/samples/{ann.send(Server.reports.add(Report { ..beam, narrow_rings: "" }))}"
    )
    expect tab.is_visible(
      "81 positions tie for first place. None has more matches than mismatches."
    )
  })
}

// ## Verdicts

// The year and the strength of each position in the "best" or the "strongest" list.
fn listed(tab: BrowserTab, list: Str) -> List<Text> {
  tab.texts(css(".{list} tbody td")).chunks(6).map(cells => "{cells[0]} {cells[5]}")
}

test "the practice set's undated samples each have a verdict, and say why" with test_tabs {
  play(() => {
    boss = head_with_practice_set()
    tab = boss.open_tab("/samples/{sample_id_of(boss, "BARN-1")}")
    expect verdict_shown(tab)
      == "Verdict: Firm. The strongest position, 1703, has a strength of 10.2, and no other has more than 3.4."
    expect listed(tab, "strongest") == ["1703 10.2", "1622 3.4", "1515 3.1", "1674 3.0", "1538 2.9"]
    expect listed(tab, "best")[..2] == ["1703 10.2", "1515 3.1"]

    tab.visit("/samples/{sample_id_of(boss, "PRI-01")}")
    expect tab.is_visible("Verdict: Firm") and listed(tab, "strongest")[0] == "1598 8.7"

    tab.visit("/samples/{sample_id_of(boss, "SHIP-1")}")
    expect verdict_shown(tab)
      == "Verdict: No match. The strongest position, 1693, has a strength of 3.5, and anything under 4.0 may well be luck."
    expect listed(tab, "best")[0] == "1523 2.6" and tab.is_visible("Last ring in 1693")

    tab.visit("/samples/{sample_id_of(boss, "PEG-01")}")
    expect verdict_shown(tab)
      == "Verdict: No match. No position is offered, so there's nothing to judge."
    expect position_shown(tab) == "" and listed(tab, "strongest").is_empty()
  })
}

test "a sample with one position needs no lead" with test_tabs {
  play(() => {
    ann = technician("ann")
    a = Report { code: "A", ring_count: 30, narrow_rings: the_seven, last_year: "1900" }
    _ = ann.send(Server.reports.add(a))
    (narrow_rings, strength, verdict, reason) = each<(Text, Str, Str, Str)>(
      ("{the_seven}, 8", "5.0", "Firm", "and no other is offered."),
      ("2, 5, 11, 16, 20, 27", "4.9", "Tentative", "but a firm match needs 5.0."),
      ("2, 5, 11, 16", "3.8", "No match", "may well be luck."),
      ("", "0.0", "No match", "may well be luck."),
      ("1-30", "0.0", "No match", "may well be luck."),
    )

    id = ann.send(Server.reports.add(Report { code: "U", ring_count: 30, narrow_rings }))
    tab = ann.open_tab("/samples/{id}")
    expect listed(tab, "strongest") == ["1900 {strength}"]
    expect tab.is_visible("Verdict: {verdict}") and verdict_shown(tab).ends_with(reason)
  })
}

test "a verdict blames the matches only if the strength and the lead are enough" with test_tabs {
  play(() => {
    ann = technician("ann")
    (ring_count, narrow_rings, reason) = each<(RingCount, Text, Str)>(
      (30, "10", "5.4, but it has 1 match, and a firm one needs 3."),
      (30, "10, 11", "3.8, and anything under 4.0 may well be luck."),
      (36, "10, 11", "4.1, but a firm match needs 5.0."),
      (61, "10, 41", "5.4, but 1900 has 5.4, and a firm match has to lead by 1.0."),
    )

    a = Report { code: "A", ring_count, narrow_rings, last_year: "1900" }
    _ = ann.send(Server.reports.add(a))
    id = ann.send(Server.reports.add(Report { code: "U", ring_count, narrow_rings: "10" }))
    expect verdict_shown(ann.open_tab("/samples/{id}")).ends_with(reason)
  })
}

test "an undated sample opens at its firm position, and each of the strongest can be shown"
    with test_tabs {
  play(() => {
    ann = technician("ann")
    tab = ann.open_tab("/samples/{report_outscored_match(ann)}")
    expect tab.is_visible("Verdict: Firm")
    expect position_shown(tab) == "Last ring in 1900 100 7 8 −1 5.9"
    expect listed(tab, "best")[0] == "1969 0.0"
    expect listed(tab, "strongest")[..2] == ["1900 5.9", "1889 4.5"]
    tab.click("Show 1889, strength 4.5")
    expect position_shown(tab) == "Last ring in 1889 89 6 10 −4 4.5"
    tab.click("Show 1969")
    expect position_shown(tab) == "Last ring in 1969 31 0 0 0 0.0"
  })
}

test "an undated sample opens at its strongest position, and a dated one at its own year"
    with test_tabs {
  play(() => {
    boss = head_with_practice_set()
    tab = boss.open_tab("/samples/{sample_id_of(boss, "SHIP-1")}")
    expect tab.is_visible("Last ring in 1693") and tab.texts(css(".figures dd")).last() == "3.5"
    expect tab.is_visible("Accept 1693") and tab.is_visible(reason_is_needed)
    expect listed(tab, "best")[0] == "1523 2.6"

    for (code, year) in [("BARN-1", 1703), ("QUA-02", 1832)] {
      tab.visit("/samples/{sample_id_of(boss, code)}")
      expect tab.is_visible("Last ring in {year}")
    }
  })
}

test "a dated sample whose own year isn't offered opens at its best position" with test_tabs {
  play(() => {
    boss = head_with_practice_set()
    ship = sample_id_of(boss, "SHIP-1")
    correct_to(boss, ship, Report { ..report_of(boss, ship), last_year: "1000" })
    expect boss.open_tab("/samples/{ship}").is_visible("Last ring in 1523")
  })
}

test "no strength is cut off, on a phone or a laptop, even beside a year BC" with test_tabs {
  set_time_limit(2m)
  play(() => {
    ann = technician("ann")
    _ = ann.send(Server.reports.add(Report { ..oak, last_year: "2000 BC" }))
    tab = ann.open_tab("/samples/{ann.send(Server.reports.add(beam))}")
    for width in [360, 1_130] {
      tab.resize(width, 800)
      for part in [".position", ".best div:has(> table)", ".strongest div:has(> table)"] {
        expect not tab.overflows_horizontally(css(part))
      }
    }
  })
}
