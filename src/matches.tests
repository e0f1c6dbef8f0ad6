import test_tabs { BrowserTab, css }
import server/scenarios { TestClient }
import ./account { joined }
import ./main { play }
import ./people { technician }
import ./reports { Report }

with scenarios

// This covers 1901 to 2000, and is narrow in 1910, 1923, 1931, 1950 and 1976.
pub const oak = Report {
  code: "OAK",
  ring_count: 100,
  narrow_rings: "10, 23, 31, 50, 76",
  last_year: "2000",
}

// If this ends in 1960, it's narrow in 1923, 1931, 1940 and 1950. That's three matches and one
// mismatch. Anywhere else it has one match at most.
pub const beam = Report { code: "BEAM", ring_count: 40, narrow_rings: "3, 11, 20, 30" }

// Reports the oak and the beam, and returns the beam's id.
pub fn report_oak_and_beam(client: TestClient) -> Text {
  _ = client.send(Server.reports.add(oak))
  client.send(Server.reports.add(beam))
}

test "an undated sample gets every position that overlaps by thirty years, best first" {
  play(() => {
    ann = technician("ann")
    found = ann.send(Server.matches.for_sample(report_oak_and_beam(ann)))
    expect found.positions[0]
      == Fit { last_year: 1960, overlap: 40, matches: 3, mismatches: 1, strength: 5.4 }
    expect found.positions.map(fit => Int(fit.last_year)).sorted()
      == List.filled_by(81, i => 1930 + i)
  })
}

test "a dated sample never counts toward its own match" {
  play(() => {
    ann = technician("ann")
    id = ann.send(Server.reports.add(oak))
    expect ann.send(Server.matches.for_sample(id)).positions.is_empty()

    _ = ann.send(Server.reports.add(Report { ..beam, last_year: "1960" }))
    found = ann.send(Server.matches.for_sample(id))
    expect (found.pattern.first_year, found.pattern.tallies.size) == (1921, 40)
    expect found.positions[0]
      == Fit { last_year: 2000, overlap: 40, matches: 3, mismatches: 1, strength: 5.4 }
  })
}

test "no position is later than this year" {
  play(() => {
    ann = technician("ann")
    _ = ann.send(Server.reports.add(Report { ..oak, last_year: "2026" }))
    found = ann.send(Server.matches.for_sample(ann.send(Server.reports.add(beam))))
    expect found.positions.map(fit => Int(fit.last_year)).max() == 2027
  })
}

test "a newcomer can't tell whether a sample exists" {
  play(() => {
    (ann, mal) = (technician("ann"), joined("mal"))
    for id in [report_oak_and_beam(ann), "nothing"] {
      expect mal.send(Server.matches.for_sample(id)) fails e and e.kind is :forbidden
    }

    expect ann.send(Server.matches.for_sample("nothing")) fails e and e.kind is :not_found
  })
}

// ## Through the page

// The heading, and then the overlap, matches, mismatches, score and strength.
pub fn position_shown(tab: BrowserTab) -> Text {
  (tab.texts(css(".position h2")) + tab.texts(css(".figures dd"))).join(" ")
}

test "a sample is first shown at its best position, with the rings that count" with test_tabs {
  play(() => {
    ann = technician("ann")
    tab = ann.open_tab("/samples/{report_oak_and_beam(ann)}")
    expect position_shown(tab) == "Last ring in 1960 40 3 1 +2 5.4"
    expect tab.is_visible("Its rings would be 1921–1960")
    tab.click("The years that match, and those that don't")
    expect tab.texts(css(".year-lists dd")) == ["1923, 1931, 1950", "None", "1940"]

    // The chart begins in 1909, so 1921 is 12 along and 1940 is 31 along.
    expect tab.attribute(css(".strip .wood"), "x") == "12"
    expect tab.attribute(css(".share[data-year='1923']"), "x") == "14.1"
    expect tab.attribute(css(".mark.narrow_in_sample"), "x") == "31.1"
    expect tab.count(css(".mark.matched")) == 3 and tab.count(css(".mark")) == 4
  })
}

test "sliding stops where fewer than thirty years would overlap" with test_tabs {
  play(() => {
    ann = technician("ann")
    tab = ann.open_tab("/samples/{report_oak_and_beam(ann)}")
    tab.click("Later")
    expect position_shown(tab) == "Last ring in 1961 40 0 7 −7 0.0"
    tab.type("Position", "0")
    expect position_shown(tab) == "Last ring in 1930 30 1 3 −2 1.9" and tab.is_disabled("Earlier")
    tab.type("Position", "80")
    expect position_shown(tab) == "Last ring in 2010 30 0 5 −5 0.0" and tab.is_disabled("Later")
  })
}

test "a sample can be dragged along the chart" with test_tabs {
  play(() => {
    ann = technician("ann")
    tab = ann.open_tab("/samples/{report_oak_and_beam(ann)}")
    strip = css(".strip svg")
    tab.point_at(strip, 20.0, 1.0)
    tab.pointer_down()
    tab.point_at(strip, 25.0, 1.0)
    tab.pointer_up()
    expect tab.is_visible("Last ring in 1965")
    expect tab.attribute(css(".strip .wood"), "x") == "17"
  })
}

test "a sample that has no position says why" with test_tabs {
  play(() => {
    ann = technician("ann")
    tab = ann.open_tab("/samples/{ann.send(Server.reports.add(oak))}")
    expect tab.has_text(css("main"), "and no other sample is dated yet.")
    short = Report { ..beam, ring_count: 29, narrow_rings: "3, 11" }
    tab.visit("/samples/{ann.send(Server.reports.add(short))}")
    expect tab.has_text(css("main"), "and this sample has only 29 rings.")
  })
}

test "the best positions are listed by score, and each can be shown" with test_tabs {
  play(() => {
    ann = technician("ann")
    tab = ann.open_tab("/samples/{report_oak_and_beam(ann)}")
    rows = tab.texts(css(".best tbody td")).chunks(6).map(cells => cells.join(" "))
    expect rows == [
      "1960 40 3 1 +2 5.4", "1996 40 1 3 −2 3.0", "2005 35 1 3 −2 2.8", "1930 30 1 3 −2 1.9",
      "1987 40 1 4 −3 1.9",
    ]
    expect tab.is_visible("1960 scores 4 more than any other position.")
    tab.click("Show 1996")
    expect position_shown(tab) == "Last ring in 1996 40 1 3 −2 3.0"

    // The chart of scores runs from 1930, and down from +2 to −7.
    expect tab.attribute(css(".scores .current"), "d") == "M66 4h1V10h-1z"
    expect (tab.attribute(css(".scores path:first-child"), "d") else "").starts_with(
      "M30 0h1V10h-1z"
    )
  })
}

test "pressing the chart of scores shows the position there" with test_tabs {
  play(() => {
    ann = technician("ann")
    tab = ann.open_tab("/samples/{report_oak_and_beam(ann)}")
    tab.point_at(css(".scores svg"), 66.5, 8.0)
    tab.pointer_down()
    tab.pointer_up()
    expect tab.is_visible("Last ring in 1996")
  })
}

test "a tie for first place is called one, and so is a sample that fits nowhere" with test_tabs {
  play(() => {
    ann = technician("ann")
    _ = ann.send(Server.reports.add(Report { ..oak, narrow_rings: "" }))
    tab = ann.open_tab(
      "/samples/{ann.send(Server.reports.add(Report { ..beam, narrow_rings: "" }))}"
    )
    expect tab.is_visible(
      "81 positions tie for first place. None has more matches than mismatches."
    )
  })
}
