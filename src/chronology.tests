import test_tabs { BrowserTab, css }
import server/scenarios { TestClient, becomes_true, wait }
import ../share/years { Year, year_text }
import ./helpers/users { lab_head, technician }
import ./main { play }
import ./reports { Report }

with scenarios

// Three dated samples, with a gap from 1910 to 1914, and one that's undated.
//
//     1900      1905      1910      1915
//     . N . . . N . . . .                     A
//             . N . N . .                     B
//                                   . . N . . C
fn report_small_lab(client: TestClient) {
  reports = [
    Report { code: "A", ring_count: 10, narrow_rings: "2, 6", last_year: "1909" },
    Report { code: "B", ring_count: 6, narrow_rings: "2, 4", last_year: "1909" },
    Report { code: "C", ring_count: 5, narrow_rings: "3", last_year: "1919" },
    Report { code: "BEAM", ring_count: 40, narrow_rings: "1-20" },
  ]

  for report in reports { _ = client.send(Server.reports.add(report)) }
}

test "the pattern pools the dated samples, and no others" {
  play(() => {
    ann = technician("ann")
    report_small_lab(ann)
    Chronology { pattern: pooled, samples, .. } = ann.send(Server.chronology.current())
    expect samples.map(sample => sample.code) == ["C", "A", "B"]
    expect (pooled.first_year, pooled.last_year()) == (1900, 1919)
    expect [1901, 1905, 1906, 1907].map(year => pooled.at(year).percent()) == [100, 100, 0, 50]
  })
}

// ## Through the page

fn attribute(tab: BrowserTab, selector: Str, name: Str) -> Text {
  tab.attribute(css(selector), name) else "nothing"
}

test "the first screen's figures and drawings are those of the dated samples" with test_tabs {
  play(() => {
    ann = technician("ann")
    report_small_lab(ann)
    tab = ann.open_tab("/")
    expect tab.texts(css(".stats dd:not(:has(a))"))
      == ["15", "1900–1919, with 5 missing", "4", "3", "1"]

    expect tab.count(css(".share")) == 4 and tab.count(css(".covered")) == 2
    bars = [1901, 1905, 1907, 1917].map(year => ".share[data-year='{year}']")
    expect bars.map(bar => attribute(tab, bar, "height")) == ["100", "100", "50", "100"]
    expect bars.map(bar => attribute(tab, bar, "y")) == ["0", "0", "50", "0"]
    expect tab.count(css(".share.narrow")) == 4
    expect bars.map(bar => attribute(tab, bar, "x")) == ["1.1", "5.1", "7.1", "17.1"]
    expect attribute(tab, ".depth path", "d") == "M0 0H0V1H4V2H10V0H15V1H20V0Z"

    expect tab.texts(css(".timber a")) == ["C", "A", "B"]
    expect attribute(tab, "[aria-label='B covers 1904–1909'] path", "d")
      == "M5 0h1v1h-1zM7 0h1v1h-1z"
  })
}

test "the chart can be zoomed, and read a year at a time" with test_tabs {
  play(() => {
    ann = technician("ann")
    report_small_lab(ann)
    tab = ann.open_tab("/")
    tab.type("Last year shown", "1908")
    expect tab.count(css(".share")) == 3 and tab.texts(css(".timber a")) == ["A", "B"]
    tab.press_in(css(".shares svg"), "left")
    expect tab.is_visible("1907: narrow in 1 of 2 samples (50%)")
  })
}

test "the chart is read across a missing year, from AD 1 back to 1 BC" with test_tabs {
  play(() => {
    ann = technician("ann")
    a = Report { code: "A", ring_count: 2, narrow_rings: "1", last_year: "1 BC" }
    b = Report { code: "B", ring_count: 1, last_year: "AD 2" }
    for report in [a, b] { _ = ann.send(Server.reports.add(report)) }
    tab = ann.open_tab("/")
    expect tab.texts(css(".stats dd"))[..2] == ["3", "2 BC–AD 2, with 1 missing"]
    for readout in [
      "AD 1: no dated sample grew in this year",
      "1 BC: narrow in 0 of 1 sample (0%)",
      "2 BC: narrow in 1 of 1 sample (100%)",
    ] {
      tab.press_in(css(".shares svg"), "left")
      expect tab.texts(css(".readout")) == [readout]
    }
  })
}

// What a screen reader is given for each of the zoom's sliders. With no text, that's the number.
fn spoken_years(tab: BrowserTab) -> List<Text> {
  ["First year shown", "Last year shown"].map(slider => {
    tab.attribute(slider, "aria-valuetext") else tab.value(slider)
  })
}

test "the zoom gives a screen reader its years as BC and AD" with test_tabs {
  play(() => {
    ann = technician("ann")
    _ = ann.send(Server.reports.add(Report { code: "A", ring_count: 100, last_year: "AD 5" }))
    tab = ann.open_tab("/")
    expect spoken_years(tab) == ["95 BC", "AD 5"]
    for _ in 0..4 { tab.press_in("Last year shown", "left") }
    expect spoken_years(tab) == ["95 BC", "AD 1"]
    tab.press_in("Last year shown", "left")
    expect spoken_years(tab) == ["95 BC", "1 BC"]
  })
}

// A slider is moved to a share of the way along its travel. A report may lengthen the pattern,
// which starts the zoom over.
type Move = first(u8) | last(u8) | report(Year)

type Moves = List<Move> where it.size <= 6

test "wherever the zoom is moved, its sliders give their years as the legend does" (moves: Moves)
    with test_tabs {
  set_time_limit(2m)
  play(() => {
    ann = technician("ann")
    _ = ann.send(Server.reports.add(Report { code: "A", ring_count: 100, last_year: "44 BC" }))
    tab = ann.open_tab("/")
    expect tab.is_visible("Showing {spoken_years(tab).join("–")}")
    for index, move in moves {
      match move {
        :first(share) => slide(tab, "First year shown", share)
        :last(share) => slide(tab, "Last year shown", share)
        :report(year) => {
          last_year = year_text(min(year, 2027))
          _ = ann.send(Server.reports.add(Report { code: "{index}", ring_count: 1, last_year }))
          wait(15s)
        }
      }

      expect tab.is_visible("Showing {spoken_years(tab).join("–")}")
    }
  })
}

fn slide(tab: BrowserTab, slider: Str, share: u8) {
  least = tab.attribute(slider, "min")?.to_int() else panic("it has a lower end")
  most = tab.attribute(slider, "max")?.to_int() else panic("it has an upper end")
  tab.type(slider, "{least + (most - least) * share / 255}")
}

test "a new lab has no pattern until its head loads the practice set" with test_tabs {
  play(() => {
    (bench, office) = (technician("ann").open_tab("/"), lab_head().open_tab("/"))
    expect bench.is_visible("There's no pattern yet")
      and not bench.is_visible("Load a practice set")
    office.click("Load a practice set")
    expect becomes_true(15s, () => bench.count(css(".timber")) == 17)
    expect not bench.is_visible("Remove the practice set")
    office.click("Remove the practice set")
    office.click("Remove")
    expect office.is_visible("There's no pattern yet")
  })
}

test "a pattern of a single ring can be drawn" with test_tabs {
  play(() => {
    ann = technician("ann")
    only = Report { code: "A", ring_count: 1, narrow_rings: "1", last_year: "15000 BC" }
    _ = ann.send(Server.reports.add(only))
    tab = ann.open_tab("/")
    expect tab.count(css(".share")) == 1 and tab.is_visible("Showing 15000 BC–15000 BC")
  })
}
