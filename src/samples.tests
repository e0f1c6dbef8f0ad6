import test_tabs { BrowserTab, css }
import server/scenarios { anonymous, wait }
import ./helpers/users { joined, technician }
import ./helpers/wood { oak, report_oak_and_beam }
import ./main { play }
import ./reports { Report }

with scenarios

test "a new lab has no samples" with test_tabs {
  play(() => {
    expect technician("ann")
      .open_tab("/samples")
      .has_text(css("main"), "No samples have been reported")
  })
}

test "neither a visitor nor a newcomer can list the samples" {
  play(() => {
    expect anonymous().send(Server.samples.list()) fails e and e.kind is :signed_out
    expect joined("mal").send(Server.samples.list()) fails e and e.kind is :forbidden
  })
}

test "the list has each sample's counts and years, and leads to its report" with test_tabs {
  play(() => {
    ann = technician("ann")
    _ = report_oak_and_beam(ann)
    tab = ann.open_tab("/samples")
    expect tab.texts(css("tbody td")).filter(cell => cell != "").join("|")
      == "BEAM|40|4|Undated|ann|OAK|100|5|1901|2000|Known year|ann"
    tab.click("OAK")
    expect tab.is_visible("Known year: 2000") and tab.is_visible("10, 23, 31, 50, 76")
  })
}

test "a search finds a year BC as it's written" with test_tabs {
  play(() => {
    ann = technician("ann")
    for report in [oak, Report { ..oak, code: "BOG", last_year: "330 BC" }] {
      _ = ann.send(Server.reports.add(report))
    }

    tab = ann.open_tab("/samples")
    expect found_by(tab, "330 BC") == ["BOG"] and found_by(tab, "329") == []
  })
}

fn found_by(tab: BrowserTab, search: Str) -> List<Text> {
  tab.type("Search", search)
  wait(2s)
  tab.texts(css("tbody .row-link"))
}

test "a search for what any cell shows finds its row" with test_tabs {
  play(() => {
    ann = technician("ann")
    _ = ann.send(Server.reports.add(Report {
      ..oak,
      source: "Holt Wood",
      species: "Sessile oak",
      ring_count: 1_200,
      last_year: each("", "330 BC", "1 BC", "AD 45", "1642"),
    }))

    tab = ann.open_tab("/samples")
    for cell in tab.texts(css("tbody td")) { expect found_by(tab, cell) == ["OAK"] }
  })
}
