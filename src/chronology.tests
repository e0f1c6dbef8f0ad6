import server/scenarios { TestClient }
import ./main { play }
import ./people { technician }
import ./reports { Report }

with scenarios

// Three dated samples, with a gap from 1910 to 1914, and one that's undated.
//
//     1900      1905      1910      1915
//     . N . . . N . . . .                     A
//             . N . N . .                     B
//                                   . . N . . C
fn report_small_lab(client: TestClient) {
  reports = [
    Report { code: "A", ring_count: 10, narrow_rings: "2, 6", last_year: "1909" },
    Report { code: "B", ring_count: 6, narrow_rings: "2, 4", last_year: "1909" },
    Report { code: "C", ring_count: 5, narrow_rings: "3", last_year: "1919" },
    Report { code: "BEAM", ring_count: 40, narrow_rings: "1-20" },
  ]

  for report in reports { _ = client.send(Server.reports.add(report)) }
}

test "the pattern pools the dated samples, and no others" {
  play(() => {
    ann = technician("ann")
    report_small_lab(ann)
    Chronology { pattern: pooled, samples } = ann.send(Server.chronology.current())
    expect samples.map(sample => sample.code) == ["C", "A", "B"]
    expect (pooled.first_year, pooled.last_year()) == (1900, 1919)
    expect [1901, 1905, 1906, 1907].map(year => pooled.at(year).percent()) == [100, 100, 0, 50]
  })
}
