import server/scenarios { TestClient }
import ./account { joined }
import ./main { play }
import ./people { technician }
import ./reports { Report }

with scenarios

// This covers 1901 to 2000, and is narrow in 1910, 1923, 1931, 1950 and 1976.
pub const oak = Report {
  code: "OAK",
  ring_count: 100,
  narrow_rings: "10, 23, 31, 50, 76",
  last_year: "2000",
}

// If this ends in 1960, it's narrow in 1923, 1931, 1940 and 1950. That's three matches and one
// mismatch. Anywhere else it has one match at most.
pub const beam = Report { code: "BEAM", ring_count: 40, narrow_rings: "3, 11, 20, 30" }

// Reports the oak and the beam, and returns the beam's id.
pub fn report_oak_and_beam(client: TestClient) -> Text {
  _ = client.send(Server.reports.add(oak))
  client.send(Server.reports.add(beam))
}

test "an undated sample gets every position that overlaps by thirty years, best first" {
  play(() => {
    ann = technician("ann")
    found = ann.send(Server.matches.for_sample(report_oak_and_beam(ann)))
    expect found.positions[0] == Fit { last_year: 1960, overlap: 40, matches: 3, mismatches: 1 }
    expect found.positions.map(fit => Int(fit.last_year)).sorted()
      == List.filled_by(81, i => 1930 + i)
  })
}

test "a dated sample never counts toward its own match" {
  play(() => {
    ann = technician("ann")
    id = ann.send(Server.reports.add(oak))
    expect ann.send(Server.matches.for_sample(id)).positions.is_empty()

    _ = ann.send(Server.reports.add(Report { ..beam, last_year: "1960" }))
    found = ann.send(Server.matches.for_sample(id))
    expect (found.pattern.first_year, found.pattern.tallies.size) == (1921, 40)
    expect found.positions[0] == Fit { last_year: 2000, overlap: 40, matches: 3, mismatches: 1 }
  })
}

test "no position is later than this year" {
  play(() => {
    ann = technician("ann")
    _ = ann.send(Server.reports.add(Report { ..oak, last_year: "2026" }))
    found = ann.send(Server.matches.for_sample(ann.send(Server.reports.add(beam))))
    expect found.positions.map(fit => Int(fit.last_year)).max() == 2027
  })
}

test "a newcomer can't tell whether a sample exists" {
  play(() => {
    (ann, mal) = (technician("ann"), joined("mal"))
    for id in [report_oak_and_beam(ann), "nothing"] {
      expect mal.send(Server.matches.for_sample(id)) fails e and e.kind is :forbidden
    }

    expect ann.send(Server.matches.for_sample("nothing")) fails e and e.kind is :not_found
  })
}
