// The samples that the scenes report. Their fits were worked out by hand.
import server/scenarios { TestClient }
import ../reports { Report }
import ./lab { correct_to }

pub fn core(code: Str, last_year: Str = "") -> Report {
  Report { code, ring_count: 40, narrow_rings: "3, 9-10", last_year }
}

// This covers 1901 to 2000, and is narrow in 1910, 1923, 1931, 1950 and 1976.
pub const oak = Report {
  code: "OAK",
  ring_count: 100,
  narrow_rings: "10, 23, 31, 50, 76",
  last_year: "2000",
}

// If this ends in 1960, it's narrow in 1923, 1931, 1940 and 1950. That's three matches and one
// mismatch. Anywhere else it has one match at most.
pub const beam = Report { code: "BEAM", ring_count: 40, narrow_rings: "3, 11, 20, 30" }

// Reports the oak and the beam, and returns the beam's id.
pub fn report_oak_and_beam(client: TestClient) -> Text {
  _ = client.send(Server.reports.add(oak))
  client.send(Server.reports.add(beam))
}

// This changes the pattern, but no match against the oak.
pub const far = Report { code: "FAR", ring_count: 10, last_year: "1500" }

pub const the_seven = "2, 5, 11, 16, 20, 27, 29"

// Reports A and U, and returns U's id. It's firm at 1900, though two other positions score higher.
pub fn report_outscored_match(client: TestClient) -> Text {
  both = "33, 41, 47, 52, 58, 63, 69"
  a = Report { code: "A", ring_count: 100, narrow_rings: "4 9 15 22 26 {both}", last_year: "1900" }
  u = Report { code: "U", ring_count: 100, narrow_rings: "{both} 80 91 97" }
  _ = client.send(Server.reports.add(a))
  client.send(Server.reports.add(u))
}

// Reports A with these narrow rings, and U, and returns U's id. At 1900 they lie ring on ring.
pub fn report_sparse_pair(client: TestClient, narrow_in_a: Str) -> Text {
  a = Report { code: "A", ring_count: 60, narrow_rings: narrow_in_a, last_year: "1900" }
  _ = client.send(Server.reports.add(a))
  client.send(Server.reports.add(Report { code: "U", ring_count: 60, narrow_rings: "5, 16, 40" }))
}

// Returns the ids of B and U. U is only just firm, with 6.0 on A at 1900 and 5.0 on B at 1706.
pub fn report_rivals(client: TestClient) -> (Text, Text) {
  u = Report { code: "U", ring_count: 36, narrow_rings: the_seven }
  b = Report { code: "B", ring_count: 30, narrow_rings: "{the_seven}, 8", last_year: "1700" }
  _ = client.send(Server.reports.add(Report { ..u, code: "A", last_year: "1900" }))
  (client.send(Server.reports.add(b)), client.send(Server.reports.add(u)))
}

// This gives U 5.1 at 1700.
pub fn recount_rival(client: TestClient, b: Str) {
  narrow_rings = "{the_seven}, 8, 13"
  correct_to(client, b, Report { code: "B", ring_count: 36, narrow_rings, last_year: "1700" })
}
