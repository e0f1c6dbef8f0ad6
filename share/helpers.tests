// What several of this folder's tests are built from.
import ./matching { Fit }
import ./pattern { DatedRings }
import ./rings { parse_rings }
import ./strength { Strength }
import ./years { Year }

pub fn dated(count: Int, narrow: Str, last_year: Year) -> DatedRings {
  DatedRings { rings: parse_rings(count, narrow), last_year }
}

// Positions from 1900 on, with these strengths, and just enough matches to be firm.
pub fn offer(strengths: [Strength]) -> List<Fit> {
  List.filled_by(strengths.size, i => Fit {
    last_year: 1900 + i,
    matches: 3,
    strength: strengths[i],
  })
}
