// What an acceptance records of its position. It's saved, so it has a type apart from a Fit's.
import ./matching { Fit }
import ./years { Year }

pub data Evidence { last_year: Year, overlap: Size = 0, matches: Size = 0, mismatches: Size = 0 }

pub fn Evidence.new(fit: Fit) -> Evidence {
  Fit { last_year, overlap, matches, mismatches, .. } = fit
  Evidence { last_year, overlap, matches, mismatches }
}

pub fn Evidence.score(self) -> Int { @matches - @mismatches }
