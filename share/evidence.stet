// What an acceptance records of its position. It's saved, so it has a type apart from a Fit's.
import ./matching { Fit }
import ./strength { Strength }
import ./verdict { is_firm_at }
import ./years { Year }

pub type Grounds = firm | judgement

pub table grounds_text(grounds: Grounds) -> Str {
  :firm      => "firm"
  :judgement => "on judgement"
}

pub data Rating { strength: Strength, grounds: Grounds }

pub fn rating_text(rating: Rating) -> Text { "{rating.strength}, {grounds_text(rating.grounds)}" }

pub data Evidence {
  last_year: Year,
  overlap: Size = 0,
  matches: Size = 0,
  mismatches: Size = 0,
  rating: Rating? = none,  // A date from before there were strengths has none.
}

// `fit` is the position that's accepted, out of all that are `offered`.
pub fn Evidence.new(fit: Fit, offered: [Fit]) -> Evidence {
  Fit { last_year, overlap, matches, mismatches, strength } = fit
  grounds: Grounds = if is_firm_at(offered, last_year) { :firm } else { :judgement }
  Evidence { last_year, overlap, matches, mismatches, rating: Rating { strength, grounds } }
}

pub fn Evidence.score(self) -> Int { @matches - @mismatches }
