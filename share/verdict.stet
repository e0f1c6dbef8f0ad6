// Whether a match can be trusted, and why. Every screen and every acceptance asks here, so that
// they agree.
import ./matching { Fit }
import ./strength { Strength }

pub type Verdict = firm | tentative | no_match

pub const firm_matches = 3
pub const firm_strength: Strength = 5.0
pub const firm_lead: Strength = 1.0
pub const tentative_strength: Strength = 4.0

// In both of these, equal strengths keep the order that they have in `offered`.
pub fn strongest(offered: [Fit]) -> Fit? {
  claim (result is none) == offered.is_empty()
  claim if result is some(top) {
    offered.has(top) and every other in offered { other.strength <= top.strength }
  }

  offered.max_by(fit => fit.strength)
}

pub fn strongest_first(offered: [Fit]) -> List<Fit> { offered.sorted_by(fit => -fit.strength) }

// A verdict with its reason. `top` is the strongest position, and `next` the strongest of the rest.
pub type Assessment =
  | nothing_offered
  | may_be_luck(top: Fit)
  | too_weak(top: Fit)
  | too_close(top: Fit, next: Fit)
  | too_few_matches(top: Fit)
  | firm(top: Fit, next: Fit?)

// A match that falls short in several ways is given the first of them.
pub fn assess(offered: [Fit]) -> Assessment {
  claim match result {
    :firm(top, _) => strongest(offered) == top and stands_out(top, offered) and top.matches >= 3
    :too_few_matches(top) =>
      strongest(offered) == top and stands_out(top, offered) and top.matches < 3
    else => every fit in offered { not stands_out(fit, offered) }
  }

  top = strongest(offered) else return :nothing_offered
  if top.strength < tentative_strength { return :may_be_luck(top) }
  if top.strength < firm_strength { return :too_weak(top) }
  next = strongest(offered.filter(other => other.last_year != top.last_year))
  if next is some(rival) and rival.strength > top.strength - firm_lead {
    return :too_close(top, rival)
  }

  if top.matches < firm_matches { :too_few_matches(top) } else { :firm(top, next) }
}

pub fn Assessment.verdict(self) -> Verdict {
  match self {
    :firm(_, _) => :firm
    :too_weak(_) | :too_close(_, _) | :too_few_matches(_) => :tentative
    :nothing_offered | :may_be_luck(_) => :no_match
  }
}

pub fn verdict(offered: [Fit]) -> Verdict { assess(offered).verdict() }

pub fn firm_position(offered: [Fit]) -> Fit? {
  if assess(offered) is :firm(top, _) { top } else { none }
}

pub fn is_firm_at(offered: [Fit], year: Int) -> Bool { firm_position(offered)?.last_year == year }

// It has the strength and the lead to be firm, however few matches it has.
spec fn stands_out(fit: Fit, offered: [Fit]) -> Bool {
  fit.strength.units >= 50 and every other in offered {
    other.last_year == fit.last_year or fit.strength.units >= other.strength.units + 10
  }
}
