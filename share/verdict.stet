// Whether a match can be trusted. Every screen and every acceptance asks here, so that they agree.
import ./matching { Fit }
import ./strength { Strength }

pub type Verdict = firm | tentative | no_match

pub const firm_matches = 3
pub const firm_strength: Strength = 5.0
pub const firm_lead: Strength = 1.0
pub const tentative_strength: Strength = 4.0

// In both of these, equal strengths keep the order that they have in `offered`.
pub fn strongest(offered: [Fit]) -> Fit? {
  claim (result is none) == offered.is_empty()
  claim if result is some(top) {
    offered.has(top) and every other in offered { other.strength <= top.strength }
  }

  offered.max_by(fit => fit.strength)
}

pub fn strongest_first(offered: [Fit]) -> List<Fit> { offered.sorted_by(fit => -fit.strength) }

spec fn stands_out(fit: Fit, offered: [Fit]) -> Bool {
  fit.strength.units >= 50 and every other in offered {
    other.last_year == fit.last_year or fit.strength.units >= other.strength.units + 10
  }
}

// The position that has the strength and the lead to be firm, however few matches it has.
pub fn clear_leader(offered: [Fit]) -> Fit? {
  claim if result is some(leader) {
    result == strongest(offered) and stands_out(leader, offered)
  } else {
    every fit in offered { not stands_out(fit, offered) }
  }

  top = try strongest(offered)
  if top.strength < firm_strength { return none }
  has_rival = offered.any(
    other => other.last_year != top.last_year and other.strength > top.strength - firm_lead
  )
  if has_rival { none } else { top }
}

pub fn firm_position(offered: [Fit]) -> Fit? {
  claim if result is some(firm) {
    result == strongest(offered) and stands_out(firm, offered) and firm.matches >= 3
  } else {
    (strongest(offered) is some(top) and top.matches < 3)
      or every fit in offered { not stands_out(fit, offered) }
  }

  leader = try clear_leader(offered)
  if leader.matches >= firm_matches { leader } else { none }
}

pub fn is_firm_at(offered: [Fit], year: Int) -> Bool { firm_position(offered)?.last_year == year }

pub fn verdict(offered: [Fit]) -> Verdict {
  if firm_position(offered) is not none { return :firm }
  if offered.any(fit => fit.strength >= tentative_strength) { :tentative } else { :no_match }
}
