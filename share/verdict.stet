// Whether a match can be trusted. Every screen and every acceptance asks here, so that they agree.
import ./matching { Fit }
import ./strength { Strength }

pub type Verdict = firm | tentative | no_match

pub const firm_strength: Strength = 5.0
pub const firm_lead: Strength = 1.0
pub const tentative_strength: Strength = 4.0

// In both of these, equal strengths keep the order that they have in `offered`.
pub fn strongest(offered: [Fit]) -> Fit? { offered.max_by(fit => fit.strength) }
pub fn strongest_first(offered: [Fit]) -> List<Fit> { offered.sorted_by(fit => -fit.strength) }

pub fn firm_position(offered: [Fit]) -> Fit? {
  top = try strongest(offered)
  has_rival = offered.any(
    other => other.last_year != top.last_year and other.strength + firm_lead > top.strength
  )
  if top.strength >= firm_strength and not has_rival { top } else { none }
}

pub fn is_firm_at(offered: [Fit], year: Int) -> Bool { firm_position(offered)?.last_year == year }

pub fn verdict(offered: [Fit]) -> Verdict {
  if firm_position(offered) is not none { return :firm }
  if offered.any(fit => fit.strength >= tentative_strength) { :tentative } else { :no_match }
}
