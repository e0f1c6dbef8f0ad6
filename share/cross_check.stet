// Tests a dated sample's year against its positions among the other samples.
import ./matching { Fit }

// A year is `unchecked` if it isn't offered, since too few years overlap there.
pub type CrossCheck = unchecked | holds | beaten(own: Fit, best: Fit)

// `offered` is best first. A year that ties for first place holds.
pub fn cross_check(offered: [Fit], year: Int) -> CrossCheck {
  own = offered.first_where(fit => fit.last_year == year) else return :unchecked
  best = offered[0]
  if best.score() > own.score() { :beaten(own, best) } else { :holds }
}

test "a year holds unless another scores higher" {
  offered =
    [(1900, 5), (1910, 5), (1920, 4)].map(((last_year, matches)) => Fit { last_year, matches })
  expect cross_check(offered, each(1900, 1910)) is :holds
  expect cross_check(offered, 1920) == :beaten(offered[2], offered[0])
  expect cross_check(offered, 1930) is :unchecked
}
