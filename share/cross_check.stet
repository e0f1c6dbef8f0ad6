// Tests a dated sample's year against its positions among the other samples.
import ./matching { Fit }
import ./verdict { firm_position, strongest }

// `own` is the position at the sample's year, and `top` is its strongest.
pub type CrossCheck =
  | confirmed
  | doubted(own: Fit?, top: Fit)
  | unconfirmed(own: Fit, top: Fit)
  | unchecked

pub fn cross_check(offered: [Fit], year: Int) -> CrossCheck {
  top = strongest(offered) else return :unchecked
  match (firm_position(offered), offered.first_where(fit => fit.last_year == year)) {
    (some(firm), _) if firm.last_year == year => :confirmed
    (some(firm), own) => :doubted(own, firm)
    (none, some(own)) => :unconfirmed(own, top)
    (none, none) => :unchecked
  }
}
