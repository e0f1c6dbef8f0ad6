// What the screens say while the lab has any practice sample.
import ../../share/practice_set { reporting_is_closed }

// The form stays under this, with whatever was typed before the set was loaded.
pub view ReportingIsClosed() {
  <p class="alert warning" role="status">{reporting_is_closed}</p>
}
