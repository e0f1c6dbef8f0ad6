// What the screens say while the lab has any practice sample.
import ../../share/practice_set { reporting_is_closed }

// The form stays under this, with whatever was typed before the set was loaded.
pub view ReportingIsClosed() {
  <p class="alert warning" role="status">{reporting_is_closed}</p>
}

pub view InventedSample() {
  <p class="alert warning">
    "This sample is invented, and will be removed with the practice set. Its code can't be changed."
  </p>
}
