// Says whether a sample is dated, and on whose word.
import ../../share/years { year_text }
import ../../src/samples { Standing }

pub table standing_label(standing: Standing) -> Str {
  :undated  => "Undated"
  :declined => "Left undated"
  :known    => "Known year"
  :accepted => "Accepted"
}

table tone(standing: Standing) -> Literal {
  :undated  => "warning"
  :declined => "hue-1"
  :known    => "known"
  :accepted => "success"
}

pub view StandingBadge(standing: Standing, year: Int? = none) {
  <span class="badge {tone(standing)}">
    {standing_label(standing)}
    if year is some(last) { ": {year_text(last)}" }
  </span>
}
