// Says where a sample's date stands, and lets the lab head decide on it.
import locale
import ../../share/matching { Fit, score_text }
import ../../share/years { year_text }
import ../../src/matches { Match }
import ../../src/samples { Ruling, SampleDetails }
import ./decision_form { DecisionForm }

pub view DatePanel(sample: SampleDetails, found: Match, fit: Fit?) {
  <section class="card stack date-panel">
    if found.last_year is some(year) {
      <h2>"Dated to {year_text(year)}"</h2>
      if sample.ruling is some(ruling) {
        <RulingText verb="Accepted" ruling={ruling}/>
      } else {
        <p>"This year was reported as known. It doesn't come from a match."</p>
      }
      <p class="muted">"This sample is left out of the pattern that it's compared with here."</p>
    } else if sample.may_decide {
      <DecisionForm found={found} fit={fit}/>
    } else {
      <h2>"Not dated yet"</h2>
      <p>"You can try any position, but only the lab head accepts a date."</p>
    }
  </section>
}

view RulingText(verb: Str, ruling: Ruling) {
  <p>
    "{verb} by {ruling.by}, {locale.date_time(ruling.at)}."
    if ruling.fit is some(fit) {
      " It then scored {score_text(fit.score())} over {fit.overlap} years."
    }
  </p>
  if not ruling.note.is_blank() { <blockquote class="prose">{ruling.note}</blockquote> }
}
