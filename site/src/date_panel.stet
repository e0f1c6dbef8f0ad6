// Says where a sample's date stands, and lets the lab head decide on it.
import calls
import locale
import widgets/dialog
import ../../share/cross_check { cross_check }
import ../../share/evidence { rating_text }
import ../../share/matching { Fit, score_text }
import ../../share/years { year_text }
import ../../src/decisions
import ../../src/matches { Match }
import ../../src/samples { Ruling, SampleDetails }
import ./decision_form { DecisionForm, Look }

pub view DatePanel(sample: SampleDetails, found: Match, fit: Fit?) {
  // This has to outlast the form, which goes while the sample has a date.
  var look = Look(found)

  <section class="card stack date-panel">
    if found.last_year is some(year) {
      <Dated sample={sample} offered={found.positions} year={year}/>
    } else {
      <h2>
        if sample.may_decide { "Your decision" } else { "Not dated yet" }
      </h2>
      if sample.ruling is some(ruling) { <RulingText verb="Left undated" ruling={ruling}/> }
      if sample.may_decide {
        <DecisionForm found={found} fit={fit} look={edit @look}/>
      } else {
        <p class="muted">"You can try any position, but only the lab head accepts a date."</p>
      }
    }
  </section>
}

view Dated(sample: SampleDetails, offered: List<Fit>, year: Int) {
  <h2>"Dated to {year_text(year)}"</h2>
  if sample.ruling is some(ruling) {
    <RulingText verb="Accepted" ruling={ruling}/>
  } else {
    <p>"This year was reported as known. It wasn't accepted from a match."</p>
  }
  match cross_check(offered, year) {
    :confirmed => <p class="alert success">"Confirmed: this year is its firm position."</p>
    :doubted(_, top) => <p class="alert warning">
      "Doubted: its firm position is {year_text(top.last_year)}, with a strength of {top.strength}."
    </p>
    :unconfirmed(own, _) => <p class="alert">
      "Unconfirmed: this year has a strength of {own.strength}, but no position is firm."
    </p>
    :unchecked => <p class="alert">
      "At this year it overlaps the other samples too little to be checked."
    </p>
  }
  <p class="muted">"This sample is left out of the pattern that it's compared with here."</p>
  if sample.may_decide and sample.ruling is some(ruling) {
    <WithdrawButton id={sample.row.id} ruling={ruling}/>
  }
}

view WithdrawButton(id: Text, ruling: Ruling) {
  live decision = calls.deciding_on(ruling)

  <button
    on.click={
      detail = "The sample will be undated again, and will no longer count toward the pattern."
      if await dialog.confirm("Withdraw this date?", detail, accept: "Withdraw") {
        await Server.decisions.withdraw(id, @decision.seen)
      }
    }
  >
    "Withdraw the date"
  </button>
}

view RulingText(verb: Str, ruling: Ruling) {
  <p>
    "{verb} by {ruling.by}, {locale.date_time(ruling.at)}."
    if ruling.fit is some(evidence) {
      " It then scored {score_text(evidence.score())} over {evidence.overlap} years."
      if evidence.rating is some(rating) {
        " Recorded strength: {rating_text(rating)}."
      } else {
        " No strength was recorded."
      }
    }
  </p>
  if not ruling.note.is_blank() { <blockquote class="prose">{ruling.note}</blockquote> }
}
