// Where the lab head decides on an undated sample.
import calls { Seen }
import ../../share/matching { Fit, score_text }
import ../../share/verdict { is_firm_at }
import ../../share/years { Year, year_text }
import ../../src/decisions
import ../../src/matches { Basis, Match }
import ../../src/records { Note }

// The match that the lab head last looked at. The screen follows other people's changes, so it may
// be showing a later one. Only "Look again" brings this up to date.
pub data Look { basis: Basis, best: Fit? }

pub fn Look.new(found: Match) -> Look { Look { basis: found.basis, best: found.positions.first() } }

// `fit` is the position that's being shown, if any can be.
pub view DecisionForm(found: Match, fit: Fit?, edit look: Look) {
  live is_stale = @look.basis != found.basis
  live needs_reason = fit is some(shown) and not is_firm_at(found.positions, shown.last_year)

  fn look_again() {
    @look = Look(found)
    Window.focus("match")
  }

  // The year comes from the button that's pressed, so it's always the one on its label.
  fn decide(last_year: Year?, note: Note) {
    // allow(unchecked-edit): a refresh never changes `look`.
    seen = Seen.of(@look.basis)
    match last_year {
      some(year) => await Server.decisions.accept(seen, year, note)
      none => await Server.decisions.decline(seen, note)
    }
  }

  if @is_stale {
    <div class="alert warning stack" role="alert">
      <strong>
        if @look.basis.rings_version == found.basis.rings_version {
          "The pattern has changed since this match was shown."
        } else {
          "This sample's rings have been corrected since this match was shown."
        }
      </strong>
      <p>
        "The best position was {summary(@look.best)}, and is now {summary(found.positions.first())}."
      </p>
      <button on.click={look_again()}>"Look again"</button>
    </div>
  }
  <form
    on.submit={
      await decide(form)
      form.reset()
    }
  >
    if @needs_reason and fit is some(shown) { <RankWarning offered={found.positions} fit={shown}/> }
    if @needs_reason {
      <p>"This isn't a firm position, so accepting it needs a reason in the note."</p>
    }
    <label>"Note" <textarea name="note" rows="2"></textarea></label>
    <div class="row">
      if fit is some(shown) {
        <button class="primary" name="last_year" value={shown.last_year} disabled={@is_stale}>
          "Accept {year_text(shown.last_year)}"
        </button>
      }
      <button disabled={@is_stale}>"Leave undated"</button>
    </div>
    if fit is not none {
      <small class="muted">"Once it's dated, this sample counts toward the pattern."</small>
    }
  </form>
}

view RankWarning(offered: List<Fit>, fit: Fit) {
  live better = offered.count(other => other.score() > fit.score())

  if @better > 0 {
    <p class="warning">
      "{@better.with_noun("position scores", "positions score")} higher than {year_text(fit.last_year)}."
    </p>
  }
}

fn summary(best: Fit?) -> Text {
  fit = best else return "none"
  "{year_text(fit.last_year)} ({score_text(fit.score())})"
}
