// Where the lab head decides on an undated sample.
import calls { Seen }
import ../../share/matching { Fit, score_text }
import ../../share/years { year_text }
import ../../src/decisions
import ../../src/matches { Match }

// `fit` is the position that's being shown, if any can be.
pub view DecisionForm(found: Match, fit: Fit?) {
  // The screen follows other people's changes, so it may no longer be what the lab head studied.
  // These are from when it appeared, and only "Look again" brings them up to date.
  var looked_at = found.basis
  var earlier_best = found.positions.first()
  live is_stale = @looked_at != found.basis

  fn look_again() {
    @looked_at = found.basis
    @earlier_best = found.positions.first()
    Window.focus("match")
  }

  <h2>"Your decision"</h2>
  if @is_stale {
    <div class="alert warning stack" role="alert">
      <strong>
        if @looked_at.rings == found.basis.rings {
          "The pattern has changed since this match was shown."
        } else {
          "This sample's rings have been corrected since this match was shown."
        }
      </strong>
      <p>
        "The best position was {summary(@earlier_best)}, and is now {summary(found.positions.first())}."
      </p>
      <button on.click={look_again()}>"Look again"</button>
    </div>
  }
  if fit is some(shown) {
    <form on.submit={await Server.decisions.accept(Seen.of(@looked_at), shown.last_year, form)}>
      better = found.positions.count(other => other.score() > shown.score())
      if better > 0 {
        <p class="warning">
          "{better.with_noun("position scores", "positions score")} higher than {year_text(shown.last_year)}."
        </p>
      }
      <label>"Note" <textarea name="note" rows="2"></textarea></label>
      <small class="muted">"Once it's dated, this sample counts toward the pattern."</small>
      <button class="primary" disabled={@is_stale}>"Accept {year_text(shown.last_year)}"</button>
    </form>
  }
}

fn summary(best: Fit?) -> Text {
  fit = best else return "none"
  "{year_text(fit.last_year)} ({score_text(fit.score())})"
}
