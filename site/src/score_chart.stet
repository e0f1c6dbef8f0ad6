// The score at every offered position. A true date shows as one peak that stands above the rest.
import ../../share/matching { Fit, score_text }
import ../../share/spans { Span }
import ./charts { Track, YearAxis }

// `offered` is best first, and has `fit` in it. `on.pick` gets the year of one of them.
pub view ScoreChart(offered: List<Fit>, fit: Fit, on.pick: Int) {
  live years = offered.map(it => Int(it.last_year))
  live span = Span { first: @years.min() else fit.last_year, last: @years.max() else fit.last_year }
  live high = (offered.first() else fit).score()
  live low = (offered.last() else fit).score()

  // A peak is a pixel or two wide, so a press takes the best position that's near it.
  fn pick_near(pointer: PointerEvent) {
    year = @span.year_at(pointer.x / pointer.width)
    reach = @span.size() / 100
    on.pick(@years.first_where(it => (it - year).abs() <= reach) else return)
  }

  <div>
    <Track class="scores">
      view label() {
        <span>{score_text(@high)}</span>
        <span>"Score"</span>
        <span>{score_text(@low)}</span>
      }
      <svg
        viewBox="0 0 {@span.size()} {@high - @low + 1}"
        preserveAspectRatio="none"
        role="img"
        aria-label="The score at each of the {offered.size} positions"
        on.pointerdown={pick_near(event)}
      >
        <path d={bars(offered, @span, @high, @low)}/>
        <path class="current" d={bars([fit], @span, @high, @low)}/>
      </svg>
      <i
        class="pin"
        style.left="{@span.percent_at(fit.last_year)}%"
        style.top="{100 * (@high - fit.score()) / (@high - @low + 1)}%"
      ></i>
    </Track>
    <YearAxis span={@span}/>
  </div>
}

// Each bar rises from just under the lowest score.
fn bars(fits: [Fit], span: Span, high: Int, low: Int) -> Text {
  var outline = ""
  for fit in fits {
    outline.add("M{fit.last_year - span.first} {high - fit.score()}h1V{high - low + 1}h-1z")
  }

  outline
}
