// Where a sample is slid along the pattern. It only ever rests at a position that the server
// offers.
import icons { Icon }
import ../../share/matching { Fit, score_text }
import ../../share/pattern { first_year }
import ../../share/spans { Span }
import ../../share/years { span_text, year_text }
import ../../src/matches { Match }
import ./comparison { Comparison, YearLists }
import ./score_chart { ScoreChart }

// `on.slide` gets the year of another offered position.
pub view Workbench(found: Match, fit: Fit, on.slide: Int) {
  live years = found.positions.map(offered => Int(offered.last_year)).sorted()
  live index = @years.find(fit.last_year) else 0

  // The chart is centered on the sample after a jump. For a drag or a step it stays where it was,
  // at `anchor`, until the sample reaches its edge.
  var anchor: Int? = none
  live margin = max(12, found.basis.rings.size / 6)
  live center = (@anchor else fit.last_year).clamp(fit.last_year - @margin, fit.last_year + @margin)
  live span = Span {
    first: first_year(found.basis.rings, @center) - @margin,
    last: @center + @margin,
  }

  fn nudge_to(year: Int) {
    @anchor = @center
    on.slide(@years.min_by(offered => (offered - year).abs()) else return)
  }

  fn jump_to(year: Int) {
    @anchor = none
    on.slide(year)
  }

  <section class="card stack chart" id="match" tabindex="-1">
    <header class="row position">
      <hgroup>
        <h2>"Last ring in {year_text(fit.last_year)}"</h2>
        <p>
          "Its rings {if fit.last_year == found.last_year { "are" } else { "would be" }} {span_text(first_year(found.basis.rings, fit.last_year), fit.last_year)}"
        </p>
      </hgroup>
      <Figures fit={fit}/>
    </header>
    <Comparison
      pooled={found.pattern}
      rings={found.basis.rings}
      last_year={fit.last_year}
      span={@span}
      on.drag={nudge_to(value)}
    />
    <ScoreChart offered={found.positions} fit={fit} on.pick={jump_to(value)}/>
    <div class="row slider">
      <button disabled={@index == 0} on.click={nudge_to(@years[@index - 1])}>
        <Icon name={icons.chevron_left}/>
        "Earlier"
      </button>
      <input
        type="range"
        aria-label="Position"
        aria-valuetext="Last ring in {year_text(fit.last_year)}"
        min="0"
        max={@years.size - 1}
        value={@index}
        on.input={jump_to(@years.get(value) else return)}
      />
      <button disabled={@index == @years.size - 1} on.click={nudge_to(@years[@index + 1])}>
        "Later"
        <Icon name={icons.chevron_right}/>
      </button>
    </div>
    <YearLists pooled={found.pattern} rings={found.basis.rings} last_year={fit.last_year}/>
  </section>
}

view Figures(fit: Fit) {
  <dl class="figures end">
    <div><dt>"Overlap"</dt><dd>"{fit.overlap}"</dd></div>
    <div><dt>"Matches"</dt><dd class="for">"{fit.matches}"</dd></div>
    <div><dt>"Mismatches"</dt><dd class="against">"{fit.mismatches}"</dd></div>
    <div><dt>"Score"</dt><dd>{score_text(fit.score())}</dd></div>
    <div><dt>"Strength"</dt><dd>"{fit.strength}"</dd></div>
  </dl>
}
