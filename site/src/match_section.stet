// A sample's match: its verdict, the position that's being looked at, the leading ones, and the
// decision.
import ../../share/matching { Fit, least_overlap }
import ../../share/verdict { strongest }
import ../../src/matches { Match }
import ../../src/samples { SampleDetails }
import ./date_panel { DatePanel }
import ./position_lists { BestPositions, StrongestPositions }
import ./verdict_panel { VerdictPanel }
import ./workbench { Workbench }

pub view MatchSection(sample: SampleDetails, found: Match) {
  var chosen: Int? = none

  // Until someone slides it, a dated sample rests at its own year and an undated one at its
  // strongest position. If the year that's wanted isn't offered, it rests at its best.
  live home: Int? = found.last_year else strongest(found.positions)?.last_year
  live fit = fit_in(found, @chosen else @home) else found.positions.first()

  <div class="panels">
    <div class="main-panels">
      <VerdictPanel offered={found.positions}/>
      if @fit is some(fit) {
        <Workbench found={found} fit={fit} on.slide={@chosen = value}/>
      } else {
        <section class="card stack" id="match" tabindex="-1">
          <h2>"No position can be offered"</h2>
          <p>{why_no_position(found)}</p>
        </section>
      }
    </div>
    <div class="side-panels">
      if @fit is some(fit) {
        <BestPositions
          offered={found.positions}
          shown_year={fit.last_year}
          on.pick={@chosen = value}
        />
        <StrongestPositions
          offered={found.positions}
          shown_year={fit.last_year}
          on.pick={@chosen = value}
        />
      }
      <DatePanel sample={sample} found={found} fit={@fit}/>
    </div>
  </div>
}

fn fit_in(found: Match, year: Int?) -> Fit? {
  wanted = try year
  found.positions.first_where(fit => fit.last_year == wanted)
}

fn why_no_position(found: Match) -> Text {
  reason = if found.basis.rings.size < least_overlap {
    "this sample has only {found.basis.rings.size.with_noun("ring", "rings")}"
  } else if found.pattern.tallies.is_empty() {
    "no other sample is dated yet"
  } else {
    "the other dated samples don't yet cover that many within its length"
  }

  "A position needs {least_overlap} overlapping years, and {reason}."
}
