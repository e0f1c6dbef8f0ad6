// The few positions that score best, and the few that are strongest.
import fields
import extra/data_table { column }
import ../../share/matching { Fit, score_text }
import ../../share/strength { Strength }
import ../../share/verdict { strongest_first }
import ../../share/years { year_text }

const listed_count = 5

data Candidate {
  last_year: Int,
  overlap: Int,
  matches: Int,
  mismatches: Int,
  score: Int,
  strength: Strength,
}

Candidate is fields.Fields

fn Candidate.new(fit: Fit) -> Candidate {
  Fit { last_year, overlap, matches, mismatches, strength } = fit
  Candidate { last_year, overlap, matches, mismatches, score: fit.score(), strength }
}

// In each of these, `offered` is best first, and `on.pick` gets the year of one of them.
pub view BestPositions(offered: List<Fit>, shown_year: Int, on.pick: Int) {
  <section class="card stack best">
    <hgroup>
      <h2>"Best positions"</h2>
      <p>{describe_lead(offered)}</p>
    </hgroup>
    <FirstFew ranked={offered} ranking={:score} shown_year={shown_year} on.pick={on.pick(value)}/>
    <small class="muted">
      "The score is matches minus mismatches. {offered.size.with_noun("position overlaps", "positions overlap")} the pattern by thirty years or more."
    </small>
  </section>
}

pub view StrongestPositions(offered: List<Fit>, shown_year: Int, on.pick: Int) {
  live ranked = strongest_first(offered)

  <section class="card stack strongest">
    <h2>"Strongest positions"</h2>
    <FirstFew
      ranked={@ranked}
      ranking={:strength}
      shown_year={shown_year}
      on.pick={on.pick(value)}
    />
    <small class="muted">"Strength is how far the matches exceed luck."</small>
  </section>
}

// A case's name is that of the column that it goes by.
table Ranking | title: Str {
  score       | "Best positions"
  strength    | "Strongest positions"
}

view FirstFew(ranked: List<Fit>, ranking: Ranking, shown_year: Int, on.pick: Int) {
  live rows = ranked[..min(listed_count, ranked.size)].map(fit => Candidate(fit))
  live columns = [
    column("last_year", "Last ring", sortable: false),
    column("overlap", "Overlap", sortable: false),
    column("matches", "Matches", sortable: false),
    column("mismatches", "Mismatches", sortable: false),
    column("score", "Score", sortable: false),
    column("strength", "Strength", sortable: false),
  ]
  live table = data_table.table(@rows, row => "{row.last_year}", @columns)

  <data_table.Table table={@table} label={ranking.title} cards={false} class="first-few">
    view cell(row, field) {
      figure = if field == "score" { score_text(row.score) } else { @table.cell_text(row, field) }
      if field == "last_year" {
        <button
          class="small"
          aria-label={button_label(row, ranking)}
          aria-pressed={row.last_year == shown_year}
          on.click={on.pick(row.last_year)}
        >
          {year_text(row.last_year)}
        </button>
      } else if field == ranking.name {
        <strong>{figure}</strong>
      } else {
        "{figure}"
      }
    }
  </data_table.Table>
}

// A year may be in both lists, so its two buttons have different labels.
fn button_label(row: Candidate, ranking: Ranking) -> Text {
  label = "Show {year_text(row.last_year)}"
  if ranking is :strength { "{label}, strength {row.strength}" } else { label }
}

fn describe_lead(offered: [Fit]) -> Text {
  [best, second, ..] = offered else return "Only one position can be offered."
  lead = best.score() - second.score()
  tied = offered.count(fit => fit.score() == best.score())
  comparison = if lead == 0 {
    "{tied} positions tie for first place."
  } else {
    "{year_text(best.last_year)} scores {lead} more than any other position."
  }

  if best.score() > 0 { comparison } else { "{comparison} None has more matches than mismatches." }
}
