// The best few positions, and how clearly the first of them wins.
import fields
import extra/data_table { column }
import ../../share/matching { Fit, score_text }
import ../../share/strength { Strength }
import ../../share/years { year_text }

const listed_count = 5

data Candidate {
  last_year: Int,
  overlap: Int,
  matches: Int,
  mismatches: Int,
  score: Int,
  strength: Strength,
}

Candidate is fields.Fields

fn Candidate.new(fit: Fit) -> Candidate {
  Fit { last_year, overlap, matches, mismatches, strength } = fit
  Candidate { last_year, overlap, matches, mismatches, score: fit.score(), strength }
}

// `offered` is best first. `on.pick` gets the year of one of them.
pub view BestPositions(offered: List<Fit>, shown_year: Int, on.pick: Int) {
  live best = offered[..min(listed_count, offered.size)].map(fit => Candidate(fit))
  live columns = [
    column("last_year", "Last ring", sortable: false),
    column("overlap", "Overlap", sortable: false),
    column("matches", "Matches", sortable: false),
    column("mismatches", "Mismatches", sortable: false),
    column("score", "Score", sortable: false),
    column("strength", "Strength", sortable: false),
  ]
  live table = data_table.table(@best, row => "{row.last_year}", @columns)

  <section class="card stack best">
    <hgroup>
      <h2>"Best positions"</h2>
      <p>{describe_lead(offered)}</p>
    </hgroup>
    <data_table.Table table={@table} label="Best positions" cards={false}>
      view cell(row, field) {
        match field {
          "last_year" => <button
            class="small"
            aria-label="Show {year_text(row.last_year)}"
            aria-pressed={row.last_year == shown_year}
            on.click={on.pick(row.last_year)}
          >
            {year_text(row.last_year)}
          </button>
          "score" => <strong>{score_text(row.score)}</strong>
          else => "{@table.cell_text(row, field)}"
        }
      }
    </data_table.Table>
    <small class="muted">
      "The score is matches minus mismatches. {offered.size.with_noun("position overlaps", "positions overlap")} the pattern by thirty years or more."
    </small>
  </section>
}

fn describe_lead(offered: [Fit]) -> Text {
  [best, second, ..] = offered else return "Only one position can be offered."
  lead = best.score() - second.score()
  tied = offered.count(fit => fit.score() == best.score())
  comparison = if lead == 0 {
    "{tied} positions tie for first place."
  } else {
    "{year_text(best.last_year)} scores {lead} more than any other position."
  }

  if best.score() > 0 { comparison } else { "{comparison} None has more matches than mismatches." }
}
