// The samples that have no date, and the dates that look wrong.
import extra/data_table { column }
import ../../share/matching { score_text }
import ../../share/years { year_text }
import ../../src/review { Doubt, Stage, UndatedRow }
import ./layout { Shell }
import ./verdict_panel { VerdictBadge }

view UndatedScreen() at "/undated" in Shell {
  live rows = await Server.review.undated()
  live columns = [
    column("code", "Code"),
    column("source", "Source", cell_class: "wrap"),
    column("ring_count", "Rings"),
    column("verdict", "Verdict"),
    column("strongest_year", "Strongest position"),
    column("strength", "Strength"),
    column("best_year", "Best position"),
    column("overlap", "Overlap"),
    column("score", "Score"),
    column("lead", "Lead"),
    column("stage", "Decision"),
  ]
  live table = data_table.table(@rows, row => row.id, @columns)

  <title>"Undated samples"</title>
  <main class="flow">
    <hgroup>
      <h1>"Undated samples"</h1>
      <p>
        "The verdict goes by the strongest position. The overlap and score are the best position's, and the lead is how much more that scores than the next."
      </p>
    </hgroup>
    <data_table.Table
      table={@table}
      label="Undated samples"
      empty="No sample is waiting for a date."
    >
      view cell(row, field) {
        match field {
          "code" => <a class="row-link" href="/samples/{row.id}">{row.code}</a>
          "verdict" => <VerdictBadge of={row.verdict}/>
          "strongest_year" => "{row.strongest_year.map(year_text) else "None"}"
          "best_year" => "{row.best_year.map(year_text) else "None"}"
          "score" => <strong>{row.score.map(score_text) else ""}</strong>
          "stage" => <span class="badge {stage_tone(row.stage)}">{stage_label(row.stage)}</span>
          else => "{@table.cell_text(row, field)}"
        }
      }
    </data_table.Table>
    if @table.page_count > 1 { <data_table.Footer table={@table}/> }
  </main>
}

table stage_label(stage: Stage) -> Str {
  :waiting  => "Waiting"
  :reopened => "Left undated, on an older pattern"
  :declined => "Left undated"
}

fn stage_tone(stage: Stage) -> Literal {
  if stage is :waiting { "warning" } else { "hue-1" }
}

view CrossCheckScreen() at "/cross-check" in Shell {
  live checks = await Server.review.checks()
  live columns = [
    column("code", "Code"),
    column("source", "Source", cell_class: "wrap"),
    column("own_year", "Its year"),
    column("own_score", "Score there"),
    column("best_year", "Best position"),
    column("best_score", "Best score"),
  ]
  live table = data_table.table(@checks.doubts, row => row.id, @columns)

  <title>"Cross-check"</title>
  <main class="flow">
    <hgroup>
      <h1>"Cross-check"</h1>
      <p>
        "Each dated sample is matched against all the others. One that fits better elsewhere may have a mistyped year or a miscounted ring."
      </p>
    </hgroup>
    <dl class="stats">
      <div><dt>"Fit best at their own year"</dt><dd>"{@checks.holding}"</dd></div>
      <div><dt>"Fit better elsewhere"</dt><dd>"{@checks.doubts.size}"</dd></div>
      <div><dt>"Overlap too little to check"</dt><dd>"{@checks.unchecked}"</dd></div>
    </dl>
    <data_table.Table
      table={@table}
      label="Doubtful dates"
      empty="No sample fits better elsewhere."
    >
      view cell(row, field) {
        match field {
          "code" => <a class="row-link" href="/samples/{row.id}">{row.code}</a>
          "own_year" => "{year_text(row.own_year)}"
          "own_score" => "{score_text(row.own_score)}"
          "best_year" => "{year_text(row.best_year)}"
          "best_score" => "{score_text(row.best_score)}"
          else => "{@table.cell_text(row, field)}"
        }
      }
    </data_table.Table>
    if @table.page_count > 1 { <data_table.Footer table={@table}/> }
  </main>
}
