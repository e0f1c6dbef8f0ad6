// The samples that have no date. A lab head can accept a firm one's from here.
import extra/data_table { Column, actions_column, column }
import widgets/dialog
import widgets/toasts
import ../../share/matching { score_text }
import ../../share/years { year_text }
import ../../src/decisions
import ../../src/matches { FirmMatch }
import ../../src/review { Stage, UndatedRow }
import ./layout { Shell }
import ./verdict_panel { VerdictBadge }

view UndatedScreen() at "/undated" in Shell {
  live rows = await Server.review.undated()
  live has_buttons = @rows.any(row => row.to_accept is not none)
  live columns = [
    column("code", "Code"),
    column("source", "Source", cell_class: "wrap"),
    column("ring_count", "Rings"),
    column("verdict", "Verdict"),
    column("strongest_year", "Strongest position"),
    column("strength", "Strength"),
    column("best_year", "Best position"),
    column("overlap", "Overlap"),
    column("score", "Score"),
    column("lead", "Lead"),
    column("stage", "Decision", cell_class: "stage"),
    Column { ..actions_column("Accept"), width: none, hidden: not @has_buttons },
  ]
  live table = data_table.table(@rows, row => row.id, @columns)

  // The row may change while the question is open. This sends the match that it asked about, which
  // the server refuses if that's out of date.
  action ask_and_accept(firm: FirmMatch) {
    skip if running

    year = year_text(firm.last_year)
    detail = "It's the firm position, with a strength of {firm.strength}. Once it's dated, this sample counts toward the pattern."
    if await dialog.confirm("Accept {year} for {firm.code}?", detail, accept: "Accept") {
      await Server.decisions.accept_firm(firm)
      toasts.show("{firm.code} is dated to {year}.", kind: :success)
    }
  }

  <title>"Undated samples"</title>
  <main class="flow">
    <hgroup>
      <h1>"Undated samples"</h1>
      <p>
        "The verdict goes by the strongest position. The overlap and score are the best position's, and the lead is how much more that scores than the next."
      </p>
    </hgroup>
    <data_table.Table
      table={@table}
      label="Undated samples"
      class="undated"
      empty="No sample is waiting for a date."
    >
      view cell(row, field) {
        match field {
          "code" => <a class="row-link" href="/samples/{row.id}">{row.code}</a>
          "verdict" => <VerdictBadge of={row.verdict}/>
          "strongest_year" => "{row.strongest_year.map(year_text) else "None"}"
          "best_year" => "{row.best_year.map(year_text) else "None"}"
          "score" => <strong>{row.score.map(score_text) else ""}</strong>
          "stage" => <span class="badge {stage_tone(row.stage)}">{stage_label(row.stage)}</span>
          "actions" => if row.to_accept is some(firm) {
            label = "Accept {year_text(firm.last_year)}"
            <button
              class="small"
              aria-label="{label} for {row.code}"
              aria-disabled={ask_and_accept.running}
              on.click={ask_and_accept(firm)}
            >
              {label}
            </button>
          }
          else => "{@table.cell_text(row, field)}"
        }
      }
    </data_table.Table>
    if @table.page_count > 1 { <data_table.Footer table={@table}/> }
  </main>
}

table stage_label(stage: Stage) -> Str {
  :waiting  => "Waiting"
  :reopened => "Left undated, on an older pattern"
  :declined => "Left undated"
}

fn stage_tone(stage: Stage) -> Literal {
  if stage is :waiting { "warning" } else { "hue-1" }
}
