// The samples that have no date, and the dates that look wrong.
import extra/data_table { Column, actions_column, column }
import widgets/dialog
import widgets/toasts
import ../../share/matching { score_text }
import ../../share/years { year_text }
import ../../src/decisions
import ../../src/matches { FirmMatch }
import ../../src/review { CheckRow, Stage, UndatedRow }
import ./layout { Shell }
import ./verdict_panel { VerdictBadge }

view UndatedScreen() at "/undated" in Shell {
  live rows = await Server.review.undated()
  live has_buttons = @rows.any(row => row.to_accept is not none)
  live columns = [
    column("code", "Code"),
    column("source", "Source", cell_class: "wrap"),
    column("ring_count", "Rings"),
    column("verdict", "Verdict"),
    column("strongest_year", "Strongest position"),
    column("strength", "Strength"),
    column("best_year", "Best position"),
    column("overlap", "Overlap"),
    column("score", "Score"),
    column("lead", "Lead"),
    column("stage", "Decision", cell_class: "stage"),
    Column { ..actions_column("Accept"), width: none, hidden: not @has_buttons },
  ]
  live table = data_table.table(@rows, row => row.id, @columns)

  // The row may change while the question is open. This sends the match that it asked about, which
  // the server refuses if that's out of date.
  action ask_and_accept(firm: FirmMatch) {
    skip if running

    year = year_text(firm.last_year)
    detail = "It's the firm position, with a strength of {firm.strength}. Once it's dated, this sample counts toward the pattern."
    if await dialog.confirm("Accept {year} for {firm.code}?", detail, accept: "Accept") {
      await Server.decisions.accept_firm(firm)
      toasts.show("{firm.code} is dated to {year}.", kind: :success)
    }
  }

  <title>"Undated samples"</title>
  <main class="flow">
    <hgroup>
      <h1>"Undated samples"</h1>
      <p>
        "The verdict goes by the strongest position. The overlap and score are the best position's, and the lead is how much more that scores than the next."
      </p>
    </hgroup>
    <data_table.Table
      table={@table}
      label="Undated samples"
      class="undated"
      empty="No sample is waiting for a date."
    >
      view cell(row, field) {
        match field {
          "code" => <a class="row-link" href="/samples/{row.id}">{row.code}</a>
          "verdict" => <VerdictBadge of={row.verdict}/>
          "strongest_year" => "{row.strongest_year.map(year_text) else "None"}"
          "best_year" => "{row.best_year.map(year_text) else "None"}"
          "score" => <strong>{row.score.map(score_text) else ""}</strong>
          "stage" => <span class="badge {stage_tone(row.stage)}">{stage_label(row.stage)}</span>
          "actions" => if row.to_accept is some(firm) {
            label = "Accept {year_text(firm.last_year)}"
            <button
              class="small"
              aria-label="{label} for {row.code}"
              aria-disabled={ask_and_accept.running}
              on.click={ask_and_accept(firm)}
            >
              {label}
            </button>
          }
          else => "{@table.cell_text(row, field)}"
        }
      }
    </data_table.Table>
    if @table.page_count > 1 { <data_table.Footer table={@table}/> }
  </main>
}

table stage_label(stage: Stage) -> Str {
  :waiting  => "Waiting"
  :reopened => "Left undated, on an older pattern"
  :declined => "Left undated"
}

fn stage_tone(stage: Stage) -> Literal {
  if stage is :waiting { "warning" } else { "hue-1" }
}

view CrossCheckScreen() at "/cross-check" in Shell {
  live checks = await Server.review.checks()

  <title>"Cross-check"</title>
  <main class="flow">
    <hgroup>
      <h1>"Cross-check"</h1>
      <p>
        "Each dated sample is matched against all the others. It's confirmed if its own year is its firm position."
      </p>
    </hgroup>
    <dl class="stats">
      <div><dt>"Confirmed"</dt><dd>"{@checks.confirmed}"</dd></div>
      <div><dt>"Doubted"</dt><dd>"{@checks.doubted.size}"</dd></div>
      <div><dt>"Unconfirmed"</dt><dd>"{@checks.unconfirmed.size}"</dd></div>
      <div><dt>"Overlap too little to check"</dt><dd>"{@checks.unchecked}"</dd></div>
    </dl>
    <CheckList class="doubted" title="Doubted" rows={@checks.doubted}>
      "Another year is the firm position, so the year may be mistyped, or a ring miscounted."
    </CheckList>
    <CheckList class="unconfirmed" title="Unconfirmed" rows={@checks.unconfirmed}>
      "No position is firm, so the other samples neither confirm the year nor point to another."
    </CheckList>
  </main>
}

// `children` say what it means to be in the list.
view CheckList(title: Str, rows: List<CheckRow>, children: view(), ...section) {
  live columns = [
    column("code", "Code"),
    column("source", "Source", cell_class: "wrap"),
    column("own_year", "Its year"),
    column("own_strength", "Strength there"),
    column("strongest_year", "Strongest position"),
    column("strength", "Strength"),
  ]
  live table = data_table.table(rows, row => row.id, @columns)

  <section ...>
    <hgroup>
      <h2>{title}</h2>
      <p>children()</p>
    </hgroup>
    <data_table.Table
      table={@table}
      label="{title} dates"
      empty="No date is {title.lower_ascii()}."
    >
      view cell(row, field) {
        match field {
          "code" => <a class="row-link" href="/samples/{row.id}">{row.code}</a>
          "own_year" => "{year_text(row.own_year)}"
          "own_strength" if row.own_strength is none => "Not offered"
          "strongest_year" => "{year_text(row.strongest_year)}"
          else => "{@table.cell_text(row, field)}"
        }
      }
    </data_table.Table>
    if @table.page_count > 1 { <data_table.Footer table={@table}/> }
  </section>
}
