// The dates that look wrong, and a count of those that don't.
import extra/data_table { column }
import ../../share/years { year_text }
import ../../src/review { CheckRow }
import ./layout { Shell }

view CrossCheckScreen() at "/cross-check" in Shell {
  live checks = await Server.review.checks()

  <title>"Cross-check"</title>
  <main class="flow">
    <hgroup>
      <h1>"Cross-check"</h1>
      <p>
        "Each dated sample is matched against all the others. It's confirmed if its own year is its firm position."
      </p>
    </hgroup>
    <dl class="stats">
      <div><dt>"Confirmed"</dt><dd>"{@checks.confirmed}"</dd></div>
      <div><dt>"Doubted"</dt><dd>"{@checks.doubted.size}"</dd></div>
      <div><dt>"Unconfirmed"</dt><dd>"{@checks.unconfirmed.size}"</dd></div>
      <div><dt>"Overlap too little to check"</dt><dd>"{@checks.unchecked}"</dd></div>
    </dl>
    <CheckList class="doubted" title="Doubted" rows={@checks.doubted}>
      "Another year is the firm position, so the year may be mistyped, or a ring miscounted."
    </CheckList>
    <CheckList class="unconfirmed" title="Unconfirmed" rows={@checks.unconfirmed}>
      "No position is firm, so the other samples neither confirm the year nor point to another."
    </CheckList>
  </main>
}

// `children` say what it means to be in the list.
view CheckList(title: Str, rows: List<CheckRow>, children: view(), ...section) {
  live columns = [
    column("code", "Code"),
    column("source", "Source", cell_class: "wrap"),
    column("own_year", "Its year"),
    column("own_strength", "Strength there"),
    column("strongest_year", "Strongest position"),
    column("strength", "Strength"),
  ]
  live table = data_table.table(rows, row => row.id, @columns)

  <section ...>
    <hgroup>
      <h2>{title}</h2>
      <p>children()</p>
    </hgroup>
    <data_table.Table
      table={@table}
      label="{title} dates"
      empty="No date is {title.lower_ascii()}."
    >
      view cell(row, field) {
        match field {
          "code" => <a class="row-link" href="/samples/{row.id}">{row.code}</a>
          "own_year" => "{year_text(row.own_year)}"
          "own_strength" if row.own_strength is none => "Not offered"
          "strongest_year" => "{year_text(row.strongest_year)}"
          else => "{@table.cell_text(row, field)}"
        }
      }
    </data_table.Table>
    if @table.page_count > 1 { <data_table.Footer table={@table}/> }
  </section>
}
