// Every sample in the lab, to search and sort.
import browser
import extra/data_table { DataTable, FilterOption, column }
import ../../share/years { year_text }
import ../../src/samples { Standing }
import ../../src/spreadsheets
import ./layout { Shell }
import ./standing { StandingBadge, standing_label }

view SamplesScreen() at "/samples" in Shell {
  live rows = await Server.samples.list()
  live standings =
    Standing.all.map(it => FilterOption { value: it.name, label: standing_label(it) })
  live columns = [
    column("code", "Code"),
    column("source", "Source", cell_class: "wrap"),
    column("species", "Species", filter: true),
    column("ring_count", "Rings"),
    column("narrow_count", "Narrow"),
    column("first_year", "First ring", searchable: false),
    column("last_year", "Last ring", searchable: false),
    column("standing", "Date", options: @standings, also_shows: ["years"]),
    column("reporter", "Reported by", filter: true),
  ]
  live table = data_table.table(@rows, row => row.id, @columns)

  <title>"Samples"</title>
  <main class="flow">
    <header>
      <h1>"Samples"</h1>
      <div class="row">
        <button
          class="ghost"
          on.click={
            file = await Server.spreadsheets.samples_file()
            Files.download(File([file.text], file.name))
          }
        >
          "Download CSV"
        </button>
        <a class="button ghost" href="/import">"Import CSV"</a>
        <a class="button primary" href="/report">"Report a sample"</a>
      </div>
    </header>
    <DataTable table={@table} label="Samples" empty="No samples have been reported yet.">
      view cell(row, field) {
        match field {
          "code" => <a class="row-link" href="/samples/{row.id}">{row.code}</a>
          "first_year" => "{row.first_year.map(year_text) else ""}"
          "last_year" => "{row.last_year.map(year_text) else ""}"
          "standing" => <StandingBadge standing={row.standing}/>
          else => "{@table.cell_text(row, field)}"
        }
      }
    </DataTable>
  </main>
}
