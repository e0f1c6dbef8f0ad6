// Every sample in the lab, to search and sort.
import extra/data_table { DataTable, column }
import ../../src/samples
import ./layout { Shell }

view SamplesScreen() at "/samples" in Shell {
  live rows = await Server.samples.list()
  live columns = [
    column("code", "Code"),
    column("source", "Source", cell_class: "wrap"),
    column("species", "Species", filter: true),
    column("ring_count", "Rings"),
    column("narrow_count", "Narrow"),
    column("reporter", "Reported by", filter: true),
  ]
  live table = data_table.table(@rows, row => row.id, @columns)

  <title>"Samples"</title>
  <main class="flow">
    <h1>"Samples"</h1>
    <DataTable table={@table} label="Samples" empty="No samples have been reported yet."/>
  </main>
}
