// Reports many samples at once, from a spreadsheet.
import browser
import calls
import router
import widgets/toasts
import ../../share/import_limits { max_file_bytes, must_be_split }
import ../../src/samples
import ../../src/spreadsheets
import ./layout { Field, Shell }
import ./practice_notices { ReportingIsClosed }

const example = """
  code,source,species,ring_count,narrow_rings,last_year
  HOL-01,Holt Wood,Oak,168,3 20 29 48 68-69,2024
  BARN-1,Tithe barn,Oak,124,1 33 47 61-62,
  """

view ImportScreen() at "/import" in Shell {
  live has_practice_set = await Server.samples.has_practice_set()

  fn import_file(file: File) {
    // The server turns such a file away before the mutation runs, and only says that it's too
    // large.
    if file.size > max_file_bytes { fail calls.invalid(must_be_split, field: "file") }
    count = await Server.spreadsheets.import_samples(file)
    toasts.show("Imported {count.with_noun("sample", "samples")}.", kind: :success)
    router.push("/samples")
  }

  <title>"Import samples"</title>
  <main class="flow form-page">
    <hgroup>
      <h1>"Import samples"</h1>
      <p>"Each row becomes a report in your name. If any row has a mistake, none is imported."</p>
    </hgroup>
    if @has_practice_set { <ReportingIsClosed/> }
    <form class="card" on.submit={await import_file(form)}>
      <p>
        "The file needs the columns code, ring_count, narrow_rings and last_year, and may have source, species and notes. Leave last_year blank unless it's known."
      </p>
      <p>
        "If a column has anything in it under any other heading, or under none, the file is refused. A column with only blank cells is ignored, and so are a download's accepted_year, accepted_strength and accepted_as."
      </p>
      <pre>{example}</pre>
      <Field label="CSV file" name="file" type="file" accept=".csv,text/csv" required/>
      <footer><button class="primary">"Import"</button></footer>
    </form>
  </main>
}
