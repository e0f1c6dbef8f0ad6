// What a client does in the lab, and reads back from it, without opening the page.
import calls { Edit, ExportCall, Seen }
import csv
import server/scenarios { TestClient }
import ../../share/import_limits { max_file_bytes }
import ../../share/years { Year }
import ../corrections
import ../decisions
import ../matches { Basis }
import ../practice
import ../records { Note }
import ../reports { Report }
import ../samples
import ../spreadsheets
import ./users { lab_head }

// ## Doing

pub fn head_with_practice_set() -> TestClient {
  boss = lab_head()
  boss.send(Server.practice.load())
  boss
}

pub fn correct_to(client: TestClient, id: Str, report: Report) {
  shown = lab_head().send(Server.corrections.editable(id)).report
  _ = client.send(Server.corrections.correct(id, Edit.of(shown, report)))
}

pub fn remove_now(client: TestClient, id: Str) {
  client.send(Server.corrections.remove(Seen.of(lab_head().send(Server.samples.one(id)).row)))
}

pub fn look_at(client: TestClient, id: Str) -> Seen<Basis> {
  Seen.of(client.send(Server.matches.for_sample(id)).basis)
}

pub fn accept_now(client: TestClient, id: Str, year: Year, note: Note = "") {
  client.send(Server.decisions.accept(look_at(client, id), year, note))
}

pub fn withdraw_call(client: TestClient, id: Str) -> ExportCall<()> {
  ruling = client.send(Server.samples.one(id)).ruling else panic("it has a date to withdraw")
  Server.decisions.withdraw(id, Seen.of(ruling))
}

pub fn import_call(file: [u8]) -> ExportCall<Int> {
  Server.spreadsheets.import_samples(calls.Upload<max_file_bytes> {
    client_file_name: "a.csv",
    client_content_type: "text/csv",
    bytes: copy file,
  })
}

pub fn import_text(client: TestClient, text: Str) -> Int { client.send(import_call(text)) }

// Sends the call, and returns the message that it's refused with, or else "It was saved."
pub fn refusal_of<T: Owned>(client: TestClient, call: ExportCall<T>) -> Text {
  _ = client.send(call) catch e { return "{e.message}" }
  "It was saved."
}

// ## Reading back

pub fn sample_id_of(client: TestClient, code: Str) -> Text {
  rows = client.send(Server.samples.list())
  copy (rows.first_where(row => row.code == code) else panic("no sample has that code")).id
}

pub fn report_of(client: TestClient, id: Str) -> Report {
  client.send(Server.corrections.editable(id)).report
}

pub fn last_year_of(client: TestClient, id: Str) -> Int? {
  client.send(Server.samples.one(id)).row.last_year
}

// The last three cells of a sample's row in the download.
pub fn accepted_cells(client: TestClient, code: Str) -> List<Text> {
  file = client.send(Server.spreadsheets.samples_file()).text
  rows = csv.rows(file, ',').map(row => row.map(cell => Text(csv.unescape_formula(cell))))
  expect rows[0][7..] == ["accepted_year", "accepted_strength", "accepted_as"]
  row = rows.first_where(cells => cells[0] == code) else panic("no row has that code")
  row[7..]
}
