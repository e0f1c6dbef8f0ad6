import tasks
import server/scenarios { TestClient, kill, start }
import ./account { joined }
import ./main { play }
import ./people { technician }
import ./samples

with scenarios

pub fn core(code: Str, last_year: Str = "") -> Report {
  Report { code, ring_count: 40, narrow_rings: "3, 9-10", last_year }
}

fn refusal(client: TestClient, report: Report) -> Text {
  _ = client.send(Server.reports.add(report)) catch e { return "{e.message}" }
  "It was saved."
}

test "a report is saved under its reporter's name, with its year if that's known" {
  play(() => {
    ann = technician("ann")
    _ = ann.send(Server.reports.add(core(" OAK-1 ", "2027")))
    _ = ann.send(Server.reports.add(core("BEAM")))
    rows = ann.send(Server.samples.list())
    expect rows.map(row => "{row.code} by {row.reporter}") == ["BEAM by ann", "OAK-1 by ann"]
    expect rows.map(row => row.last_year) == [none, some(2027)]
    expect rows[1].first_year == 1988 and rows[1].narrow_count == 3
  })
}

test "a mistaken report is refused, with the reason" {
  play(() => {
    ann = technician("ann")
    _ = ann.send(Server.reports.add(core("OAK-1")))
    expect refusal(ann, core(" oak-1")) == "Another sample already has the code oak-1."
    expect refusal(ann, core("OAK-2", "2028")) == "That year is in the future."
    expect refusal(ann, core("OAK-2", "soon")) == "Enter a year such as 1642 or 330 BC."
    expect refusal(ann, Report { ..core("OAK-2"), ring_count: 9 })
      == "There's no ring 10, since the last is ring 9."
    expect refusal(joined("mal"), core("OAK-2")).contains("ask the lab head to let you in")
    expect ann.send(Server.samples.list()).size == 1
  })
}

test "of three people who report the same code at once, one succeeds" {
  play(() => {
    lab = ["ann", "bo", "cy"].map(name => technician(name))
    simulate(only: [], () => {
      replies = tasks.map_index(lab.size, i => lab[i].post_call(Server.reports.add(core("OAK-1"))))
      expect replies.count(reply => reply.status() == 200) == 1
    })
  })
}

test "a report is saved once, even if it's sent again after the server is killed" {
  play(() => {
    ann = technician("ann")
    same_call = ann.with_header("idempotency-key", "k1")
    id = same_call.send(Server.reports.add(core("OAK-1")))
    kill()
    start([])
    expect same_call.send(Server.reports.add(core("OAK-1"))) == id
    expect ann.send(Server.samples.list()).size == 1
  })
}
