import tasks
import test_tabs { BrowserTab, css }
import server/scenarios { TestClient, kill, start, wait }
import ./helpers/lab { refusal_of }
import ./helpers/page { comma_is_unclear }
import ./helpers/users { joined, technician }
import ./helpers/wood { core }
import ./main { play }
import ./reports
import ./samples

with scenarios

test "a report is saved under its reporter's name, with its year if that's known" {
  play(() => {
    ann = technician("ann")
    _ = ann.send(Server.reports.add(core(" OAK-1 ", "2027")))
    _ = ann.send(Server.reports.add(core("BEAM")))
    rows = ann.send(Server.samples.list())
    expect rows.map(row => "{row.code} by {row.reporter}") == ["BEAM by ann", "OAK-1 by ann"]
    expect rows.map(row => row.last_year) == [none, some(2027)]
    expect rows[1].first_year == 1988 and rows[1].narrow_count == 3
  })
}

test "a mistaken report is refused, with the reason" {
  play(() => {
    ann = technician("ann")
    _ = ann.send(Server.reports.add(core("OAK-1")))
    expect refusal_of(ann, Server.reports.add(core(" oak-1")))
      == "Another sample already has the code oak-1."
    expect refusal_of(ann, Server.reports.add(core("OAK-2", "2028")))
      == "That year is in the future."
    expect refusal_of(ann, Server.reports.add(core("OAK-2", "soon")))
      == "Enter a year such as 1642 or 330 BC."
    expect refusal_of(ann, Server.reports.add(Report { ..core("OAK-2"), ring_count: 9 }))
      == "There's no ring 10, since the last is ring 9."
    expect refusal_of(joined("mal"), Server.reports.add(core("OAK-2")))
      .contains("ask the lab head to let you in")
    expect ann.send(Server.samples.list()).size == 1
  })
}

test "of three people who report the same code at once, one succeeds" {
  play(() => {
    lab = ["ann", "bo", "cy"].map(name => technician(name))
    simulate(only: [], () => {
      replies = tasks.map_index(lab.size, i => lab[i].post_call(Server.reports.add(core("OAK-1"))))
      expect replies.count(reply => reply.status() == 200) == 1
    })
  })
}

test "a report is saved once, even if it's sent again after the server is killed" {
  play(() => {
    ann = technician("ann")
    same_call = ann.with_header("idempotency-key", "k1")
    id = same_call.send(Server.reports.add(core("OAK-1")))
    kill()
    start([])
    expect same_call.send(Server.reports.add(core("OAK-1"))) == id
    expect ann.send(Server.samples.list()).size == 1
  })
}

// ## Through the page

fn begin_report(client: TestClient) -> BrowserTab {
  tab = client.open_tab("/report")
  tab.type("Code", "OAK-1")
  tab.type("Ring count", "12")
  tab.type("Narrow rings", "3-4")
  tab
}

test "the list of narrow rings, the grid and the drawing follow each other" with test_tabs {
  play(() => {
    ann = technician("ann")
    tab = begin_report(ann)
    expect tab.texts(css("[aria-pressed=true]")) == ["3", "4"]
    tab.click("Ring 12")
    tab.click("Ring 3")
    expect tab.value("Narrow rings") == "4, 12"
    expect tab.count(css(".core circle")) == 12 and tab.count(css(".core circle.narrow")) == 2
    tab.type("Last ring's year", "AD 5")
    expect tab.is_visible("This sample will count toward the pattern for 7 BC–AD 5.")

    tab.click("Save sample")
    row = copy ann.send(Server.samples.list())[0]
    expect (row.ring_count, row.narrow_count, row.last_year) == (12, 2, some(5))
  })
}

test "a mistake is explained at its field, and what was typed stays" with test_tabs {
  play(() => {
    tab = begin_report(technician("ann"))
    tab.type("Narrow rings", "3, 13")
    expect tab.is_visible("There's no ring 13, since the last is ring 12.")
    tab.type("Narrow rings", "3")
    tab.type("Last ring's year", "2999")
    tab.click("Save sample")
    expect tab.texts(css(".field-error")) == ["That year is in the future."]
    expect tab.value("Narrow rings") == "3"
  })
}

test "a thousands comma is refused at the narrow rings, in a report or a correction"
    with test_tabs {
  play(() => {
    ann = technician("ann")
    id = ann.send(Server.reports.add(core("OAK-1")))
    saved = ann.send(Server.samples.list())
    (address, save) =
      each<(Text, Str)>(("/report", "Save sample"), ("/samples/{id}/correct", "Save changes"))
    tab = ann.open_tab(address)
    tab.type("Code", "OAK-2")
    tab.type("Ring count", "1200")
    for (typed, quoted) in [
      ("980, 1,050, 1,104", "1,050"), ("1,104", "1,104"), ("1,050-1100", "1,050"),
    ] {
      tab.type("Narrow rings", typed)
      tab.click(save)
      expect tab.attribute("Narrow rings", "aria-invalid") == "true"
      expect tab.texts(css(".field-error")) == ["“{quoted}” {comma_is_unclear}"]
      expect ann.send(Server.samples.list()) == saved
    }
  })
}

test "a report is saved once, whatever the network does" with test_tabs {
  play(() => {
    ann = technician("ann")
    tab = begin_report(ann)
    tab.set_network(each(:lost_request(1), :lost_reply(1), :repeat(5s)))
    tab.click("Save sample")
    wait(45s)
    expect ann.send(Server.samples.list()).size == 1 and tab.address() != "/report"
  })
}
