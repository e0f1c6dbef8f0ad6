import test_tabs { css }
import server/scenarios { TestClient }
import ./corrections
import ./decisions { accept_now }
import ./logbook
import ./matches
import ./main { play, play_mixed_lab }
import ./people { lab_head, technician }
import ./reports { core }
import ./samples
import ./spreadsheets { import_text }

with scenarios

const real = Report { code: "REAL-1", ring_count: 40, narrow_rings: "3, 9, 17, 22, 31" }

const real_file = "code,ring_count,narrow_rings,last_year\nREAL-1,40,3 9 17 22 31,\n"

fn id_of(client: TestClient, code: Str) -> Text {
  rows = client.send(Server.samples.list())
  copy (rows.first_where(row => row.code == code) else panic("no sample has that code")).id
}

fn report_of(client: TestClient, id: Str) -> Report {
  client.send(Server.corrections.editable(id)).report
}

fn asks_for_removal(message: Str) -> Bool {
  message.contains("The lab head has to remove the practice set first.")
}

test "nobody reports or imports a sample until the practice set is removed" {
  play(() => {
    (boss, ann) = (lab_head(), technician("ann"))
    boss.send(Server.practice.load())
    for client in [copy ann, copy boss] {
      expect client.send(Server.reports.add(real)) fails e and asks_for_removal(e.message)
      expect import_text(client, real_file) fails e and asks_for_removal(e.message)
    }

    expect ann.send(Server.samples.list()).size == 21
    expect ann.send(Server.logbook.recent(none)).lines.size == 21

    boss.send(Server.practice.remove())
    id = ann.send(Server.reports.add(real))
    expect ann.send(Server.matches.for_sample(id)).positions.is_empty()
  })
}

test "in a lab that was saved with both kinds, a real sample isn't dated from invented ones" {
  play_mixed_lab(() => {
    boss = lab_head()
    expect boss.send(Server.samples.list()).size == 22
    id = id_of(boss, "REAL-1")
    (saved, report) = (boss.send(Server.samples.one(id)), report_of(boss, id))
    expect accept_now(boss, id, 2021) fails e and asks_for_removal(e.message)
    accept_now(boss, id_of(boss, "BARN-1"), 1703)

    boss.send(Server.practice.remove())
    expect boss.send(Server.samples.list()) == [saved.row]
    expect boss.send(Server.samples.one(id)) == saved and report_of(boss, id) == report
    expect report == real
  })
}

test "removing the practice set leaves the lab's own samples" {
  play(() => {
    (boss, ann) = (lab_head(), technician("ann"))
    boss.send(Server.practice.load())
    _ = ann.send(Server.reports.add(core("OAK-1")))
    expect ann.send(Server.samples.list()).size == 22
    boss.send(Server.practice.remove())
    expect ann.send(Server.samples.list()).map(row => Text(row.code)) == ["OAK-1"]
  })
}

test "only the lab head loads or removes the practice set, and never among real samples" {
  play(() => {
    ann = technician("ann")
    expect ann.send(Server.practice.load()) fails e
      and e.message == "Only the lab head can load the practice set."
    expect ann.send(Server.practice.remove()) fails e and e.kind is :forbidden
    _ = ann.send(Server.reports.add(core("OAK-1")))
    expect lab_head().send(Server.practice.load()) fails e and e.message.contains("has no samples")
  })
}

test "no screen spills sideways, on a phone, a tablet or a laptop" with test_tabs {
  set_time_limit(3m)
  play(() => {
    boss = lab_head()
    boss.send(Server.practice.load())
    barn = "/samples/{boss.send(Server.samples.list())[3].id}"
    tab = boss.open_tab("/")
    for address in ["/", "/undated", barn, "{barn}/correct", "/samples", "/log", "/people"] {
      tab.visit(address)
      for width in [360, 780, 1_130] {
        tab.resize(width, 800)
        expect not tab.overflows_horizontally(css("html"))
      }
    }
  })
}
