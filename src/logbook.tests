import test_tabs { css }
import server/scenarios
import ./decisions
import ./helpers/lab { accept_now, correct_to, look_at, remove_now, withdraw_call }
import ./helpers/users { lab_head, technician }
import ./helpers/wood { beam, core, oak, report_oak_and_beam }
import ./main { play }
import ./reports { Report }

with scenarios

test "a sample's screen tells its whole story, newest first" with test_tabs {
  play(() => {
    (ann, boss) = (technician("ann"), lab_head())
    id = report_oak_and_beam(ann)
    boss.send(Server.decisions.decline(look_at(boss, id), "Recount it."))
    correct_to(ann, id, Report { ..beam, ring_count: 41, narrow_rings: "3, 11, 30, 41" })
    accept_now(boss, id, 1961)
    correct_to(ann, id, Report { ..beam, code: "B1", ring_count: 41, narrow_rings: "3 11 30 41" })
    boss.send(withdraw_call(boss, id))
    tab = ann.open_tab("/samples/{id}")
    expect tab.texts(css(".log p")) == [
      "Lab head withdrew the date 1961.",
      "ann changed the code from BEAM.",
      "Lab head accepted 1961, which scored +2 over 41 years (strength 5.4, firm).",
      "ann changed the ring count from 40 to 41; added 41 to the narrow rings; took 20 off the narrow rings.",
      "Lab head left it undated.",
      "ann reported it without a year.",
    ]
    expect tab.texts(css(".log blockquote")) == ["Recount it."]
  })
}

test "one correction is one entry, which names all that it changed" {
  play(() => {
    boss = lab_head()
    id = boss.send(Server.reports.add(oak))
    correct_to(boss, id, Report {
      ..oak,
      code: "OAK-1",
      source: "Mill",
      species: "Oak",
      notes: "Bark",
      last_year: "44 BC",
    })

    expect boss.send(Server.logbook.recent(none)).lines.map(line => "{line.by} {line.deed}") == [
      "Lab head changed the code from OAK; changed the source; changed the species; changed the notes; changed the year from 2000 to 44 BC",
      "Lab head reported it with its last ring in 2000",
    ]
  })
}

test "the lab's log keeps a sample that has been removed" with test_tabs {
  play(() => {
    ann = technician("ann")
    id = ann.send(Server.reports.add(oak))
    _ = ann.send(Server.reports.add(beam))
    correct_to(ann, id, oak)
    correct_to(ann, id, Report { ..oak, last_year: "" })
    remove_now(ann, id)
    tab = ann.open_tab("/log")
    expect tab.texts(css(".log p")) == [
      "OAK: ann removed it.",
      "OAK: ann changed the year from 2000 to unknown.",
      "BEAM: ann reported it without a year.",
      "OAK: ann reported it with its last ring in 2000.",
    ]
    expect tab.texts(css(".log a")) == ["BEAM"]
  })
}

test "the log's second page starts where the first one ends" {
  play(() => {
    ann = technician("ann")
    for number in 1..=52 { _ = ann.send(Server.reports.add(core("S{number}"))) }
    first = ann.send(Server.logbook.recent(none))
    expect first.lines.size == 50 and first.lines[49].code == "S3"
    expect ann.send(Server.logbook.recent(first.next)).lines.map(line => Text(line.code))
      == ["S2", "S1"]
  })
}
