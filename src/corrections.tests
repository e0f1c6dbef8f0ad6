import test_tabs { css }
import server/scenarios { becomes_true, wait }
import ./decisions
import ./helpers/lab { accept_now, correct_to, last_year_of, look_at, remove_now, withdraw_call }
import ./helpers/page { position_shown }
import ./helpers/users { joined, lab_head, technician }
import ./helpers/wood { beam, oak, report_oak_and_beam }
import ./main { play }

with scenarios

test "only its reporter or the lab head corrects or removes a sample" {
  play(() => {
    (ann, bo) = (technician("ann"), technician("bo"))
    id = report_oak_and_beam(ann)
    for outsider in [bo, joined("mal")] {
      expect outsider.send(Server.corrections.editable(id)) fails e and e.kind is :forbidden
      expect correct_to(outsider, id, Report { ..beam, code: "X" }) fails e and e.kind is :forbidden
      expect remove_now(outsider, id) fails e and e.kind is :forbidden
    }

    correct_to(lab_head(), id, Report { ..beam, code: "BEAM-A" })
    expect correct_to(ann, id, Report { ..beam, code: "oak" }) fails e
      and e.message.contains("already has the code")
    remove_now(ann, id)
    expect ann.send(Server.samples.list()).size == 1
  })
}

test "a technician can correct a known year, but only the lab head can add one" {
  play(() => {
    ann = technician("ann")
    (oak_id, beam_id) = (ann.send(Server.reports.add(oak)), ann.send(Server.reports.add(beam)))
    correct_to(ann, oak_id, Report { ..oak, last_year: "2001" })
    expect last_year_of(ann, oak_id) == 2001
    expect correct_to(ann, beam_id, Report { ..beam, last_year: "1961" }) fails e
      and e.message.starts_with("Only the lab head can give a year")
    correct_to(lab_head(), beam_id, Report { ..beam, last_year: "1961" })
    expect last_year_of(ann, beam_id) == 1961
  })
}

test "a technician can't change or clear a year that the lab head gave" with test_tabs {
  play(() => {
    ann = technician("ann")
    id = report_oak_and_beam(ann)
    correct_to(lab_head(), id, Report { ..beam, last_year: "1961" })
    expect correct_to(ann, id, Report { ..beam, last_year: each("1960", "") }) fails e
      and e.kind is :forbidden
    correct_to(ann, id, Report { ..beam, source: "Tithe barn", last_year: "1961" })
    bench = ann.open_tab("/samples/{id}/correct")
    expect not bench.is_visible("Last ring's year")
    bench.click("Ring 20")
    bench.click("Save changes")
    expect bench.is_visible("Known year: 1961") and bench.is_visible("3, 11, 30")
  })
}

test "an accepted sample's label can change, but the rest waits until its date is withdrawn" {
  play(() => {
    (ann, boss) = (technician("ann"), lab_head())
    id = report_oak_and_beam(ann)
    accept_now(boss, id, 1960)
    correct_to(ann, id, Report { ..beam, source: "Tithe barn" })
    expect last_year_of(ann, id) == 1960
    for client in [copy ann, copy boss] {
      for report in [Report { ..beam, ring_count: 41 }, Report { ..beam, last_year: "1961" }] {
        expect correct_to(client, id, report) fails e and e.message.contains("has been accepted")
      }

      expect remove_now(client, id) fails e and e.message.contains("withdraws its date")
    }

    boss.send(withdraw_call(boss, id))
    correct_to(ann, id, Report { ..beam, ring_count: 41 })
  })
}

test "the lab head looks again after a correction to the rings or the pattern, but not a label" {
  play(() => {
    boss = lab_head()
    (oak_id, id) = (boss.send(Server.reports.add(oak)), boss.send(Server.reports.add(beam)))
    var accepting = Server.decisions.accept(look_at(boss, id), 1960, "")
    correct_to(boss, id, Report { ..beam, narrow_rings: "3, 11, 20, 31" })
    expect boss.send(accepting) fails e
      and e.message.starts_with("This sample's rings have changed")

    for changed in [Report { ..oak, narrow_rings: "10" }, Report { ..oak, last_year: "1999" }] {
      accepting = Server.decisions.accept(look_at(boss, id), 1960, "")
      correct_to(boss, oak_id, changed)
      correct_to(boss, oak_id, oak)
      expect boss.send(accepting) fails e and e.message.starts_with("The pattern has changed")
    }

    accepting = Server.decisions.accept(look_at(boss, id), 1960, "The deeds say so.")
    correct_to(boss, oak_id, Report { ..oak, notes: "Cored twice." })
    boss.send(accepting)
    expect last_year_of(boss, id) == 1960
  })
}

test "the lab head looks again even if a correction to the rings has been undone" with test_tabs {
  play(() => {
    (ann, boss) = (technician("ann"), lab_head())
    id = report_oak_and_beam(ann)
    (seen, office) = (look_at(boss, id), boss.open_tab("/samples/{id}"))
    correct_to(ann, id, Report { ..beam, ring_count: 41 })
    correct_to(ann, id, beam)
    deciding = each(Server.decisions.accept(seen, 1960, ""), Server.decisions.decline(seen, ""))
    expect boss.send(deciding) fails e and e.message.starts_with("This sample's rings have changed")

    wait(15s)
    expect office.is_disabled("Accept 1960") and office.is_disabled("Leave undated")
    expect office.has_text(css(".date-panel"), "This sample's rings have been corrected")
    office.click("Look again")
    office.click("Accept 1960")
    expect last_year_of(ann, id) == 1960
  })
}

test "a declined sample waits for the lab head again once its rings are corrected" {
  play(() => {
    ann = technician("ann")
    id = report_oak_and_beam(ann)
    lab_head().send(Server.decisions.decline(look_at(ann, id), ""))
    correct_to(ann, id, Report { ..beam, source: "Tithe barn" })
    expect ann.send(Server.samples.one(id)).row.standing is :declined
    correct_to(ann, id, Report { ..beam, ring_count: 41 })
    expect ann.send(Server.samples.one(id)).row.standing is :undated
  })
}

test "a sample isn't removed or overwritten from a screen that's out of date" {
  play(() => {
    ann = technician("ann")
    id = report_oak_and_beam(ann)
    removing = Server.corrections.remove(Seen.of(ann.send(Server.samples.one(id)).row))
    correcting = Server.corrections.correct(id, Edit.of(beam, Report { ..beam, ring_count: 41 }))
    correct_to(lab_head(), id, Report { ..beam, ring_count: 42 })
    expect ann.send(removing) fails e and e.code == "changed_elsewhere"
    expect ann.send(correcting) fails e and e.code == "changed_elsewhere"
  })
}

test "a sample isn't removed by someone who hasn't seen its new notes" {
  play(() => {
    (ann, boss) = (technician("ann"), lab_head())
    id = report_oak_and_beam(ann)
    removing = Server.corrections.remove(Seen.of(boss.send(Server.samples.one(id)).row))
    correct_to(ann, id, Report { ..beam, notes: "Keep this. The parish has its felling record." })
    expect boss.send(removing) fails e and e.code == "changed_elsewhere"
  })
}

test "a removal is refused after any change to its sample, even one that has been undone" {
  play(() => {
    boss = lab_head()
    (oak_id, id) = (boss.send(Server.reports.add(oak)), boss.send(Server.reports.add(beam)))
    removing = Server.corrections.remove(Seen.of(boss.send(Server.samples.one(id)).row))
    changed = each(
      beam,
      Report { ..beam, code: "POST" },
      Report { ..beam, source: "Tithe barn" },
      Report { ..beam, species: "Elm" },
      Report { ..beam, notes: "Cored twice." },
      Report { ..beam, ring_count: 41 },
      Report { ..beam, narrow_rings: "3, 11, 20, 31" },
      Report { ..beam, last_year: "1960" },
    )

    correct_to(boss, id, changed)
    if each(false, true) { correct_to(boss, id, beam) }
    correct_to(boss, oak_id, Report { ..oak, ring_count: 101 })
    if changed == beam {
      boss.send(removing)
    } else {
      expect boss.send(removing) fails e and e.code == "changed_elsewhere"
    }
  })
}

// ## Through the page

test "a technician corrects a ring, and the lab head is told to look again" with test_tabs {
  play(() => {
    ann = technician("ann")
    address = "/samples/{report_oak_and_beam(ann)}"
    (bench, office) = (ann.open_tab(address), lab_head().open_tab(address))
    bench.click("Correct the report")
    expect not bench.is_visible("Last ring's year")
    bench.click("Ring 20")
    bench.click("Save changes")
    expect position_shown(bench) == "Last ring in 1960 40 3 0 +3 6.3"
    expect becomes_true(15s, () => office.is_disabled("Accept 1960"))
    expect office.has_text(css(".date-panel"), "This sample's rings have been corrected")
  })
}

test "a correction that an acceptance overtakes is refused, with the reason" with test_tabs {
  play(() => {
    ann = technician("ann")
    id = report_oak_and_beam(ann)
    bench = ann.open_tab("/samples/{id}/correct")
    bench.click("Ring 20")
    accept_now(lab_head(), id, 1960)
    wait(15s)
    bench.click("Save changes")
    expect bench.has_text(css(".form-error"), "can't change until the lab head withdraws that")
    expect ann.send(Server.samples.one(id)).row.narrow_count == 4
  })
}

test "a sample is removed by its reporter, while a colleague is looking at it" with test_tabs {
  play(() => {
    ann = technician("ann")
    address = "/samples/{report_oak_and_beam(ann)}"
    (own, other) = (ann.open_tab(address), technician("bo").open_tab(address))
    expect not other.is_visible("Correct the report") and not other.is_visible("Remove the sample")
    own.click("Remove the sample")
    own.click("Remove")
    expect own.address() == "/samples" and own.texts(css("tbody a")) == ["OAK"]
    expect becomes_true(15s, () => other.has_text(css("h1"), "It may have been removed."))
  })
}
