import test_tabs { BrowserTab, css }
import server/scenarios { becomes_true, kill, start, wait }
import ./decisions
import ./helpers/lab {
  accept_now, accepted_cells, correct_to, head_with_practice_set, import_text, last_year_of,
  look_at, remove_now, report_of, sample_id_of,
}
import ./helpers/page { asks_for_removal, cells, position_shown, verdict_shown }
import ./helpers/users { invited, lab_head, technician }
import ./helpers/wood {
  beam, core, far, oak, recount_rival, report_oak_and_beam, report_outscored_match, report_rivals,
  report_sparse_pair, the_seven,
}
import ./logbook
import ./main { play, play_mixed_lab }
import ./practice
import ./reports { Report }
import ./samples

with scenarios

test "each undated sample is listed with its best position, the waiting first" with test_tabs {
  play(() => {
    boss = lab_head()
    id = report_oak_and_beam(boss)
    _ = boss.send(Server.reports.add(Report { code: "PEG", ring_count: 12 }))
    tab = boss.open_tab("/undated")
    expect cells(tab)
      == "BEAM|40|Firm|1960|5.4|1960|40|+2|4|Waiting|Accept 1960|PEG|12|No match|None|None|Waiting"

    boss.send(Server.decisions.decline(look_at(boss, id), ""))
    expect becomes_true(
      15s,
      () => cells(tab)
        == "PEG|12|No match|None|None|Waiting|BEAM|40|Firm|1960|5.4|1960|40|+2|4|Left undated|Accept 1960",
    )
    _ = boss.send(Server.reports.add(core("FAR-AWAY", "1500")))
    expect becomes_true(15s, () => tab.is_visible("Left undated, on an older pattern"))
  })
}

test "those left undated on an older pattern come between the waiting and the rest" with test_tabs {
  play(() => {
    boss = lab_head()
    _ = boss.send(Server.reports.add(oak))
    ids = ["A", "B", "C", "D"].map(code => boss.send(Server.reports.add(Report { ..beam, code })))
    boss.send(Server.decisions.decline(look_at(boss, ids[1]), ""))
    _ = boss.send(Server.reports.add(far))
    boss.send(Server.decisions.decline(look_at(boss, ids[0]), ""))
    rows = boss.open_tab("/undated").texts(css("tbody td")).chunks(12)
    expect rows.map(row => "{row[0]}|{row[3]}|{row[10]}|{row[11]}") == [
      "C|Firm|Waiting|Accept 1960",
      "D|Firm|Waiting|Accept 1960",
      "B|Firm|Left undated, on an older pattern|Accept 1960",
      "A|Firm|Left undated|Accept 1960",
    ]
  })
}

test "the practice set's undated samples have their verdicts, and sort by position or strength"
    with test_tabs {
  play(() => {
    boss = head_with_practice_set()
    tab = boss.open_tab("/undated")
    rows = tab.texts(css("tbody td")).chunks(12).map(row => "{row[0]}|{row[3..7].join("|")}")
    expect rows == [
      "BARN-1|Firm|1703|10.2|1703",
      "PRI-01|Firm|1598|8.7|1598",
      "SHIP-1|No match|1693|3.5|1523",
      "PEG-01|No match|None||None",
    ]
    expect sort_by(tab, "Strongest position") == ["PRI-01", "SHIP-1", "BARN-1", "PEG-01"]
    expect sort_by(tab, "Strength") == ["SHIP-1", "PRI-01", "BARN-1", "PEG-01"]
    expect sort_by(tab, "Strength") == ["BARN-1", "PRI-01", "SHIP-1", "PEG-01"]
  })
}

test "verdicts sort from firm to no match, and not by their spelling" with test_tabs {
  play(() => {
    boss = lab_head()
    reports = [
      Report { code: "A", ring_count: 30, narrow_rings: the_seven, last_year: "1900" },
      Report { code: "NO-MATCH", ring_count: 30 },
      Report { code: "FIRM", ring_count: 30, narrow_rings: "{the_seven}, 8" },
      Report { code: "TENTATIVE", ring_count: 30, narrow_rings: "2, 5, 11, 16, 20, 27" },
    ]

    for report in reports { _ = boss.send(Server.reports.add(report)) }
    tab = boss.open_tab("/undated")
    expect sort_by(tab, "Verdict") == ["FIRM", "TENTATIVE", "NO-MATCH"]
    expect sort_by(tab, "Verdict") == ["NO-MATCH", "TENTATIVE", "FIRM"]
  })
}

// Returns the codes in their new order.
fn sort_by(tab: BrowserTab, heading: Str) -> List<Text> {
  tab.click(css("th button", text: heading))
  codes(tab)
}

fn codes(tab: BrowserTab) -> List<Text> { tab.texts(css("tbody a")) }

test "only a lab head is sent a match to accept, and it's the firm one and not the best" {
  play(() => {
    (boss, ann) = (lab_head(), technician("ann"))
    id = report_outscored_match(ann)
    _ = ann.send(Server.reports.add(Report { code: "PEG", ring_count: 12 }))
    firm = FirmMatch {
      sample_id: id,
      code: "U",
      rings_version: 0,
      pattern_version: 1,
      last_year: 1900,
      strength: 5.9,
    }

    expect boss.send(Server.review.undated()).map(row => row.to_accept) == [some(firm), none]
    expect ann.send(Server.review.undated()).map(row => row.to_accept) == [none, none]
  })
}

// ## Accepting from the list

fn buttons(tab: BrowserTab) -> List<Text> { tab.texts(css("tbody button")) }

fn accept_in_list(tab: BrowserTab, year: Str, code: Str) {
  tab.click("Accept {year} for {code}")
  tab.click("Accept")
}

test "the lab head has a button in each firm row, and a technician has none" with test_tabs {
  play(() => {
    office = head_with_practice_set().open_tab("/undated")
    bench = technician("ann").open_tab("/undated")
    expect buttons(office) == ["Accept 1703", "Accept 1598"] and buttons(bench).is_empty()
    for tab in [office, bench] {
      expect codes(tab) == ["BARN-1", "PRI-01", "SHIP-1", "PEG-01"]
    }
  })
}

test "a date is accepted from the list once it's confirmed, and is then like any other"
    with test_tabs {
  play(() => {
    boss = head_with_practice_set()
    (office, log) = (boss.open_tab("/undated"), boss.open_tab("/log"))
    (entries, samples) = (log.texts(css(".log p")), boss.send(Server.samples.list()))
    office.click("Accept 1703 for BARN-1")
    expect office.is_visible("Accept 1703 for BARN-1?")
      and office.has_text(css("dialog"), "a strength of 10.2.")
    office.click("Cancel")
    expect office.is_focused("Accept 1703 for BARN-1")
    log.reload()
    expect codes(office).size == 4 and log.texts(css(".log p")) == entries

    accept_in_list(office, "1703", "BARN-1")
    expect office.address() == "/undated" and office.is_visible("BARN-1 is dated to 1703.")
    expect codes(office) == ["PRI-01", "SHIP-1", "PEG-01"]
    log.reload()
    expect log.texts(css(".log p"))[1..] == entries and log.count(css("blockquote")) == 0
    expect log.texts(css(".log p"))[0]
      .ends_with("Lab head accepted 1703, which scored +11 over 124 years (strength 10.2, firm).")
    expect accepted_cells(boss, "BARN-1") == ["1703", "10.2", "firm"]
    expect boss.send(Server.samples.list()).filter(row => not samples.has(row)).map(row => row.code)
      == ["BARN-1"]

    kill()
    start([])
    office.visit("/samples/{sample_id_of(boss, "BARN-1")}")
    expect office.is_visible("Dated to 1703")
      and office.has_text(css(".date-panel"), "Recorded strength: 10.2, firm.")
    office.click("Withdraw the date")
    office.click("Withdraw")
    office.click(css("nav a", text: "Undated"))
    expect office.is_visible("Accept 1703 for BARN-1")
  })
}

test "a firm sample that was left undated is accepted with no note, and the order is kept"
    with test_tabs {
  play(() => {
    boss = head_with_practice_set()
    priory = sample_id_of(boss, "PRI-01")
    office = boss.open_tab("/samples/{priory}")
    office.type("Note", "Wait")
    office.click("Leave undated")
    office.visit("/undated")
    expect sort_by(office, "Code") == ["BARN-1", "PEG-01", "PRI-01", "SHIP-1"]
    expect office.texts(css("tbody tr:nth-child(3) td"))[10..] == ["Left undated", "Accept 1598"]

    accept_in_list(office, "1598", "PRI-01")
    expect accepted_cells(boss, "PRI-01") == ["1598", "8.7", "firm"]
    expect boss.send(Server.samples.one(priory)).ruling?.note == ""
    expect codes(office) == ["BARN-1", "PEG-01", "SHIP-1"]

    // The column of buttons goes with the last of them.
    accept_in_list(office, "1703", "BARN-1")
    expect codes(office) == ["PEG-01", "SHIP-1"] and office.count(css("th")) == 11
  })
}

test "the button names the firm position, and not the best" with test_tabs {
  play(() => {
    boss = lab_head()
    _ = report_outscored_match(boss)
    office = boss.open_tab("/undated")
    expect cells(office) == "U|100|Firm|1900|5.9|1969|31|0|0|Waiting|Accept 1900"
    accept_in_list(office, "1900", "U")
    expect accepted_cells(boss, "U") == ["1900", "5.9", "firm"]
    expect office.is_visible("No sample is waiting for a date.")
  })
}

test "a strength of 5.0 has a button and 4.9 has none, and a year BC is named so" with test_tabs {
  play(() => {
    boss = lab_head()
    reports = [
      Report { code: "A", ring_count: 30, narrow_rings: the_seven, last_year: "44 BC" },
      Report { code: "U", ring_count: 30, narrow_rings: "{the_seven}, 8" },
      Report { code: "V", ring_count: 30, narrow_rings: "2, 5, 11, 16, 20, 27" },
    ]

    for report in reports { _ = boss.send(Server.reports.add(report)) }
    office = boss.open_tab("/undated")
    expect cells(office)
      == "U|30|Firm|44 BC|5.0|44 BC|30|+6|Waiting|Accept 44 BC|V|30|Tentative|44 BC|4.9|44 BC|30|+5|Waiting"
    accept_in_list(office, "44 BC", "U")
    expect accepted_cells(boss, "U") == ["44 BC", "5.0", "firm"]
    expect office.is_visible("U is dated to 44 BC.")
  })
}

test "one narrow ring isn't a firm match, and the practice set's true matches still are"
    with test_tabs {
  play(() => {
    boss = head_with_practice_set()
    peg = sample_id_of(boss, "PEG-01")
    correct_to(boss, peg, Report { ..report_of(boss, peg), ring_count: 30, narrow_rings: "10" })
    office = boss.open_tab("/undated")
    rows = office.texts(css("tbody td")).chunks(12).map(row => "{row[0]}|{row[3..6].join("|")}")
    expect rows == [
      "BARN-1|Firm|1703|10.2",
      "PRI-01|Firm|1598|8.7",
      "SHIP-1|No match|1693|3.5",
      "PEG-01|Tentative|1525|5.4",
    ]
    expect buttons(office) == ["Accept 1703", "Accept 1598"]
    office.click("PEG-01")
    expect verdict_shown(office)
      == "Verdict: Tentative. The strongest position, 1525, has a strength of 5.4, but it has 1 match, and a firm one needs 3."
  })
}

test "three matches are enough to be accepted from the list" with test_tabs {
  play(() => {
    boss = lab_head()
    id = report_sparse_pair(boss, "5, 16, 40")
    office = boss.open_tab("/samples/{id}")
    expect position_shown(office) == "Last ring in 1900 60 3 0 +3 7.7"
    expect office.is_visible("Verdict: Firm")
    office.visit("/undated")
    accept_in_list(office, "1900", "U")
    expect accepted_cells(boss, "U") == ["1900", "7.7", "firm"]
  })
}

test "accepting one after another keeps the page of a long list" with test_tabs {
  play(() => {
    boss = lab_head()
    _ = boss.send(Server.reports.add(oak))
    rows = List.filled_by(27, i => "B{(i + 1).zero_pad(2)},40,3 11 20 30,")
    _ = import_text(boss, "code,ring_count,narrow_rings,last_year\n{rows.join("\n")}")
    office = boss.open_tab("/undated")
    for _ in 0..2 { _ = sort_by(office, "Code") }
    office.click("Next page")
    accept_in_list(office, "1960", "B02")
    expect codes(office) == ["B01"]
    accept_in_list(office, "1960", "B01")
    expect codes(office).size == 25 and codes(office)[0] == "B27"
  })
}

test "a question that a change overtakes saves nothing, and the next one has the new match"
    with test_tabs {
  play(() => {
    boss = lab_head()
    oak_id = boss.send(Server.reports.add(oak))
    id = boss.send(Server.reports.add(beam))
    office = boss.open_tab("/undated")
    office.click("Accept 1960 for BEAM")
    (changed_id, report, year) = each(
      (oak_id, Report { ..oak, last_year: "1990" }, "1950"),
      (oak_id, Report { ..oak, narrow_rings: "10, 23, 31, 40, 50, 76" }, "1960"),
      (id, Report { ..beam, ring_count: 41 }, "1961"),
    )

    correct_to(boss, changed_id, report)
    wait(each(0s, 15s))
    expect office.is_visible("Accept 1960 for BEAM?")
    office.click("Accept")
    expect office.has_text(css("body"), "Look again before you decide.")
    expect last_year_of(boss, id) is none and not office.screen().contains("is dated to")

    accept_in_list(office, year, "BEAM")
    expect accepted_cells(boss, "BEAM")[0] == year
  })
}

test "a question stays with its sample when the rows move" with test_tabs {
  play(() => {
    boss = lab_head()
    first = report_oak_and_beam(boss)
    ids = ["POST", "SILL"].map(code => boss.send(Server.reports.add(Report { ..beam, code })))
    office = boss.open_tab("/undated")
    office.click("Accept 1960 for POST")
    remove_now(boss, first)
    wait(15s)
    office.click("Accept")
    expect ids.map(id => last_year_of(boss, id)) == [some(1960), none]
    expect office.is_visible("POST is dated to 1960.")
  })
}

const b_1 = Report { ..beam, code: "B-1" }
const b_2 = Report { ..beam, code: "B-2", narrow_rings: "5" }

test "a question whose code has gone to another sample saves nothing, and says why" with test_tabs {
  play(() => {
    boss = lab_head()
    ids = [oak, b_1, b_2].map(report => boss.send(Server.reports.add(report)))
    office = boss.open_tab("/undated")
    office.click("Accept 1960 for B-1")
    correct_to(boss, ids[1], Report { ..b_1, code: "T" })
    correct_to(boss, ids[2], Report { ..b_2, code: "B-1" })
    correct_to(boss, ids[1], Report { ..b_1, code: "B-2" })
    log = boss.send(Server.logbook.recent(none))
    wait(each(0s, 15s))
    expect office.is_visible("Accept 1960 for B-1?")
    office.click("Accept")
    expect ids[1..].map(id => last_year_of(boss, id)) == [none, none]
    expect boss.send(Server.logbook.recent(none)) == log
    expect office.is_visible(
      "This sample's code has changed from B-1 to B-2. Look again before you decide."
    )
    expect not office.screen().contains("is dated to")

    office.click("Accept 1960 for B-2")
    expect office.is_visible("Accept 1960 for B-2?")
    office.click("Accept")
    expect office.is_visible("B-2 is dated to 1960.") and last_year_of(boss, ids[1]) == 1960
  })
}

test "a question isn't stopped by a correction that leaves its sample the same code"
    with test_tabs {
  play(() => {
    boss = lab_head()
    ids = [oak, b_1, b_2].map(report => boss.send(Server.reports.add(report)))
    office = boss.open_tab("/undated")
    office.click("Accept 1960 for B-1")
    corrected = each(
      Report { ..b_1, source: "Mill" },
      Report { ..b_1, species: "Elm", notes: "Sapwood." },
      Report { ..b_1, code: "b-1" },
    )

    correct_to(boss, ids[1], corrected)
    correct_to(boss, ids[0], Report { ..oak, code: "OAK-1" })
    wait(each(0s, 15s))
    office.click("Accept")
    expect office.is_visible("B-1 is dated to 1960.")
    expect accepted_cells(boss, corrected.code) == ["1960", "5.4", "firm"]
  })
}

test "a question goes with its button, and says so" with test_tabs {
  play(() => {
    bo = invited("bo", :lab_head).0
    (b, u) = report_rivals(bo)
    office = lab_head().open_tab("/undated")
    office.click("Accept 1900 for U")
    if each(false, true) { accept_now(bo, u, 1706, note: "Deeds.") } else { recount_rival(bo, b) }
    expect becomes_true(15s, () => office.count(css("dialog")) == 0)
    expect office.screen().contains("This page changed before you could answer")
    expect buttons(office).is_empty() and last_year_of(bo, u) != 1900
  })
}

test "an acceptance from the list whose reply is lost is saved once, and says so" with test_tabs {
  play(() => {
    boss = lab_head()
    id = report_oak_and_beam(boss)
    office = boss.open_tab("/undated")
    office.set_network(:lost_reply(1))
    accept_in_list(office, "1960", "BEAM")
    expect becomes_true(45s, () => office.is_visible("BEAM is dated to 1960."))
    expect boss.send(Server.logbook.of_sample(id)).size == 2
  })
}

test "the other buttons wait while a date is saved, since that changes their matches"
    with test_tabs {
  play(() => {
    office = head_with_practice_set().open_tab("/undated")
    office.set_network(:late_request(2s))
    accept_in_list(office, "1703", "BARN-1")
    expect office.is_disabled("Accept 1598 for PRI-01")

    // A press mustn't fall through to the row's link either.
    office.point_at("Accept 1598 for PRI-01", 10.0, 10.0)
    office.pointer_down()
    office.pointer_up()
    wait(3s)
    expect office.address() == "/undated" and office.count(css("dialog")) == 0
    accept_in_list(office, "1598", "PRI-01")
    expect becomes_true(3s, () => codes(office) == ["SHIP-1", "PEG-01"])
  })
}

test "in a lab with both kinds, the list says why a real sample can't be dated" with test_tabs {
  play_mixed_lab(() => {
    boss = lab_head()
    real = sample_id_of(boss, "REAL-1")
    correct_to(boss, real, Report {
      ..report_of(boss, sample_id_of(boss, "BARN-1")),
      code: "REAL-1",
    })

    office = boss.open_tab("/undated")
    accept_in_list(office, "1703", "REAL-1")
    expect asks_for_removal(office.screen()) and last_year_of(boss, real) is none
  })
}

test "the buttons and every column fit in 1,280 pixels, even with the widest entries"
    with test_tabs {
  set_time_limit(2m)
  play(() => {
    boss = head_with_practice_set()
    office = boss.open_tab("/undated")
    office.resize(1_280, 800)
    expect not office.overflows_horizontally(css("html, .undated"))
    accept_in_list(office, "1703", "BARN-1")
    expect codes(office) == ["PRI-01", "SHIP-1", "PEG-01"]

    boss.send(Server.practice.remove())
    wide = Report { ..beam, code: "W".repeat(24), source: "W".repeat(120) }
    boss.send(Server.decisions.decline(look_at(boss, boss.send(Server.reports.add(wide))), ""))
    _ = boss.send(Server.reports.add(Report { ..oak, last_year: "14000 BC" }))
    _ = boss.send(Server.reports.add(core("PEG")))
    office.reload()
    expect buttons(office) == ["Accept 14040 BC"]
      and office.is_visible("Left undated, on an older pattern")
    expect not office.overflows_horizontally(css("html, .undated"))
  })
}
