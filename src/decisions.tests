import calls { Edit }
import tasks
import test_tabs { css }
import server/scenarios { TestClient, becomes_true, kill, start, wait }
import ../share/evidence { Rating }
import ./chronology
import ./corrections
import ./helpers/lab {
  accept_now, accepted_cells, correct_to, last_year_of, look_at, refusal_of, report_of,
  sample_id_of, withdraw_call,
}
import ./helpers/page { position_shown, reason_is_needed, verdict_shown }
import ./helpers/users { invited, joined, lab_head, technician }
import ./helpers/wood {
  beam, core, far, oak, recount_rival, report_oak_and_beam, report_outscored_match, report_rivals,
  report_sparse_pair,
}
import ./logbook
import ./main { play, play_saved_lab }
import ./matches
import ./reports { Report }
import ./review

with scenarios

test "an accepted sample joins the pattern, but not its own match" {
  play(() => {
    ann = technician("ann")
    id = report_oak_and_beam(ann)
    accept_now(lab_head(), id, 1960)
    expect last_year_of(ann, id) == 1960
    pooled = ann.send(Server.chronology.current()).pattern.at(1940)
    expect (pooled.narrow, pooled.grown) == (1, 2)
    own = ann.send(Server.matches.for_sample(id)).pattern.at(1940)
    expect (own.narrow, own.grown) == (0, 1)
  })
}

test "nobody but the lab head accepts a date, not even the sample's reporter" {
  play(() => {
    ann = technician("ann")
    id = report_oak_and_beam(ann)
    accepting = Server.decisions.accept(look_at(ann, id), 1960, "")
    expect ann.send(accepting) fails e and e.message == "Only the lab head can accept a date."
    expect joined("mal").send(accepting) fails e and e.kind is :forbidden
    expect last_year_of(ann, id) is none
  })
}

test "the lab head has to look again if the pattern has changed, even across a restart" {
  play(() => {
    (ann, boss) = (technician("ann"), lab_head())
    id = report_oak_and_beam(ann)
    accepting = Server.decisions.accept(look_at(boss, id), 1960, "")
    _ = ann.send(Server.reports.add(core("FAR-AWAY", "1500")))
    kill()
    start([])
    expect boss.send(accepting) fails e
      and e.message.contains("The pattern has changed since this match was shown.")
    expect last_year_of(ann, id) is none
    accept_now(boss, id, 1960)
  })
}

test "another undated sample doesn't change the pattern" {
  play(() => {
    boss = lab_head()
    seen = look_at(boss, report_oak_and_beam(boss))
    _ = boss.send(Server.reports.add(core("ANOTHER")))
    boss.send(Server.decisions.accept(seen, 1960, ""))
    expect last_year_of(boss, seen.value.sample_id) == 1960
  })
}

test "a position that isn't offered can't be accepted" {
  play(() => {
    boss = lab_head()
    id = report_oak_and_beam(boss)
    expect accept_now(boss, id, 1929) fails e
      and e.message == "A date needs 30 overlapping years, and 1929 has 29."
    expect accept_now(boss, id, 2011) fails e and e.message.contains("2011 has 29")
    _ = boss.send(Server.reports.add(Report { ..oak, code: "LIVING", last_year: "2027" }))
    expect accept_now(boss, id, 2028) fails e and e.message == "That year is in the future."
    accept_now(boss, id, 1930, note: "The deeds say so.")
    expect accept_now(boss, id, 1960) fails e
      and e.message == "This sample has already been dated to 1930."
  })
}

test "a stale match is refused before its year, and a year before its missing reason" {
  play(() => {
    boss = lab_head()
    id = report_oak_and_beam(boss)
    seen = look_at(boss, id)
    in_future = Server.decisions.accept(seen, 9999, "")
    expect refusal_of(boss, in_future) == "That year is in the future."
    expect refusal_of(boss, Server.decisions.accept(seen, 1500, ""))
      == "A date needs 30 overlapping years, and 1500 has 0."

    _ = boss.send(Server.reports.add(far))
    expect refusal_of(boss, in_future)
      == "The pattern has changed since this match was shown. Look again before you decide."
    correct_to(boss, id, Report { ..beam, ring_count: 41 })
    expect refusal_of(boss, in_future)
      == "This sample's rings have changed since this match was shown. Look again before you decide."
  })
}

test "of two lab heads who accept different samples at once, one has to look again" {
  play(() => {
    heads = [lab_head(), invited("bo", :lab_head).0]
    ids = [
      report_oak_and_beam(heads[0]),
      heads[0].send(Server.reports.add(Report { ..beam, code: "BEAM-2" })),
    ]

    seen = ids.map(id => look_at(heads[0], id))
    simulate(only: [], () => {
      replies =
        tasks.map_index(2, i => heads[i].post_call(Server.decisions.accept(seen[i], 1960, "")))
      expect replies.count(reply => reply.contains("The pattern has changed")) == 1
      expect ids.count(id => last_year_of(heads[0], id) == 1960) == 1
    })
  })
}

test "an acceptance that races a new report is refused, or saved with the fit that was shown" {
  play(() => {
    (ann, boss) = (technician("ann"), lab_head())
    id = report_oak_and_beam(ann)
    accepting = Server.decisions.accept(look_at(boss, id), 1960, "")
    simulate(only: [], () => {
      replies = tasks.map_index(2, i => {
        if i == 0 { boss.post_call(accepting) } else { ann.post_call(Server.reports.add(elm)) }
      })

      expect replies[1].status() == 200
      saved = ann.send(Server.samples.one(id)).ruling?.fit
      if replies[0].status() == 200 {
        expect saved == Evidence {
          last_year: 1960,
          overlap: 40,
          matches: 3,
          mismatches: 1,
          rating: Rating { strength: 5.4, grounds: :firm },
        }
      } else {
        expect saved is none and replies[0].contains("The pattern has changed")
      }
    })
  })
}

test "of an acceptance and a correction to the rings at once, just one is saved" {
  play(() => {
    (ann, boss) = (technician("ann"), lab_head())
    id = report_oak_and_beam(ann)
    accepting = Server.decisions.accept(look_at(boss, id), 1960, "")
    correcting = Server.corrections.correct(id, Edit.of(beam, Report { ..beam, ring_count: 41 }))
    simulate(only: [], () => {
      replies = tasks.map_index(2, i => {
        if i == 0 { boss.post_call(accepting) } else { ann.post_call(correcting) }
      })

      row = ann.send(Server.samples.one(id)).row
      if replies[0].status() == 200 {
        expect row.last_year == 1960 and row.ring_count == 40
        expect replies[1].contains("has been accepted")
      } else {
        expect row.last_year is none and row.ring_count == 41
        expect replies[0].contains("rings have changed")
      }
    })
  })
}

test "a date is accepted once, even if the server crashes or its disk fails" {
  play(() => {
    boss = lab_head()
    id = report_oak_and_beam(boss)
    accepting = Server.decisions.accept(look_at(boss, id), 1960, "")
    same_call = boss.with_header("idempotency-key", "k1")
    _ = simulate(() => same_call.post_call(accepting))
    same_call.send(accepting)
    expect boss.send(Server.chronology.current()).pattern.at(1940).grown == 2
  })
}

test "only the lab head declines or withdraws a date" {
  play(() => {
    ann = technician("ann")
    id = report_oak_and_beam(ann)
    expect ann.send(Server.decisions.decline(look_at(ann, id), "")) fails e
      and e.message == "Only the lab head can decline a date."
    accept_now(lab_head(), id, 1960)
    expect ann.send(withdraw_call(ann, id)) fails e
      and e.message == "Only the lab head can withdraw a date."
  })
}

test "a late withdrawal doesn't undo a newer acceptance" {
  play(() => {
    boss = lab_head()
    id = report_oak_and_beam(boss)
    accept_now(boss, id, 1996, note: "The deeds say so.")
    withdrawing = withdraw_call(boss, id)
    boss.send(withdrawing)
    expect boss.send(withdrawing) fails e and e.message.contains("withdrawn already")
    accept_now(boss, id, 1960)
    expect boss.send(withdrawing) fails e and e.code == "changed_elsewhere"
    expect last_year_of(boss, id) == 1960
  })
}

// ## Through the page

test "README.md's example dates a beam as it says" with test_tabs {
  play(() => {
    office = lab_head().open_tab("/")
    for report in [oak, beam] {
      office.click("Pattern")
      office.click("Report a sample")
      office.type("Code", report.code)
      office.type("Ring count", "{report.ring_count}")
      office.type("Narrow rings", report.narrow_rings)
      office.type("Last ring's year", report.last_year)
      office.click("Save sample")
    }

    expect office.is_visible("Verdict: Firm")
    expect position_shown(office) == "Last ring in 1960 40 3 1 +2 5.4"
    office.click("Accept 1960")
    expect office.is_visible("Dated to 1960")
  })
}

test "the lab head accepts the position that's shown, and a technician sees it" with test_tabs {
  play(() => {
    ann = technician("ann")
    address = "/samples/{report_oak_and_beam(ann)}"
    (bench, office) = (ann.open_tab(address), lab_head().open_tab(address))
    expect bench.is_visible("Not dated yet") and not bench.is_visible("Accept 1960")

    office.click("Show 1996")
    expect office.is_visible("1 position scores higher than 1996.")
    office.type("Note", "The barn was rebuilt then.")
    office.click("Accept 1996")
    expect becomes_true(15s, () => bench.is_visible("Accepted: 1996"))
    expect bench.has_text(css(".date-panel"), "It then scored −2 over 40 years.")
    expect bench.has_text(css(".date-panel"), "Recorded strength: 3.0, on judgement.")
    expect bench.has_text(css(".date-panel"), "The barn was rebuilt then.")
    expect position_shown(bench) == "Last ring in 1996 40 1 3 −2 3.0"
  })
}

// This makes 1940 a narrow year, so the beam gains a match and loses its mismatch.
const elm = Report { code: "ELM", ring_count: 3, narrow_rings: "2", last_year: "1941" }

test "when the pattern changes on the screen, the lab head has to look again" with test_tabs {
  play(() => {
    ann = technician("ann")
    id = report_oak_and_beam(ann)
    office = lab_head().open_tab("/samples/{id}")
    office.type("Note", "A clear peak.")
    _ = ann.send(Server.reports.add(elm))
    expect becomes_true(15s, () => office.is_disabled("Accept 1960"))
    expect office.is_visible("The best position was 1960 (+2), and is now 1960 (+4).")

    office.click("Look again")
    expect position_shown(office) == "Last ring in 1960 40 4 0 +4 6.3"
    office.click("Accept 1960")
    expect last_year_of(ann, id) == 1960 and office.is_visible("A clear peak.")
  })
}

test "the lab head has to look again even if the sample had a date meanwhile" with test_tabs {
  play(() => {
    bo = invited("bo", :lab_head).0
    id = report_oak_and_beam(bo)
    office = lab_head().open_tab("/samples/{id}")
    accept_now(bo, id, 1960)
    expect becomes_true(15s, () => office.is_visible("Dated to 1960"))
    _ = bo.send(Server.reports.add(elm))
    bo.send(withdraw_call(bo, id))
    expect becomes_true(15s, () => office.is_visible("Accept 1960"))
    expect office.is_disabled("Accept 1960")
    expect office.is_visible("The best position was 1960 (+2), and is now 1960 (+4).")
  })
}

test "a decision that a new report overtakes is refused" with test_tabs {
  play(() => {
    ann = technician("ann")
    id = report_oak_and_beam(ann)
    office = lab_head().open_tab("/samples/{id}")
    office.set_network(:late_request(2s))
    office.click(each("Accept 1960", "Leave undated"))
    _ = ann.send(Server.reports.add(elm))
    wait(15s)
    expect ann.send(Server.samples.one(id)).row.standing is :undated
    expect office.has_text(css("body"), "Look again before you decide.")
    expect office.is_disabled("Accept 1960") and office.is_enabled("Look again")
  })
}

test "an acceptance whose reply is lost isn't reported as a conflict" with test_tabs {
  play(() => {
    boss = lab_head()
    office = boss.open_tab("/samples/{report_oak_and_beam(boss)}")
    office.set_network(:lost_reply(1))
    office.click("Accept 1960")
    wait(45s)
    expect office.is_visible("Dated to 1960") and not office.has_text(css("body"), "Look again")
  })
}

test "the lab head leaves a sample undated, accepts it later, and withdraws that" with test_tabs {
  play(() => {
    boss = lab_head()
    office = boss.open_tab("/samples/{report_oak_and_beam(boss)}")
    office.type("Note", "Too few narrow rings.")
    office.click("Leave undated")
    expect office.has_text(css(".date-panel"), "Left undated by Lab head")
    expect office.is_visible("Too few narrow rings.") and office.value("Note") == ""

    office.click("Accept 1960")
    expect boss.send(Server.chronology.current()).samples.size == 2
    expect office.is_visible("Confirmed: this year is its firm position.")
    expect not office.is_visible("Remove the sample")
    office.click("Withdraw the date")
    office.click("Withdraw")
    expect boss.send(Server.chronology.current()).samples.size == 1
    expect office.is_disabled("Accept 1960")
    office.click("Look again")
    expect office.is_enabled("Accept 1960")
  })
}

test "a note that's too long is explained at its field" with test_tabs {
  play(() => {
    boss = lab_head()
    office = boss.open_tab("/samples/{report_oak_and_beam(boss)}")
    office.paste("Note", "x".repeat(2_001))
    office.click(each("Accept 1960", "Leave undated"))
    expect office.texts(css(".field-error")) == ["Keep this to 2,000 characters."]
  })
}

// ## Firm, or on judgement

test "the firm position has no warning and needs no note, though others score higher"
    with test_tabs {
  play(() => {
    boss = lab_head()
    office = boss.open_tab("/samples/{report_outscored_match(boss)}")
    expect office.texts(css(".date-panel form p")).is_empty()
    office.click("Show 1889, strength 4.5")
    expect office.is_visible(reason_is_needed)
    expect office.has_text(css(".date-panel"), "score higher than 1889.")
    office.click("Accept 1889")
    expect office.attribute("Note", "aria-invalid") == "true"

    office.click("Show 1900, strength 5.9")
    office.click("Accept 1900")
    expect accepted_cells(boss, "U") == ["1900", "5.9", "firm"]
  })
}

test "leaving a sample undated needs no note, wherever it's shown" with test_tabs {
  play(() => {
    boss = lab_head()
    office = boss.open_tab("/samples/{report_oak_and_beam(boss)}")
    office.click("Show 1996")
    office.click("Accept 1996")
    office.click("Leave undated")
    expect office.has_text(css(".date-panel"), "Left undated by Lab head")
  })
}

test "a match that stops being firm needs another look, and then a reason" with test_tabs {
  play(() => {
    boss = lab_head()
    (b, u) = report_rivals(boss)
    (seen, office) = (look_at(boss, u), boss.open_tab("/samples/{u}"))
    expect verdict_shown(office)
      == "Verdict: Firm. The strongest position, 1900, has a strength of 6.0, and no other has more than 5.0."
    recount_rival(boss, b)
    expect boss.send(Server.decisions.accept(seen, 1900, "")) fails e
      and e.message.contains("Look again")

    wait(15s)
    office.click("Look again")
    expect verdict_shown(office)
      == "Verdict: Tentative. The strongest position, 1900, has a strength of 6.0, but 1700 has 5.1, and a firm match has to lead by 1.0."
    expect office.is_visible(reason_is_needed)
    for blank in ["", "   "] {
      office.type("Note", blank)
      office.click("Accept 1900")
      expect office.texts(css(".field-error"))
        == ["Give a reason for accepting 1900, since it isn't a firm position."]
    }

    expect boss.send(Server.logbook.of_sample(u)).size == 1
    office.type("Note", "Agrees with the deeds")
    office.click("Accept 1900")
    expect accepted_cells(boss, "U") == ["1900", "6.0", "on judgement"]
    expect office.texts(css(".log p"))[0].ends_with("(strength 6.0, on judgement).")
    expect boss.send(Server.chronology.current()).pattern.at(1900).grown == 2
  })
}

test "a firm date keeps its record when the pattern changes, and across a restart" with test_tabs {
  play(() => {
    boss = lab_head()
    (b, u) = report_rivals(boss)
    expect accept_now(boss, u, 1706) fails e and e.field == "note"
    accept_now(boss, u, 1900)
    recount_rival(boss, b)
    kill()
    start([])
    office = boss.open_tab("/samples/{u}")
    expect office.has_text(css(".date-panel"), "Recorded strength: 6.0, firm.")
    expect office.texts(css(".log p"))[0].ends_with("(strength 6.0, firm).")
    expect accepted_cells(boss, "U") == ["1900", "6.0", "firm"]
    expect boss.send(Server.review.checks()).unconfirmed.map(row => row.code) == ["A", "U"]
  })
}

test "two matches need a reason however strong they are, and confirm nothing" with test_tabs {
  play(() => {
    boss = lab_head()
    office = boss.open_tab("/samples/{report_sparse_pair(boss, "5, 16")}")
    expect position_shown(office) == "Last ring in 1900 60 2 1 +1 6.2"
    expect office.texts(css(".strongest tbody td:last-child"))[..2] == ["6.2", "4.1"]
    expect verdict_shown(office)
      == "Verdict: Tentative. The strongest position, 1900, has a strength of 6.2, but it has 2 matches, and a firm one needs 3."
    expect office.is_visible(reason_is_needed)
    office.click("Accept 1900")
    expect office.attribute("Note", "aria-invalid") == "true"

    office.type("Note", "Same roof")
    office.click("Accept 1900")
    expect accepted_cells(boss, "U") == ["1900", "6.2", "on judgement"]
    checks = boss.send(Server.review.checks())
    expect checks.confirmed == 0 and checks.unconfirmed.map(row => row.code) == ["A", "U"]
  })
}

// A release that didn't count matches saved these files, with those two samples and U accepted.
const two_matches_0: [u8] = embed "../test/lab_with_two_matches/state.0"
const two_matches_1: [u8] = embed "../test/lab_with_two_matches/state.1"

test "a date that was accepted as firm on two matches keeps its record" with test_tabs {
  play_saved_lab(two_matches_0, two_matches_1, () => {
    boss = lab_head()
    id = sample_id_of(boss, "U")
    correct_to(boss, id, Report { ..report_of(boss, id), source: "Mill" })
    office = boss.open_tab("/samples/{id}")
    expect office.has_text(css(".date-panel"), "Recorded strength: 6.2, firm.")
    expect accepted_cells(boss, "U") == ["1900", "6.2", "firm"]
    checks = boss.send(Server.review.checks())
    expect checks.confirmed == 0 and checks.unconfirmed.map(row => row.code) == ["A", "U"]
  })
}

// ## From the list of undated samples

fn firm_match_of(client: TestClient, id: Str) -> FirmMatch {
  rows = client.send(Server.review.undated())
  rows.first_where(row => row.id == id)?.to_accept else panic("it's firm")
}

test "only a lab head accepts from the list, only the firm year, and with its true strength" {
  play(() => {
    (ann, boss) = (technician("ann"), lab_head())
    id = report_oak_and_beam(ann)
    firm = firm_match_of(boss, id)
    expect ann.send(Server.decisions.accept_firm(firm)) fails e
      and e.message == "Only the lab head can accept a date."
    expect boss.send(Server.decisions.accept_firm(FirmMatch { ..firm, last_year: 1996 })) fails e
      and e.message.contains("isn't a firm position")
    boss.send(Server.decisions.accept_firm(FirmMatch { ..firm, strength: 9.9 }))
    expect accepted_cells(boss, "BEAM") == ["1960", "5.4", "firm"]
  })
}

test "a match from the list is refused after a correction to its rings, even one that's undone" {
  play(() => {
    boss = lab_head()
    id = report_oak_and_beam(boss)
    accepting = Server.decisions.accept_firm(firm_match_of(boss, id))
    correct_to(boss, id, Report { ..beam, narrow_rings: "3, 11, 30" })
    if each(false, true) { correct_to(boss, id, beam) }
    expect boss.send(accepting) fails e
      and e.message.starts_with("This sample's rings have changed")
    boss.send(Server.decisions.accept_firm(firm_match_of(boss, id)))
  })
}

test "of two lab heads who accept from the list at once, just one saves a date" {
  play(() => {
    heads = [lab_head(), invited("bo", :lab_head).0]
    ids = [
      report_oak_and_beam(heads[0]),
      heads[0].send(Server.reports.add(Report { ..beam, code: "BEAM-2" })),
    ]

    shown = [ids[0], ids[each(0, 1)]].map(id => firm_match_of(heads[0], id))
    simulate(only: [], () => {
      replies = tasks.map_index(2, i => heads[i].post_call(Server.decisions.accept_firm(shown[i])))
      expect replies.count(reply => reply.status() == 200) == 1
      saved = shown[if replies[0].status() == 200 { 0 } else { 1 }]
      expect ids.filter(id => last_year_of(heads[0], id) == 1960) == [saved.sample_id]
    })
  })
}

test "an acceptance from the list that races a new code is saved under the old one, or not at all" {
  play(() => {
    (ann, boss) = (technician("ann"), lab_head())
    id = report_oak_and_beam(ann)
    accepting = Server.decisions.accept_firm(firm_match_of(boss, id))
    correcting = Server.corrections.correct(id, Edit.of(beam, Report { ..beam, code: "POST" }))
    simulate(only: [], () => {
      replies = tasks.map_index(2, i => {
        if i == 0 { boss.post_call(accepting) } else { ann.post_call(correcting) }
      })

      expect replies[1].status() == 200
      log = ann.send(Server.logbook.of_sample(id))
      if replies[0].status() == 200 {
        expect log.size == 3 and log[1].deed.starts_with("accepted 1960") and log[1].code == "BEAM"
      } else {
        expect log.size == 2 and replies[0].contains("code has changed")
      }
    })
  })
}

// ## A date from before there were strengths

// That release saved these files, with the practice set and SHIP-1 accepted at 1523 with no note.
const old_lab_0: [u8] = embed "../test/lab_before_strengths/state.0"
const old_lab_1: [u8] = embed "../test/lab_before_strengths/state.1"

test "a date from before there were strengths stands, and can be withdrawn" with test_tabs {
  play_saved_lab(old_lab_0, old_lab_1, () => {
    boss = lab_head()
    office = boss.open_tab("/samples/{sample_id_of(boss, "SHIP-1")}")
    expect office.is_visible("Dated to 1523")
    expect office.has_text(css(".date-panel"), "No strength was recorded.")
    expect office.texts(css(".log p"))[0]
      == "Lab head accepted 1523, which scored −3 over 39 years."
    expect accepted_cells(boss, "SHIP-1") == ["1523", "", ""]

    // No other sample grew as early as its first ring.
    expect boss.send(Server.chronology.current()).pattern.at(1436).grown == 1
    office.click("Withdraw the date")
    office.click("Withdraw")
    expect boss.send(Server.chronology.current()).pattern.at(1436).grown == 0

    office.click("Look again")
    office.click("Show 1523")
    office.click("Accept 1523")
    expect office.attribute("Note", "aria-invalid") == "true"
    office.type("Note", "The ship was launched in 1525.")
    office.click("Accept 1523")
    expect accepted_cells(boss, "SHIP-1") == ["1523", "2.6", "on judgement"]
  })
}
