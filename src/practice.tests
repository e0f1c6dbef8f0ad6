import tasks
import test_tabs { BrowserTab, css }
import server/scenarios { becomes_true, wait }
import ../share/evidence { Evidence, Rating }
import ./decisions
import ./helpers/lab {
  accept_now, correct_to, head_with_practice_set, import_text, look_at, remove_now, report_of,
  sample_id_of,
}
import ./helpers/page { asks_for_removal, screens }
import ./helpers/users { lab_head, technician }
import ./helpers/wood { core }
import ./logbook
import ./main { play, play_mixed_lab }
import ./matches
import ./reports
import ./review
import ./samples

with scenarios

const real = Report { code: "REAL-1", ring_count: 40, narrow_rings: "3, 9, 17, 22, 31" }

const real_file = "code,ring_count,narrow_rings,last_year\nREAL-1,40,3 9 17 22 31,\n"

test "the practice set's beams match where they grew, and its one wrong year is found" {
  play(() => {
    boss = head_with_practice_set()
    [barn, priory, ship, peg] = boss.send(Server.review.undated()) else panic("four are undated")
    expect (barn.best_year, priory.best_year, peg.best_year) == (some(1703), some(1598), none)
    expect (ship.score else 1) <= 0
    doubts = boss.send(Server.review.checks()).doubted
    expect doubts.map(doubt => "{doubt.code} {doubt.strongest_year}") == ["QUA-02 1822"]
  })
}

test "nobody reports or imports a sample until the practice set is removed" {
  play(() => {
    (boss, ann) = (head_with_practice_set(), technician("ann"))
    for client in [copy ann, copy boss] {
      expect client.send(Server.reports.add(real)) fails e and asks_for_removal(e.message)
      expect import_text(client, real_file) fails e and asks_for_removal(e.message)
    }

    expect ann.send(Server.samples.list()).size == 21
    expect ann.send(Server.logbook.recent(none)).lines.size == 21

    boss.send(Server.practice.remove())
    id = ann.send(Server.reports.add(real))
    expect ann.send(Server.matches.for_sample(id)).positions.is_empty()
  })
}

test "in a lab that was saved with both kinds, a real sample isn't dated from invented ones" {
  play_mixed_lab(() => {
    boss = lab_head()
    expect boss.send(Server.samples.list()).size == 22
    id = sample_id_of(boss, "REAL-1")
    (saved, report) = (boss.send(Server.samples.one(id)), report_of(boss, id))
    expect accept_now(boss, id, 2021) fails e and asks_for_removal(e.message)
    accept_now(boss, sample_id_of(boss, "BARN-1"), 1703)

    boss.send(Server.practice.remove())
    expect boss.send(Server.samples.list()) == [saved.row]
    expect boss.send(Server.samples.one(id)) == saved and report_of(boss, id) == report
    expect report == real
  })
}

test "one practice sample is enough to refuse a report or a file, whatever else is wrong with it" {
  play(() => {
    boss = head_with_practice_set()
    last = each("HOL-01", "PEG-01")
    for row in boss.send(Server.samples.list()) {
      if row.code != last { remove_now(boss, row.id) }
    }

    for report in [real, core(last), core("OAK-1", "soon")] {
      expect boss.send(Server.reports.add(report)) fails e and asks_for_removal(e.message)
    }

    expect import_text(boss, "") fails e and asks_for_removal(e.message)
    remove_now(boss, sample_id_of(boss, last))
    expect import_text(boss, real_file) == 1
  })
}

test "of a report and the practice set at once, just one is saved" {
  play(() => {
    (boss, ann) = (lab_head(), technician("ann"))
    simulate(only: [], () => {
      (loaded, reported) = tasks.all(
        () => boss.post_call(Server.practice.load()),
        () => ann.post_call(Server.reports.add(real)),
      )

      count = ann.send(Server.samples.list()).size
      if loaded.status() == 200 {
        expect count == 21 and asks_for_removal(reported.text_at("message"))
      } else {
        expect count == 1 and reported.status() == 200 and loaded.contains("has no samples")
      }
    })
  })
}

test "a practice sample keeps its code, but the rest can be corrected and its date accepted" {
  play(() => {
    boss = head_with_practice_set()
    (barn, quay) = (sample_id_of(boss, "BARN-1"), sample_id_of(boss, "QUA-02"))
    saved = report_of(boss, barn)
    recoded = Report { ..saved, code: each("REAL-2", "barn-1"), notes: "A real beam." }
    expect correct_to(boss, barn, recoded) fails e and e.field == "code"
    expect report_of(boss, barn) == saved

    correct_to(boss, quay, Report { ..report_of(boss, quay), last_year: "1822" })
    checks = boss.send(Server.review.checks())
    expect checks.confirmed == 17 and checks.doubted.is_empty()
    accept_now(boss, barn, 1703)
    expect boss.send(Server.samples.one(barn)).ruling?.fit == Evidence {
      last_year: 1703,
      overlap: 124,
      matches: 13,
      mismatches: 2,
      rating: Rating { strength: 10.2, grounds: :firm },
    }
  })
}

test "only the lab head loads or removes the practice set, and never among real samples" {
  play(() => {
    ann = technician("ann")
    expect ann.send(Server.practice.load()) fails e
      and e.message == "Only the lab head can load the practice set."
    expect ann.send(Server.practice.remove()) fails e and e.kind is :forbidden
    _ = ann.send(Server.reports.add(core("OAK-1")))
    expect lab_head().send(Server.practice.load()) fails e and e.message.contains("has no samples")
  })
}

// ## Through the page

test "the report and import screens say that the set has to go, until it has" with test_tabs {
  play(() => {
    boss = head_with_practice_set()
    bench = technician("ann").open_tab(each("/report", "/import"))
    expect asks_for_removal(bench.screen())
    boss.send(Server.practice.remove())
    expect becomes_true(15s, () => not bench.screen().contains("practice"))
  })
}

test "a report that the practice set overtakes is refused, and what was typed stays"
    with test_tabs {
  play(() => {
    (boss, bench) = (lab_head(), technician("ann").open_tab("/report"))
    entries = [("Code", "REAL-1"), ("Ring count", "40"), ("Narrow rings", "3, 9, 17, 22, 31")]
    for (label, text) in entries { bench.type(label, text) }
    boss.send(Server.practice.load())
    wait(each(0s, 15s))
    bench.click("Save sample")
    expect asks_for_removal(bench.texts(css(".form-error")).join(""))
    for (label, text) in entries { expect bench.value(label) == text }

    boss.send(Server.practice.remove())
    bench.click("Save sample")
    expect report_of(boss, sample_id_of(boss, "REAL-1")) == real
  })
}

test "in a lab with both kinds, the lab head is told why a real sample can't be dated"
    with test_tabs {
  play_mixed_lab(() => {
    boss = lab_head()
    office = boss.open_tab("/samples/{sample_id_of(boss, "REAL-1")}")
    office.click("Accept 2021")
    expect asks_for_removal(office.texts(css(".form-error")).join(""))
    office.click("Leave undated")
    expect office.has_text(css(".date-panel"), "Left undated by Lab head")
  })
}

test "a practice sample and the downloads say that they're invented, and real ones don't"
    with test_tabs {
  play(() => {
    boss = head_with_practice_set()
    barn = sample_id_of(boss, "BARN-1")
    tab = boss.open_tab("/")
    for address in ["/samples/{barn}", "/samples/{barn}/correct"] {
      tab.visit(address)
      expect says_it_is_invented(tab)
    }

    expect download_both(tab) == ["practice-samples.csv", "practice-pattern.csv"]

    boss.send(Server.practice.remove())
    for address in screens(boss.send(Server.reports.add(core("OAK-1", "2000")))) {
      tab.visit(address)
      expect not tab.screen().contains("invented")
    }

    expect download_both(tab) == ["samples.csv", "pattern.csv"]
  })
}

test "a sample says that it's invented just when it came with the set, however it's dated"
    with test_tabs {
  set_time_limit(2m)
  play_mixed_lab(() => {
    boss = lab_head()
    accept_now(boss, sample_id_of(boss, "BARN-1"), 1703)
    boss.send(Server.decisions.decline(look_at(boss, sample_id_of(boss, "SHIP-1")), ""))
    (office, bench) = (boss.open_tab("/log"), technician("ann").open_tab("/log"))
    for code in ["HOL-01", "BARN-1", "SHIP-1", "PEG-01", "REAL-1"] {
      address = "/samples/{sample_id_of(boss, code)}"
      bench.visit(address)
      office.visit("{address}/correct")
      for tab in [bench, office] { expect says_it_is_invented(tab) == (code != "REAL-1") }
    }
  })
}

// The set may be loaded or removed after the screen was drawn, and before the press arrives.
test "every download's name says whether it holds invented samples" with test_tabs {
  set_time_limit(2m)
  play_mixed_lab(() => {
    boss = lab_head()
    id = sample_id_of(boss, "REAL-1")
    correct_to(boss, id, Report { ..real, last_year: "1000" })
    tab = boss.open_tab("/")
    for address in screens(id) {
      tab.visit(address)
      if tab.is_visible("Download CSV") { tab.click("Download CSV") }
    }

    tab.visit(each("/", "/samples"))
    tab.set_network(:late_request(2s), only: "/spreadsheets/")
    tab.click("Download CSV")
    boss.send(Server.practice.remove())
    wait(15s)
    expect tab.downloads().size == 3
    for file in tab.downloads() {
      // Only the practice set has a ring in 2024.
      expect file.name.starts_with("practice-") == file.text().contains("2024")
    }
  })
}

fn says_it_is_invented(tab: BrowserTab) -> Bool {
  tab.screen().contains("This sample is invented, and will be removed with the practice set.")
}

// Returns the files' names.
fn download_both(tab: BrowserTab) -> List<Text> {
  earlier = tab.downloads().size
  for address in ["/samples", "/"] {
    tab.visit(address)
    tab.click("Download CSV")
  }

  tab.downloads()[earlier..].map(file => file.name)
}
