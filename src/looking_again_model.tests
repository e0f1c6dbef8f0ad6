// Runs generated days in the lab, on the server and on a plain model of NOTES.md. The proofs are
// each about one call, and this is about what may come between a look and a decision. The model has
// no versions: it only remembers whether each look is still fresh.
import calls { Seen }
import test_tabs { css }
import server/scenarios { TestClient, kill, start, wait }
import ./chronology
import ./decisions
import ./helpers/lab { correct_to, look_at, remove_now, withdraw_call }
import ./helpers/users { lab_head }
import ./helpers/wood { beam, oak }
import ./main { play }
import ./matches { Basis, FirmMatch }
import ./reports { Report }
import ./samples { Standing }

type Timber = post | joist

type Step =
  | accept
  | accept_from_list
  | decline
  | withdraw
  | recount
  | relabel
  | recode
  | give_year
  | clear_year
  | replace
  | restart

type Day = List<(Timber, Step)> where it.size <= 16

// One timber's sample. `look` is the match that the lab head last looked at, under `code_seen`.
data Model {
  id: Text,
  report: Report,
  standing: Standing = :undated,
  look: Seen<Basis>,
  code_seen: Text,
  is_fresh: Bool = true,
}

fn Model.new(boss: TestClient, timber: Timber) -> Model {
  report = Report { ..beam, code: timber.name }
  id = boss.send(Server.reports.add(report))
  Model { id, report, look: look_at(boss, id), code_seen: timber.name }
}

fn Model.is_dated(self) -> Bool { @standing is :known | :accepted }

// Returns whether the step changed the pattern.
fn Model.take_step(edit self, boss: TestClient, timber: Timber, step: Step, is_firm: Bool) -> Bool {
  was_dated = @is_dated()
  match step {
    :accept => @decide(boss, :accepted, needs_reason: not is_firm)
    :accept_from_list => @accept_from_list(boss, is_firm)
    :decline => @decide(boss, :declined)
    :relabel => @correct(boss, Report { ..@report, notes: "{@report.notes}." })
    :recode => {
      code = if @report.code == timber.name { "{timber.name}-2" } else { "{timber.name}" }
      @correct(boss, Report { ..@report, code })
    }
    :restart => {
      kill()
      start([])
    }
    :withdraw => if @standing is :accepted {
      boss.send(withdraw_call(boss, @id))
      @standing = :undated
    }
    _ if @standing is :accepted => expect remove_now(boss, @id) fails e and e.kind is :invalid
    :recount => {
      @correct(boss, Report {
        ..@report,
        ring_count: if @report.ring_count == 40 { 41 } else { 40 },
      })

      if @standing is :declined { @standing = :undated }
      @is_fresh = false
      return was_dated
    }
    :give_year => {
      @correct(boss, Report { ..@report, last_year: "1960" })
      @standing = :known
    }
    :clear_year => if @standing is :known {
      @correct(boss, Report { ..@report, last_year: "" })
      @standing = :undated
    }
    :replace => {
      remove_now(boss, @id)
      self = Model(boss, timber)
    }
  }

  @is_dated() != was_dated
}

fn Model.correct(edit self, boss: TestClient, report: Report) {
  correct_to(boss, @id, report)
  @report = report
}

// If that's refused, the lab head looks again, or gives a reason.
fn Model.decide(edit self, boss: TestClient, wanted: Standing, needs_reason: Bool = false) {
  deciding = if wanted is :accepted {
    Server.decisions.accept(@look, 1960, "")
  } else {
    Server.decisions.decline(@look, "")
  }

  if @is_fresh and not @is_dated() {
    if needs_reason {
      expect boss.send(deciding) fails e and e.field == "note"
      boss.send(Server.decisions.accept(@look, 1960, "The deeds say so."))
    } else {
      boss.send(deciding)
    }

    @standing = wanted
  } else {
    reason = if @is_dated() { "already been dated" } else { "Look again" }
    expect boss.send(deciding) fails e and e.message.contains(reason)
    @look = look_at(boss, @id)
    @code_seen = @report.code
    @is_fresh = true
  }
}

// The list has no note to give a reason in.
fn Model.accept_from_list(edit self, boss: TestClient, is_firm: Bool) {
  Basis { sample_id, rings_version, pattern_version, .. } = @look.value
  shown = FirmMatch {
    sample_id,
    code: @code_seen,
    rings_version,
    pattern_version,
    last_year: 1960,
    strength: 5.4,
  }

  reply = boss.post_call(Server.decisions.accept_firm(shown))
  if @code_seen != @report.code {
    expect reply.contains("code has changed")
  } else if @is_dated() {
    expect reply.contains("already been dated")
  } else if not @is_fresh {
    expect reply.contains("Look again")
  } else if not is_firm {
    expect reply.contains("a firm position")
  } else {
    expect reply.status() == 200
    @standing = :accepted
  }
}

// Returns whether the step changed the pattern.
fn take_lab_step(edit lab: List<Model>, boss: TestClient, timber: Timber, step: Step) -> Bool {
  // A timber of 41 rings is a year out at 1960. If it's dated there, it blurs the other's match
  // too.
  is_firm = lab[Int(timber)].report.ring_count == 40
    and not lab.any(model => model.is_dated() and model.report.ring_count == 41)
  changes_pattern = lab[Int(timber)].take_step(boss, timber, step, is_firm)
  if changes_pattern {
    for edit model in lab { model.is_fresh = false }
  }

  // A replacement is looked at after the removal, so that look is fresh.
  if step is :replace and lab[Int(timber)].standing is :undated { lab[Int(timber)].is_fresh = true }

  changes_pattern
}

test "a decision is saved just when nothing that it rests on has changed" (day: Day)
    with scenarios {
  set_time_limit(5m)
  play(() => {
    boss = lab_head()
    _ = boss.send(Server.reports.add(oak))
    var lab = Timber.all.map(timber => Model(boss, timber))
    for (timber, step) in day {
      _ = take_lab_step(edit lab, boss, timber, step)
      for model in lab {
        expect boss.send(Server.samples.one(model.id)).row.standing == model.standing
      }

      expect boss.send(Server.chronology.current()).pattern.at(1940).grown
        == 1 + lab.count(model => model.is_dated())
    }
  })
}

test "a year that was firm needs a reason once the rings are recounted" with scenarios {
  play(() => {
    boss = lab_head()
    _ = boss.send(Server.reports.add(oak))
    var lab = Timber.all.map(timber => Model(boss, timber))
    for step in [Step.recount, :accept, :accept] { _ = take_lab_step(edit lab, boss, :post, step) }
    expect boss.send(Server.samples.one(lab[0].id)).ruling?.note == "The deeds say so."
  })
}

// The steps are taken elsewhere, while the post's screen stays open. It would go with its sample,
// so the post isn't replaced.
test "after any two steps, an open screen offers a decision just when its look is fresh"
    with scenarios, test_tabs {
  set_time_limit(5m)
  play(() => {
    boss = lab_head()
    _ = boss.send(Server.reports.add(oak))
    var lab = Timber.all.map(timber => Model(boss, timber))
    office = boss.open_tab("/samples/{lab[0].id}")
    var is_fresh = true
    for _ in 0..2 {
      (timber, step) = each(
        (Timber.post, Step.accept),
        (:post, :decline),
        (:post, :withdraw),
        (:post, :recount),
        (:post, :give_year),
        (:post, :clear_year),
        (:joist, :accept),
        (:joist, :recount),
      )

      changes_pattern = take_lab_step(edit lab, boss, timber, step)
      if changes_pattern or (timber is :post and step is :recount) { is_fresh = false }
      wait(15s)

      deciding_buttons = office.count(css(".date-panel form button:not([disabled])"))
      expect deciding_buttons == if is_fresh and not lab[0].is_dated() { 2 } else { 0 }
    }
  })
}
