import calls { ExportCall }
import tasks
import test_tabs { css, open_tab }
import server/scenarios { TestClient, anonymous, becomes_true, checkpoint, wait }
import ./account
import ./helpers/users {
  invited, joined, lab_head, mailed_code, person_id_of, signed_in, technician,
}
import ./helpers/wood { core }
import ./main { play }
import ./people
import ./reports
import ./reset
import ./roles { Role }

fn person(head: TestClient, id: Str) -> Person {
  copy (head.send(Server.people.list()).first_where(it => it.id == id) else panic("not listed"))
}

fn renaming(id: Str, was: Str, now: Str) -> ExportCall<UserName> {
  Server.people.rename(id, Edit.of(UserName(was), UserName(now)))
}

test "a newcomer waits until the lab head lets them in" with scenarios, test_tabs {
  play(() => {
    tab = joined("ann").open_tab("/")
    expect tab.has_text(css("main"), "Now ask the lab head to let you in.")
    lab_head().open_tab("/people").click("Let ann@example.com in")
    expect becomes_true(30s, () => not tab.has_text(css("main"), "Now ask the lab head"))
  })
}

test "a lab head invites another, demotes them, and disables them" with scenarios, test_tabs {
  play(() => {
    (office, since) = (lab_head().open_tab("/"), checkpoint())
    office.click("People")
    office.type("Their name", "ann")
    office.type("Their email", "ann@example.com")
    office.type("Their role", "lab_head")
    office.click("Invite")
    anonymous().send(Server.reset.set_password(mailed_code("ann", since), "a-password"))

    ann = signed_in("ann")
    expect ann.send(Server.people.list()).size == 2
    office.click("Make ann@example.com a technician")
    expect ann.send(Server.people.list()) fails e and e.kind is :forbidden
    office.click("Disable ann@example.com")
    expect ann.send(Server.people.list()) fails e and e.kind is :signed_out
  })
}

test "a technician can't give a role, or invite, rename or disable anyone" with scenarios {
  play(() => {
    (ann, _) = (technician("ann"), technician("bo"))
    inviting = Server.people.invite("cy", "cy@example.com", :technician)
    expect ann.send(inviting) fails e and e.kind is :forbidden
    for person in lab_head().send(Server.people.list()) {
      expect ann.send(Server.people.set_role(person.id, :lab_head)) fails e and e.kind is :forbidden
      expect ann.send(Server.people.set_disabled(person.id, true)) fails e and e.kind is :forbidden
      expect ann.send(renaming(person.id, person.name, "Cy")) fails e and e.kind is :forbidden
    }
  })
}

test "a lab head can disable another, even the first, but not themselves" with scenarios {
  play(() => {
    ((ann, ann_id), first) = (invited("ann", :lab_head), lab_head())
    ann.send(Server.people.set_disabled(person_id_of(ann, "admin"), true))
    expect first.send(Server.people.list()) fails e and e.kind is :signed_out
    expect ann.send(Server.people.set_disabled(ann_id, true)) fails e and e.kind is :forbidden
  })
}

test "a press that was meant to let someone in doesn't make them a lab head"
    with scenarios, test_tabs {
  play(() => {
    (mal, bo) = (joined("mal"), invited("bo", :lab_head).0)
    office = lab_head().open_tab("/people")
    office.focus("Let mal@example.com in")
    each(office, bo.open_tab("/people")).click("Let mal@example.com in")
    expect becomes_true(15s, () => office.is_visible("Make mal@example.com a lab head"))
    office.press("enter")
    wait(5s)
    expect mal.send(Server.account.me()).role is :technician
  })
}

// A row's buttons change as other people act, so any press may have been meant for another.
test "no single press makes a lab head, or lets a disabled account back in"
    with scenarios, test_tabs {
  play(() => {
    (boss, (_, id)) = (lab_head(), invited("mal", each(Role.all)))
    if each(false, true) { boss.open_tab("/people").click("Disable mal@example.com") }
    before = person(boss, id)
    office = boss.open_tab("/people")
    office.click(css("li button", text: each(office.texts(css("li button")))))
    after = person(boss, id)
    expect after.role.rank() <= max(before.role.rank(), Role.technician.rank())
    expect after.is_disabled or not before.is_disabled
  })
}

test "the lab head promotes and enables someone, once they've confirmed it"
    with scenarios, test_tabs {
  play(() => {
    (boss, (_, id)) = (lab_head(), invited("ann"))
    office = boss.open_tab("/people")
    office.click("Make ann@example.com a lab head")
    office.click("Promote")
    office.click("Disable ann@example.com")
    expect person(boss, id).role is :lab_head and person(boss, id).is_disabled
    office.click("Enable ann@example.com")
    office.click("Enable the account")
    expect not person(boss, id).is_disabled
  })
}

test "the lab head renames someone, and their sample and its log entry follow"
    with scenarios, test_tabs {
  play(() => {
    (boss, (ann, ann_id)) = (lab_head(), invited("ann"))
    id = ann.send(Server.reports.add(core("OAK-1")))
    office = boss.open_tab("/people")
    office.click("Rename ann@example.com")
    expect office.value("Name") == "ann"
    for name in ["", "  ", "x".repeat(101)] {
      office.type("Name", name)
      office.click("Change name")
      expect office.attribute("Name", "aria-invalid") == "true"
        and person(boss, ann_id).name == "ann"
    }

    office.type("Name", "Ann Reed")
    office.click("Change name")
    expect not office.is_visible("Change name") and office.has_text(css("main ul"), "Ann Reed")
    office.visit("/samples/{id}")
    expect office.has_text(css(".facts"), "Ann Reed, ")
    expect office.is_visible("Ann Reed reported it without a year.")
    expect boss.send(Server.account.me()).name == "Lab head"
  })
}

test "the lab head can give anyone any name, even one that's taken" with scenarios {
  play(() => {
    (boss, (_, id)) = (lab_head(), invited("ann", each(Role.all)))
    boss.send(Server.people.set_disabled(id, true))
    expect boss.send(renaming(id, "ann", "Lab head")) == "Lab head"
    expect boss.send(Server.people.list()).map(it => it.name) == ["Lab head", "Lab head"]
    expect boss.send(renaming("nobody", "ann", "Bo")) fails e and e.kind is :not_found
  })
}

test "of two lab heads who rename someone at once, one is told of the other's change"
    with scenarios {
  play(() => {
    (heads, (_, id)) = ([lab_head(), invited("bo", :lab_head).0], invited("ann"))
    simulate(only: [], () => {
      replies = tasks.map_index(2, i => heads[i].post_call(renaming(id, "ann", "Ann {i}")))
      saved = replies.find_where(reply => reply.status() == 200) else panic("one is saved")
      expect replies[1 - saved].contains("changed_elsewhere")
      expect person(heads[0], id).name == "Ann {saved}"
    })
  })
}
