import test_tabs { css }
import server/scenarios
import ./main { play }
import ./people { lab_head, technician }
import ./reports { core }
import ./samples

with scenarios

test "removing the practice set leaves the lab's own samples" {
  play(() => {
    (boss, ann) = (lab_head(), technician("ann"))
    boss.send(Server.practice.load())
    _ = ann.send(Server.reports.add(core("OAK-1")))
    expect ann.send(Server.samples.list()).size == 22
    boss.send(Server.practice.remove())
    expect ann.send(Server.samples.list()).map(row => Text(row.code)) == ["OAK-1"]
  })
}

test "only the lab head loads or removes the practice set, and never among real samples" {
  play(() => {
    ann = technician("ann")
    expect ann.send(Server.practice.load()) fails e
      and e.message == "Only the lab head can load the practice set."
    expect ann.send(Server.practice.remove()) fails e and e.kind is :forbidden
    _ = ann.send(Server.reports.add(core("OAK-1")))
    expect lab_head().send(Server.practice.load()) fails e and e.message.contains("has no samples")
  })
}

test "no screen spills sideways, on a phone, a tablet or a laptop" with test_tabs {
  set_time_limit(3m)
  play(() => {
    boss = lab_head()
    boss.send(Server.practice.load())
    barn = "/samples/{boss.send(Server.samples.list())[3].id}"
    tab = boss.open_tab("/")
    for address in ["/", "/undated", barn, "{barn}/correct", "/samples", "/log", "/people"] {
      tab.visit(address)
      for width in [360, 780, 1_130] {
        tab.resize(width, 800)
        expect not tab.overflows_horizontally(css("html"))
      }
    }
  })
}
