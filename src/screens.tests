// What holds on every screen. A test of one screen is beside the server's file that it calls.
import test_tabs { css }
import server/scenarios
import ./helpers/lab { head_with_practice_set }
import ./helpers/page { screens }
import ./helpers/users { lab_head, technician }
import ./helpers/wood { report_oak_and_beam }
import ./main { play }
import ./samples

with scenarios

test "every link has an address, and each in the menu leads to its own screen" with test_tabs {
  set_time_limit(2m)
  play(() => {
    boss = lab_head()
    tab = boss.open_tab("/")
    for address in screens(report_oak_and_beam(boss)) {
      tab.visit(address)
      expect tab.texts(css("a:not([href])")) == []
    }

    for label in tab.texts(css("header nav a")) {
      tab.click(css("header nav a", text: label))
      expect tab.texts(css("header [aria-current=page]")) == [label]
        and tab.count(css(".refusal")) == 0
    }
  })
}

test "the menu's Pattern link leads to the pattern" with test_tabs {
  play(() => {
    tab = technician("ann").open_tab("/samples")
    tab.click("Pattern")
    expect tab.address() == "/" and tab.title() == "Regional pattern"
  })
}

test "too much text in any field is refused at that field" with test_tabs {
  set_time_limit(2m)
  play(() => {
    boss = lab_head()
    id = report_oak_and_beam(boss)
    report: List<(Text, Text)> = [("Code", "ASH"), ("Ring count", "40")]
    (address, button, entries) = each(
      ("/report", "Save sample", report),
      ("/samples/{id}/correct", "Save changes", report),
      ("/samples/{id}", "Accept 1960", []),
      ("/account", "Change name", []),
      ("/people", "Invite", [("Their name", "Ann"), ("Their email", "ann@example.com")]),
    )

    tab = boss.open_tab(address)
    fields = "form:first-of-type label:has(textarea, input:not([type=email]))"
    labels = tab.texts(css(fields))
    expect not labels.is_empty()
    for (label, text) in entries { tab.type(label, text) }
    for label in labels {
      valid = tab.value(label)
      tab.paste(label, "9".repeat(50_001))
      tab.click(button)
      expect tab.attribute(label, "aria-invalid") == "true" and tab.address() == address
      tab.type(label, valid)
    }
  })
}

test "no screen spills sideways, on a phone, a tablet or a laptop" with test_tabs {
  set_time_limit(3m)
  play(() => {
    boss = head_with_practice_set()
    barn = "/samples/{boss.send(Server.samples.list())[3].id}"
    tab = boss.open_tab("/")
    for address in ["/", "/undated", barn, "{barn}/correct", "/samples", "/log", "/people"] {
      tab.visit(address)
      for width in [360, 780, 1_130] {
        tab.resize(width, 800)
        expect not tab.overflows_horizontally(css("html"))
      }
    }
  })
}
