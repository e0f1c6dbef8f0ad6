import test_tabs { css }
import server/scenarios { anonymous }
import ./account { joined }
import ./main { play }
import ./matches { report_oak_and_beam }
import ./people { technician }

with scenarios

test "a new lab has no samples" with test_tabs {
  play(() => {
    expect technician("ann")
      .open_tab("/samples")
      .has_text(css("main"), "No samples have been reported")
  })
}

test "neither a visitor nor a newcomer can list the samples" {
  play(() => {
    expect anonymous().send(Server.samples.list()) fails e and e.kind is :signed_out
    expect joined("mal").send(Server.samples.list()) fails e and e.kind is :forbidden
  })
}

test "the list has each sample's counts and years, and leads to its report" with test_tabs {
  play(() => {
    ann = technician("ann")
    _ = report_oak_and_beam(ann)
    tab = ann.open_tab("/samples")
    expect tab.texts(css("tbody td")).filter(cell => cell != "").join("|")
      == "BEAM|40|4|Undated|ann|OAK|100|5|1901|2000|Known year|ann"
    tab.click("OAK")
    expect tab.is_visible("Known year: 2000") and tab.is_visible("10, 23, 31, 50, 76")
  })
}
