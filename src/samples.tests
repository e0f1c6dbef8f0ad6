import test_tabs { css }
import server/scenarios { anonymous }
import ./account { joined }
import ./main { play }
import ./people { technician }

with scenarios

test "a new lab has no samples" with test_tabs {
  play(() => {
    expect technician("ann")
      .open_tab("/samples")
      .has_text(css("main"), "No samples have been reported")
  })
}

test "neither a visitor nor a newcomer can list the samples" {
  play(() => {
    expect anonymous().send(Server.samples.list()) fails e and e.kind is :signed_out
    expect joined("mal").send(Server.samples.list()) fails e and e.kind is :forbidden
  })
}
