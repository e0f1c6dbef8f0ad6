import test_tabs { open_tab }
import server/scenarios { anonymous, checkpoint }
import ./helpers/users { joined, mailed_code, post_join, sign_in_by_form, signed_in, technician }
import ./helpers/wood { core }
import ./logbook
import ./main { play }
import ./reports

test "signing in takes the right password, which its owner can change" with scenarios, test_tabs {
  play(() => {
    (_, tab) = (joined("ann"), open_tab("/"))
    sign_in_by_form(tab, "ann", "a-wrong-one")
    expect tab.is_visible("Those details don't match an account.")
    sign_in_by_form(tab, "ann", "a-password")
    tab.visit("/account")
    tab.type("Current password", "a-password")
    tab.type("New password", "another-password")
    tab.click("Change password")
    expect tab.is_visible("Your password has been changed.")
  })
}

test "nobody joins without the code that was mailed to their address" with scenarios {
  play(() => {
    since = checkpoint()
    _ = post_join("ann", none)
    code = if anyone_may_join { mailed_code("ann", since) } else { "" }
    refusal = if anyone_may_join { "That code is wrong" } else { "You need an invitation" }
    expect post_join("bo", code).contains(refusal)
    expect anonymous().send(Server.account.sign_in("bo@example.com", "a-password")) fails _
  })
}

test "the lab head gives their own name" with scenarios, test_tabs {
  play(() => {
    head = signed_in("admin")
    tab = head.open_tab("/account")
    tab.type("Your name", "Ines Varga")
    tab.click("Change name")
    expect head.send(Server.account.me()).name == "Ines Varga"
  })
}

test "a technician or a newcomer can't take the lab head's name" with scenarios {
  play(() => {
    (ann, mal) = (technician("ann"), joined("mal"))
    _ = ann.send(Server.reports.add(core("OAK-1")))
    expect ann.send(Server.account.rename(Edit.of("ann", "Lab head"))) fails e
      and e.kind is :forbidden
    expect ann.send(Server.logbook.recent(none)).lines[0].by == "ann"
    expect mal.send(Server.account.rename(Edit.of("mal", "Lab head"))) fails e
      and e.kind is :forbidden
    expect mal.send(Server.account.me()).name == "mal"
  })
}

test "anyone else is shown their name, and told to ask the lab head" with scenarios, test_tabs {
  play(() => {
    tab = (if each(true, false) { technician("ann") } else { joined("ann") }).open_tab("/account")
    expect tab.is_visible("Your name is ann. To have it changed, ask the lab head.")
    expect not tab.is_visible("Change name") and tab.is_visible("Change password")
  })
}

test "joining again doesn't change a name" with scenarios {
  play(() => {
    since = checkpoint()
    ann = joined("ann")
    code = each<Text?>(none, some(mailed_code("ann", since)))
    _ = ann.post_call(Server.account.join("Lab head", "ann@example.com", "a-password", code))
    expect signed_in("ann").send(Server.account.me()).name == "ann"
  })
}
