// Scenes run the real main on a simulated network, disk and clock.
import test_tabs { css }
import server/scenarios { anonymous, checkpoint }
import ./helpers/page { screens }
import ./helpers/users { lab_head, mailed_code, technician }  // stet eval has these too.
import ./helpers/wood { report_oak_and_beam }
import ./reset

// Starts the server and runs a scene. Put any settings that the server needs here, as in "LIMIT=5".
pub fn play(scene: fn()) { play_on([], scene) }

// The same, on a disk that starts with these files.
fn play_on(files: [(Str, [u8])], scene: fn()) {
  settings: [Str] = [
    "ADMIN_EMAIL=admin@example.com",
    "ADMIN_PASSWORD=a-password",
    "SMTP={scenarios.mail_relay_address("smtp")}",
    "MAIL_FROM=app@example.com",
    "SITE_URL=https://app.example",
  ]

  scenarios.run(main, settings: settings, files: files, scene)
}

// Runs a scene on the two files that a built server saved.
pub fn play_saved_lab(state_0: [u8], state_1: [u8], scene: fn()) {
  play_on([("data/state.0", state_0), ("data/state.1", state_1)], () => {
    // A scene hashes passwords in its own way, so the lab head has to choose theirs again.
    since = checkpoint()
    anonymous().send(Server.reset.send_link("admin@example.com"))
    anonymous().send(Server.reset.set_password(mailed_code("admin", since), "a-password"))
    scene()
  })
}

// Runs a scene in a lab that has both kinds of sample. An earlier release saved these files,
// after the lab head had loaded the practice set and then reported REAL-1, undated.
pub fn play_mixed_lab(scene: fn()) { play_saved_lab(mixed_lab_0, mixed_lab_1, scene) }

const mixed_lab_0: [u8] = embed "../test/mixed_lab/state.0"
const mixed_lab_1: [u8] = embed "../test/mixed_lab/state.1"

test "every link has an address, and each in the menu leads to its own screen"
    with scenarios, test_tabs {
  set_time_limit(2m)
  play(() => {
    boss = lab_head()
    tab = boss.open_tab("/")
    for address in screens(report_oak_and_beam(boss)) {
      tab.visit(address)
      expect tab.texts(css("a:not([href])")) == []
    }

    for label in tab.texts(css("header nav a")) {
      tab.click(css("header nav a", text: label))
      expect tab.texts(css("header [aria-current=page]")) == [label]
        and tab.count(css(".refusal")) == 0
    }
  })
}

test "too much text in any field is refused at that field" with scenarios, test_tabs {
  set_time_limit(2m)
  play(() => {
    boss = lab_head()
    id = report_oak_and_beam(boss)
    report: List<(Text, Text)> = [("Code", "ASH"), ("Ring count", "40")]
    (address, button, entries) = each(
      ("/report", "Save sample", report),
      ("/samples/{id}/correct", "Save changes", report),
      ("/samples/{id}", "Accept 1960", []),
      ("/account", "Change name", []),
      ("/people", "Invite", [("Their name", "Ann"), ("Their email", "ann@example.com")]),
    )

    tab = boss.open_tab(address)
    fields = "form:first-of-type label:has(textarea, input:not([type=email]))"
    labels = tab.texts(css(fields))
    expect not labels.is_empty()
    for (label, text) in entries { tab.type(label, text) }
    for label in labels {
      valid = tab.value(label)
      tab.paste(label, "9".repeat(50_001))
      tab.click(button)
      expect tab.attribute(label, "aria-invalid") == "true" and tab.address() == address
      tab.type(label, valid)
    }
  })
}
