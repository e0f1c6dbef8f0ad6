// The ways to start a scene, which runs the real main on a simulated network, disk and clock.
import server/scenarios { anonymous, checkpoint }
import ./helpers/users { lab_head, mailed_code, technician }  // stet eval has these too.
import ./reset

// Starts the server and runs a scene. Put any settings that the server needs here, as in "LIMIT=5".
pub fn play(scene: fn()) { play_on([], scene) }

// The same, on a disk that starts with these files.
fn play_on(files: [(Str, [u8])], scene: fn()) {
  settings: [Str] = [
    "ADMIN_EMAIL=admin@example.com",
    "ADMIN_PASSWORD=a-password",
    "SMTP={scenarios.mail_relay_address("smtp")}",
    "MAIL_FROM=app@example.com",
    "SITE_URL=https://app.example",
  ]

  scenarios.run(main, settings: settings, files: files, scene)
}

// Runs a scene on the two files that a built server saved.
pub fn play_saved_lab(state_0: [u8], state_1: [u8], scene: fn()) {
  play_on([("data/state.0", state_0), ("data/state.1", state_1)], () => {
    // A scene hashes passwords in its own way, so the lab head has to choose theirs again.
    since = checkpoint()
    anonymous().send(Server.reset.send_link("admin@example.com"))
    anonymous().send(Server.reset.set_password(mailed_code("admin", since), "a-password"))
    scene()
  })
}

// Runs a scene in a lab that has both kinds of sample. An earlier release saved these files,
// after the lab head had loaded the practice set and then reported REAL-1, undated.
pub fn play_mixed_lab(scene: fn()) { play_saved_lab(mixed_lab_0, mixed_lab_1, scene) }

const mixed_lab_0: [u8] = embed "../test/mixed_lab/state.0"
const mixed_lab_1: [u8] = embed "../test/mixed_lab/state.1"
