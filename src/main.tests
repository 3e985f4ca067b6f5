// Scenes run the real main on a simulated network, disk and clock. themes.tests has examples.
import server/scenarios
import ./scenes/accounts { joined, signed_in }  // `joined` is so that stet eval has it
import ./scenes/newsroom { busy_room }          // so that stet eval has it
import ./people

// Starts the server, lets anyone at example.com join, and runs a scene.
pub fn play(scene: fn()) {
  scenarios.run(main, settings: scene_settings(), () => {
    signed_in("admin").send(Server.people.add_domain("example.com"))
    scene()
  })
}

// These add the admin, and send mail to a fake relay, where a scene can read it.
pub fn scene_settings() -> List<Text> {
  [
    "ADMIN_EMAIL=admin@example.com",
    "ADMIN_PASSWORD=a-password",
    "SMTP={scenarios.mail_relay_address("smtp")}",
    "MAIL_FROM=app@example.com",
    "SITE_URL=https://app.example",
  ]
}
