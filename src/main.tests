// Scenes run the real main on a simulated network, disk and clock.
import server/scenarios
import ./account { joined }  // so that stet eval has it

// Starts the server and runs a scene.
pub fn play(scene: fn()) {
  play_with_stray_ids(() => {
    scene()
    expect logged_links() == []
  })
}

// For a test that makes up its own calls. It passes a competition's id as a route's or an
// attempt's, and those are meant to be logged.
pub fn play_with_stray_ids(scene: fn()) {
  settings: [Str] = [
    "ADMIN_EMAIL=admin@example.com",
    "ADMIN_PASSWORD=a-password",
    "SMTP={scenarios.mail_relay_address("smtp")}",
    "MAIL_FROM=app@example.com",
    "SITE_URL=https://app.example",
  ]

  scenarios.run(main, settings: settings, scene)
}

// A competition's id is the secret in its crew's link, so no scene may leave one in the log.
fn logged_links() -> List<Text> {
  ids = scenarios.stored_rows("competitions").map(row => row.key.replace("\"", ""))
  scenarios.server_log().filter(line => ids.any(id => line.contains(id)))
}
