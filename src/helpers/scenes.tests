// A scene runs the real main on a simulated network, disk and clock.
//
// In one, `Server.FILE.NAME(…)` makes the call that the page would. A client's `send` sends it and
// returns the result, or fails as it would on the page. `post_call` returns the whole reply.
import server/scenarios
import ../main

// Starts the server and runs a scene. The settings add an admin, who is `signed_in("admin")`.
pub fn play(scene: fn()) {
  settings: [Str] = [
    "ADMIN_EMAIL=admin@example.com",
    "ADMIN_PASSWORD=a-password",
    "SMTP={scenarios.mail_relay_address("smtp")}",
    "MAIL_FROM=app@example.com",
    "SITE_URL=https://app.example",
  ]

  scenarios.run(main.main, settings: settings, scene)
}
