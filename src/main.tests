// Scenes run the real main on a simulated network, disk and clock.
import test_tabs { css }
import server/scenarios { kill, start }
import ./account { signed_in }
import ./showcase { fill_catalog }

// Starts the server and runs a scene. Put any settings that the server needs here, as in "LIMIT=5".
pub fn play(scene: fn()) {
  settings: [Str] = [
    "ADMIN_EMAIL=admin@example.com",
    "ADMIN_PASSWORD=a-password",
    "SMTP={scenarios.mail_relay_address("smtp")}",
    "MAIL_FROM=app@example.com",
    "SITE_URL=https://app.example",
  ]

  scenarios.run(main, settings: settings, scene)
}

test "a lifelike catalog is the same after a crash" with scenarios, test_tabs {
  play(() => {
    fill_catalog()
    kill()
    start([])
    tab = signed_in("Tomas").open_tab("/")
    expect tab.texts(css(".catalog-number")).join(" ") == "1 2 3 3a 3b 3c 4 4a 5 6 7 8 9"
    expect tab.texts(css(".is-withdrawn .catalog-number")) == ["3c"]
  })
}
