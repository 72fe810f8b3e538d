// Scenes run the real main on a simulated network, disk and clock.
import test_tabs
import server/scenarios
import ./helpers/accounts { joined, signed_in }  // so that stet eval has them
import ./helpers/showroom { Showroom, furnished }

// Starts the server and runs a scene.
pub fn play(scene: fn()) { play_in_zone("UTC0", scene) }

pub fn play_in_zone(zone: Str, scene: fn()) { play_with(main, zone, scene) }

// For a scene's own program, which does something else first.
pub fn serve() -> u8 { main() }

pub fn play_with(program: concurrent fn() -> u8, zone: Str, scene: fn()) {
  zone_setting: Text = "TZ={zone}"
  settings: [Str] = [
    "ADMIN_EMAIL=admin@example.com",
    "ADMIN_PASSWORD=a-password",
    "SMTP={scenarios.mail_relay_address("smtp")}",
    "MAIL_FROM=app@example.com",
    "SITE_URL=https://app.example",
    zone_setting,
  ]

  scenarios.run(program, settings: settings, scene)
}

test "a reader who presses things at random breaks no screen" with scenarios, test_tabs {
  set_time_limit(2m)
  play(() => {
    Showroom { maya, book_ids, pairing_id } = furnished()
    addresses: List<Text> = ["/", "/books/{book_ids[0]}", "/partners/{pairing_id}"]
    maya.open_tab(addresses[each(0..3)]).run_random_steps(40)
  })
}
