// Scenes run the real main on a simulated network, disk and clock.
import time { Date }
import server/scenarios
import ./account { joined, signed_in }  // so that stet eval has them
import ./showroom { furnished }         // so that stet eval has it

// Starts the server and runs a scene.
pub fn play(scene: fn()) { play_in_zone("UTC0", scene) }

pub fn play_in_zone(zone: Str, scene: fn()) { play_with(main, zone, scene) }

// For a scene's own program, which does something else first.
pub fn serve() -> u8 { main() }

pub fn play_with(program: concurrent fn() -> u8, zone: Str, scene: fn()) {
  zone_setting: Text = "TZ={zone}"
  settings: [Str] = [
    "ADMIN_EMAIL=admin@example.com",
    "ADMIN_PASSWORD=a-password",
    "SMTP={scenarios.mail_relay_address("smtp")}",
    "MAIL_FROM=app@example.com",
    "SITE_URL=https://app.example",
    zone_setting,
  ]

  scenarios.run(program, settings: settings, scene)
}

// Moves the clock to the same time on another day, which is far quicker than waiting for it.
pub fn skip_to(day: Date) {
  scenarios.move_clock(24h * time.days_between(time.date(Clock.now()), day))
}
