// Days in a scene, which starts on March 1, 2027.
import time { Date }
import server/scenarios

pub fn february(day: Int) -> Date { Date.of(2027, 2, day) else panic("no such day") }
pub fn march(day: Int) -> Date { Date.of(2027, 3, day) else panic("no such day") }
pub fn april(day: Int) -> Date { Date.of(2027, 4, day) else panic("no such day") }

// Moves the clock to the same time on another day, which is far quicker than waiting for it.
pub fn skip_to(day: Date) {
  scenarios.move_clock(24h * time.days_between(time.date(Clock.now()), day))
}
