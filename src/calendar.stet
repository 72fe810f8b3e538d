// The library's calendar. Everyone's days are counted by it, so that their dates can be compared.
import time { Date }
import server/backend { ServerZone }

pub fn today(now: Moment, zone: ServerZone) -> Date { zone.to_local(now).date }
