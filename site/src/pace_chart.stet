// A line from a reader's starting day and page until today, dashed onward to their estimated date.
// Their breaks are shaded.
import locale
import time { Date }
import ../../share/position { Position }
import ../../src/reading_break { Break }
import ../../src/shelf { DiaryEntry, ShelfEntry }

// The drawing is this many units each way, and is stretched to fit.
const side = 1000

pub view PaceChart(entry: ShelfEntry, diary: List<DiaryEntry>, today: Date) {
  (latest_day, last_day) = match entry.outlook {
    :no_pace if entry.pages_a_day is none and entry.breaks.is_empty() => return
    :no_pace => (today, entry.current_break?.return_day else today)
    :due(date) => (today, date)
    :finished(date) => (date, date)
  }

  days = Days { first: entry.started_on, last: last_day }

  if days.last <= days.first { return }

  start = days.point(days.first, Position { ..entry.position, page: entry.starting_page })
  latest = days.point(latest_day, entry.position)
  earlier =
    diary.filter(it => days.first <= it.day < latest_day).map(it => days.point(it.day, it.position))
  resuming = days.point(entry.current_break?.return_day else latest_day, entry.position)
  line = path([start] + earlier + [latest])

  <figure>
    <svg
      viewBox="0 0 {side} {side}"
      preserveAspectRatio="none"
      role="img"
      aria-label="Your progress by day"
    >
      for taken in entry.breaks key taken.first_day {
        (left, right) = days.span(taken) else continue
        <polygon class="break" points={path([(left, 0), (right, 0), (right, side), (left, side)])}/>
      }
      <polygon class="area" points="0,{side} {line} {latest.0},{side}"/>
      <polyline class="so-far" points={line}/>
      if resuming != latest {
        <polyline class="resting" points={path([latest, resuming])}/>
      }
      if entry.outlook != :no_pace {
        <polyline class="ahead" points={path([resuming, (side, 0)])}/>
      }
      <polyline class="dot" points={path([latest, latest])}/>
    </svg>
    <small class="last-page muted">"Page {entry.position.pages}"</small>
    <figcaption class="muted">
      <small>{locale.date(days.first)}</small>
      <small>{locale.date(days.last)}</small>
    </figcaption>
  </figure>
}

data Days { first: Date, last: Date }

fn Days.x(self, day: Date) -> Int {
  side * time.days_between(@first, day) / time.days_between(@first, @last)
}

fn Days.point(self, day: Date, position: Position) -> (Int, Int) {
  (@x(day), side - side * position.page / position.pages)
}

// The left and right edges of the part of a break that's within these days.
fn Days.span(self, taken: Break) -> (Int, Int)? {
  end = taken.return_day else @last
  if end <= @first or taken.first_day > @last { return none }
  (max(@x(taken.first_day), 0), min(@x(end), side))
}

fn path(points: [(Int, Int)]) -> Text { points.map(((x, y)) => "{x},{y}").join(" ") }
