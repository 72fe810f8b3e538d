// A line from a reader's starting day and page until today, dashed onward to their estimated date.
import locale
import time { Date }
import ../../share/position { Position }
import ../../src/shelf { DiaryEntry, ShelfEntry }

// The drawing is this many units each way, and is stretched to fit.
const side = 1000

pub view PaceChart(entry: ShelfEntry, diary: List<DiaryEntry>, today: Date) {
  (latest_day, last_day) = match entry.outlook {
    :no_pace => return
    :due(date) => (today, date)
    :finished(date) => (date, date)
  }

  days = Days { first: entry.started_on, last: last_day }

  if days.last <= days.first { return }

  start = days.point(days.first, Position { ..entry.position, page: entry.starting_page })
  latest = days.point(latest_day, entry.position)
  earlier =
    diary.filter(it => days.first <= it.day < latest_day).map(it => days.point(it.day, it.position))
  line = path([start] + earlier + [latest])

  <figure>
    <svg
      viewBox="0 0 {side} {side}"
      preserveAspectRatio="none"
      role="img"
      aria-label="Your progress by day"
    >
      <polygon class="area" points="0,{side} {line} {latest.0},{side}"/>
      <polyline class="so-far" points={line}/>
      <polyline class="ahead" points={path([latest, (side, 0)])}/>
      <polyline class="dot" points={path([latest, latest])}/>
    </svg>
    <small class="last-page muted">"Page {entry.position.pages}"</small>
    <figcaption class="muted">
      <small>{locale.date(days.first)}</small>
      <small>{locale.date(days.last)}</small>
    </figcaption>
  </figure>
}

data Days { first: Date, last: Date }

fn Days.point(self, day: Date, position: Position) -> (Int, Int) {
  x = side * time.days_between(@first, day) / time.days_between(@first, @last)
  (x, side - side * position.page / position.pages)
}

fn path(points: [(Int, Int)]) -> Text { points.map(((x, y)) => "{x},{y}").join(" ") }
