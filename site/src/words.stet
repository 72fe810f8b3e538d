// How the page words things that several screens show.
import locale
import ../../share/position { Position }
import ../../src/reading { Format, Outlook }
import ../../src/reading_break { Break }

pub table format_name(format: Format) -> Str {
  :paperback   => "Paperback"
  :hardback    => "Hardback"
  :large_print => "Large print"
  :ebook       => "E-book"
}

pub const away = "Can't read or answer just now"
pub const no_estimate = "No estimate yet"
pub const looking_switch = "Let this book's other readers see my progress and invite me"

pub fn page_of(position: Position) -> Text { "page {position.page} of {position.pages}" }

pub fn outlook(expected: Outlook) -> Text {
  match expected {
    :no_pace => no_estimate
    :due(date) => "Likely to finish {locale.date(date)}"
    :finished(date) => "Finished {locale.date(date)}"
  }
}

pub fn on_break(current: Break) -> Text {
  return_day = current.return_day else return "On a break"
  "On a break until {locale.date(return_day)}"
}
