// Two partners' editions drawn at the same length, with a pin for each note that they've written.
import icons { Icon }
import ../../share/position { Position }
import ../../src/notes { ShownNote }
import ../../src/reading { Format, Outlook, Progress }
import ../../src/shelf { ShelfEntry }
import ./person { Activity, CurrentBreak }
import ./words

pub view Track(mine: ShelfEntry, partner: Str, theirs: Progress, all: List<ShownNote>) {
  <div class="card track">
    <Lane
      class="lane mine"
      name="You"
      format={mine.format}
      position={mine.position}
      outlook={mine.outlook}
      written={all.filter(note => note.is_mine)}
    >
      // A last-read day tells others whether you're still at it, so your own lane has none.
      <CurrentBreak current={mine.current_break}/>
    </Lane>
    <Lane
      class="lane theirs"
      name={partner}
      format={theirs.format}
      position={theirs.position}
      outlook={theirs.outlook}
      written={all.filter(note => not note.is_mine)}
    >
      <Activity progress={theirs}/>
    </Lane>
  </div>
}

// The children go in the caption, before the outlook.
view Lane(
  name: Str,
  format: Format,
  position: Position,
  outlook: Outlook,
  written: List<ShownNote>,
  children: view(),
  ...div,
) {
  <div ...>
    // The caption and the list of notes say all of this in words.
    <div class="book" aria-hidden="true">
      <div class="read" style.width="{percent_along(position)}%"></div>
      for note in written {
        <span
          class="pin"
          class.closed={note.text is none}
          style.left="{percent_along(note.position)}%"
        >
          if note.text is none { <Icon name={icons.lock}/> } else { <Icon name={icons.pen_line}/> }
        </span>
      }
    </div>
    <div class="row caption">
      <strong>{name}</strong>
      <span class="muted">"{words.format_name(format)}, {words.page_of(position)}"</span>
      children()
      <span class="muted outlook">{words.outlook(outlook)}</span>
    </div>
  </div>
}

// A tenth of a percent is finer than the eye can tell here.
fn percent_along(position: Position) -> F64 { F64(position.page * 1000 / position.pages) / 10.0 }
