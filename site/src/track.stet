// Two partners' editions drawn at the same length, with a pin for each note that they've written.
import icons { Icon }
import ../../share/position { Position }
import ../../src/notes { ShownNote }
import ../../src/reading { Progress }
import ./person { Activity }
import ./words

pub view Track(mine: Progress, partner: Str, theirs: Progress, all: List<ShownNote>) {
  <div class="card track">
    <Lane class="lane mine" name="You" progress={mine} written={all.filter(note => note.is_mine)}/>
    <Lane
      class="lane theirs"
      name={partner}
      progress={theirs}
      written={all.filter(note => not note.is_mine)}
    />
  </div>
}

view Lane(name: Str, progress: Progress, written: List<ShownNote>, ...div) {
  <div ...>
    // The caption and the list of notes say all of this in words.
    <div class="book" aria-hidden="true">
      <div class="read" style.width="{percent_along(progress.position)}%"></div>
      for note in written {
        <span
          class="pin"
          class.closed={note.text is none}
          style.left="{percent_along(note.position)}%"
        >
          if note.text is none { <Icon name={icons.lock}/> } else { <Icon name={icons.pen_line}/> }
        </span>
      }
    </div>
    <div class="row caption">
      <strong>{name}</strong>
      <span class="muted">
        "{words.format_name(progress.format)}, {words.page_of(progress.position)}"
      </span>
      <Activity progress={progress}/>
      <span class="muted outlook">{words.outlook(progress.outlook)}</span>
    </div>
  </div>
}

// A tenth of a percent is finer than the eye can tell here.
fn percent_along(position: Position) -> F64 { F64(position.page * 1000 / position.pages) / 10.0 }
