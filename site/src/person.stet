// Another reader's name, and how far they've got if they share that.
import avatar { Avatar }
import locale
import ../../src/reading { Progress }
import ../../src/reading_break { Break }
import ./words

pub view Person(name: Str, progress: Progress?) {
  <div class="person">
    <Avatar name={name}/>
    <div>
      <strong>{name}</strong>
      if progress is some(known) {
        <small class="muted">
          "{words.format_name(known.format)}, {words.page_of(known.position)}"
        </small>
        <Activity progress={known}/>
      }
    </div>
  </div>
}

// Whether a reader is still at it. This goes wherever their progress is shown.
pub view Activity(progress: Progress) {
  <CurrentBreak current={progress.current_break}/>
  if progress.last_read_on is some(day) {
    <small class="muted activity">"Last read {locale.date(day)}"</small>
  }
}

pub view CurrentBreak(current: Break?) {
  if current is some(taken) {
    <small class="muted activity">{words.on_break(taken)}</small>
  }
}
