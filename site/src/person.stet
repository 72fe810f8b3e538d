// Another reader's name, and how far they've got if they share that.
import avatar { Avatar }
import ../../src/reading { Progress }
import ./words

pub view Person(name: Str, progress: Progress?) {
  <div class="person">
    <Avatar name={name}/>
    <div>
      <strong>{name}</strong>
      if progress is some(known) {
        <small class="muted">
          "{words.format_name(known.format)}, {words.page_of(known.position)}"
        </small>
      }
    </div>
  </div>
}
