// A reader's own progress, on a book's screen.
import calls
import locale
import time { Date }
import widgets/dialog
import ../../src/shelf { DiaryEntry, ShelfEntry }
import ./bookmark { PageForm, ProgressBar }
import ./break_forms { BreakList, BreakNotices, RecordBreakButton }
import ./edition_forms { EditionDialog }
import ./pace_chart { PaceChart }
import ./words

pub view ProgressPanel(entry: ShelfEntry, diary: List<DiaryEntry>, today: Date) {
  var is_editing = false

  <section class="stack">
    <header class="row">
      <hgroup>
        <h2>"Your progress"</h2>
        <p>"{words.format_name(entry.format)}, started {locale.date(entry.started_on)}"</p>
      </hgroup>
      <div class="row end">
        <button class="ghost small" on.click={@is_editing = true}>"Change edition"</button>
        // A quiet reader has this button in their notice.
        if not entry.position.is_the_end() and not entry.is_quiet {
          <RecordBreakButton class="ghost small" entry={entry} today={today}/>
        }
        <RemoveButton entry={entry}/>
      </div>
    </header>
    <BreakNotices entry={entry} today={today}/>
    <div class="columns">
      <div class="stack">
        <Figures entry={entry}/>
        <ProgressBar position={entry.position}/>
        <PageForm book_id={entry.book_id} title={entry.book.title} position={entry.position}/>
      </div>
      <PaceChart entry={entry} diary={diary} today={today}/>
    </div>
    if not entry.breaks.is_empty() { <BreakList entry={entry}/> }
  </section>
  if @is_editing {
    <EditionDialog entry={entry} on.close={@is_editing = false}/>
  }
}

view Figures(entry: ShelfEntry) {
  <dl class="stats">
    match entry.outlook {
      :finished(date) => <div><dt>"Finished"</dt><dd>{locale.date(date)}</dd></div>
      :due(date) => <div><dt>"Likely to finish"</dt><dd>{locale.date(date)}</dd></div>
      :no_pace => <div>
        <dt>"Likely to finish"</dt>
        <dd>{words.no_estimate}</dd>
        <dd>
          if entry.pages_a_day is none {
            "Your pace can be measured once you're past your starting page and a day of reading is over."
          } else {
            "You'll have one when you're reading again."
          }
        </dd>
      </div>
    }
    if entry.pages_a_day is some(pace) {
      <div>
        <dt>"Pages a day"</dt>
        <dd>
          {locale.number(pace, max_decimals: if pace < 1.0 { 3 } else { 1 })}
        </dd>
      </div>
    }
  </dl>
}

view RemoveButton(entry: ShelfEntry) {
  live decision = calls.deciding_on(entry.position)

  <button
    class="ghost small"
    on.click={
      is_sure = await dialog.confirm(
        "Take {entry.book.title} off your shelf?",
        detail: "Your progress will be forgotten, and you'll stop reading it with any partners.",
        accept: "Take it off",
        is_destructive: true,
      )
      if is_sure { await Server.shelf.remove(entry.book_id, @decision.seen) }
    }
  >
    "Take off my shelf"
  </button>
}
