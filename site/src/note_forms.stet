// The forms that pin a note, answer one and reword one.
import editing { Draft }
import widgets/toasts
import ../../share/position { Position }
import ../../src/note { NoteText }
import ../../src/notes
import ../../src/partners { Partnership }
import ./layout { Field }

// It starts over if the reader changes editions, where the page that they typed is another place.
pub view PinForm(partnership: Partnership, position: Position) {
  // allow(unchecked-edit): The reader's page is only a suggestion for a new note.
  <form
    class="card"
    key={position.pages}
    on.submit={
      _ = await Server.notes.pin(partnership.id, position.pages, form)
      form.reset()
      toasts.show("Your note is pinned.", kind: :success)
    }
  >
    <div>
      <label>
        "Your note"
        <textarea
          name="text"
          rows="4"
          placeholder="What did you make of this part?"
          required
        ></textarea>
      </label>
    </div>
    <Field
      label="Pin it to your page"
      name="page"
      inputmode="numeric"
      autocomplete="off"
      value={max(position.page, 1)}
      required
    />
    <small class="muted">"{partnership.name} will see it once they've read that far."</small>
    <button class="primary">"Pin note"</button>
  </form>
}

pub view ReplyForm(note_id: Text, on.close) {
  <form
    on.submit={
      _ = await Server.notes.reply(note_id, form)
      on.close()
    }
  >
    <div>
      <textarea
        name="text"
        aria-label="Your reply"
        placeholder="A reply opens at this same point, so keep what comes later to yourself."
        required
        autofocus
      ></textarea>
    </div>
    <footer>
      <button type="button" on.click={on.close()}>"Cancel"</button>
      <button class="primary">"Send reply"</button>
    </footer>
  </form>
}

pub view RewordForm(note_id: Text, text: NoteText, on.close) {
  var draft = Draft.of(text)

  <form
    edits={edit @draft}
    key={note_id}
    on.submit={
      await Server.notes.reword(note_id, form)
      on.close()
    }
  >
    <div><textarea aria-label="New wording" value={edit @draft} required autofocus></textarea></div>
    <footer>
      <button type="button" on.click={on.close()}>"Cancel"</button>
      <button class="primary">"Save"</button>
    </footer>
  </form>
}
