// A reader's partners and invitations.
import icons { Icon }
import ../../src/partners { Partnership }
import ./person { Activity, Person }
import ./words

pub view PartnerCards(partnerships: List<Partnership>) {
  <section class="stack">
    <h2>"Partners and invitations"</h2>
    <ul class="cards partners">
      for partnership in partnerships {
        <li class="card stack">
          <Person name={partnership.name} progress={partnership.progress}/>
          if partnership.progress is some(progress) {
            <p class="muted">{words.outlook(progress.outlook)}</p>
          }
          if partnership.is_away { <p class="alert warning">{words.away}</p> }
          // Former partners keep their notes while one has invited the other again.
          if partnership.standing is :asked_by_me | :asked_by_them and partnership.note_count > 0 {
            <div class="row"><NotesLink partnership={partnership}/></div>
          }
          <NextStep partnership={partnership}/>
        </li>
      }
    </ul>
  </section>
}

pub view InvitationBanner(invitation: Partnership, title: Str) {
  <div class="card row invitation">
    <Icon name={icons.mail}/>
    <div>
      <strong>"{invitation.name} would like to read {title} with you."</strong>
      if invitation.progress is some(progress) {
        <p class="muted">{words.outlook(progress.outlook)}</p>
        <Activity progress={progress}/>
      }
    </div>
    <NextStep partnership={invitation}/>
  </div>
}

view NextStep(partnership: Partnership) {
  live id = partnership.id
  live name = partnership.name

  <div class="row next-step">
    match partnership.standing {
      :asked_by_them => {
        <button
          class="primary"
          aria-label="Accept {@name}"
          on.click={await Server.partners.accept(@id)}
        >
          "Accept"
        </button>
        <button aria-label="Decline {@name}" on.click={await Server.partners.decline(@id)}>
          "Decline"
        </button>
      }
      :asked_by_me => {
        <span class="status warning">"Waiting for an answer"</span>
        <button
          class="ghost small end"
          aria-label="Cancel your invitation to {@name}"
          on.click={await Server.partners.cancel(@id)}
        >
          "Cancel"
        </button>
      }
      :partners => <NotesLink partnership={partnership}/>
      :apart => {
        <NotesLink partnership={partnership}/>
        <small class="muted">"No longer partners"</small>
      }
    }
  </div>
}

view NotesLink(partnership: Partnership) {
  <a
    class="button"
    href="/partners/{partnership.id}"
    aria-label="Open notes with {partnership.name}"
  >
    "Open notes"
  </a>
  <NoteBadges partnership={partnership}/>
}

pub view NoteBadges(partnership: Partnership) {
  if partnership.new_count > 0 {
    <span class="badge primary">"{partnership.new_count} new"</span>
  }
  if partnership.sealed_count > 0 {
    <span class="badge"><Icon name={icons.lock}/>"{partnership.sealed_count} sealed"</span>
  }
}
