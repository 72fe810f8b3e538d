// A reader's partners and invitations.
import icons { Icon }
import ../../src/partners { Partnership }
import ./person { Activity, Person }
import ./words

pub view PartnerCards(partnerships: List<Partnership>) {
  <section class="stack">
    <h2>"Partners and invitations"</h2>
    <ul class="cards partners">
      for partnership in partnerships { <PartnerCard partnership={partnership}/> }
    </ul>
  </section>
}

view PartnerCard(partnership: Partnership) {
  <li class="card stack">
    <Person name={partnership.name} progress={partnership.progress}/>
    if partnership.progress is some(progress) {
      <p class="muted">{words.outlook(progress.outlook)}</p>
    }
    if partnership.is_away { <p class="alert warning">{words.away}</p> }
    // Former partners keep their notes, even while one has invited the other again.
    if partnership.standing == :partners or partnership.note_count > 0 {
      <NotesLink partnership={partnership}/>
    }
    match partnership.standing {
      :asked_by_them => <AcceptOrDecline invitation={partnership}/>
      :asked_by_me => <WaitOrCancel invitation={partnership}/>
      :partners | :apart => {}
    }
  </li>
}

pub view InvitationBanner(invitation: Partnership) {
  <div class="card row invitation">
    <Icon name={icons.mail}/>
    <div>
      <strong>"{invitation.name} would like to read {invitation.title} with you."</strong>
      if invitation.progress is some(progress) {
        <p class="muted">{words.outlook(progress.outlook)}</p>
        <Activity progress={progress}/>
      }
    </div>
    <AcceptOrDecline invitation={invitation}/>
  </div>
}

view AcceptOrDecline(invitation: Partnership) {
  <div class="row">
    <button
      class="primary"
      aria-label="Accept {invitation.name}"
      on.click={await Server.partners.accept(invitation.id)}
    >
      "Accept"
    </button>
    <button
      aria-label="Decline {invitation.name}"
      on.click={await Server.partners.decline(invitation.id)}
    >
      "Decline"
    </button>
  </div>
}

view WaitOrCancel(invitation: Partnership) {
  <div class="row">
    <span class="status warning">"Waiting for an answer"</span>
    <button
      class="ghost small end"
      aria-label="Cancel your invitation to {invitation.name}"
      on.click={await Server.partners.cancel(invitation.id)}
    >
      "Cancel"
    </button>
  </div>
}

view NotesLink(partnership: Partnership) {
  <div class="row">
    <a
      class="button"
      href="/partners/{partnership.id}"
      aria-label="Open notes with {partnership.name}"
    >
      "Open notes"
    </a>
    <NoteBadges partnership={partnership}/>
    if partnership.standing == :apart { <small class="muted">"No longer partners"</small> }
  </div>
}

pub view NoteBadges(partnership: Partnership) {
  if partnership.new_count > 0 {
    <span class="badge primary">"{partnership.new_count} new"</span>
  }
  if partnership.sealed_count > 0 {
    <span class="badge"><Icon name={icons.lock}/>"{partnership.sealed_count} sealed"</span>
  }
}
