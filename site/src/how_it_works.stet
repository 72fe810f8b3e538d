// The app in three steps, for someone who is new to it.
import icons { Icon }

pub view HowItWorks() {
  <ol>
    <li>
      <Icon name={icons.bookmark}/>
      <div>
        <strong>"Keep your place"</strong>
        <p class="muted">"Pick a book in any edition, and note the page that you've reached."</p>
      </div>
    </li>
    <li>
      <Icon name={icons.users}/>
      <div>
        <strong>"Meet your match"</strong>
        <p class="muted">"We suggest readers who are likely to finish when you do."</p>
      </div>
    </li>
    <li>
      <Icon name={icons.mail}/>
      <div>
        <strong>"Write in the margins"</strong>
        <p class="muted">"Each note stays sealed until your partner gets to that point."</p>
      </div>
    </li>
  </ol>
}
