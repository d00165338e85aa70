// What the artist is told when the session that she sees isn't the one that's saved.
import ../saving

pub view SaveWarnings() {
  if saving.status.is_unreadable {
    <p class="alert warning" role="alert">
      "Your saved session couldn't be read, so this is a new one."
    </p>
  }
  match saving.status.standing {
    :in_step => {}
    :save_failed => <p class="alert warning" role="alert">
      "Your latest changes couldn't be saved on this device, and will be lost if you close or reload the page."
    </p>
    :contested => <SessionQuestion/>
  }
}

pub view SessionQuestion() {
  fn answer(is_this_tabs: Bool) {
    if is_this_tabs { saving.overwrite() } else { saving.follow_other_tab() }
    Window.focus("screen")
  }

  <div class="alert warning question" role="alert">
    <p>
      "Another tab has changed the session, so this tab's changes aren't being saved. "
      "Choose one session to go on with. The other will be lost."
    </p>
    <div class="row">
      <button on.click={answer(true)}>"Use this tab's session"</button>
      <button on.click={answer(false)}>"Use the other tab's"</button>
    </div>
  </div>
}
