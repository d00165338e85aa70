// Shows the seed, and starts a session over from that one or another.
import icons { Icon }
import widgets/dialog
import ../session

const moods = [
  "ashen", "brine", "dusk", "feral", "gilded", "hollow", "iron", "moss", "rime", "thorn",
]

const beasts = ["boar", "crab", "eel", "hare", "heron", "lynx", "newt", "rook", "stag", "wasp"]

fn random_seed() -> Text {
  "{moods[Random.below(moods.size)]} {beasts[Random.below(beasts.size)]} {Random.below(100)}"
}

pub view SeedButton() {
  var is_open = false

  <button
    aria-label="Seed: {session.plan.seed}"
    data-tip="Start over from a seed"
    on.click={@is_open = true}
  >
    <Icon name={icons.sprout}/><span class="seed wide-only">{session.plan.seed}</span>
  </button>
  if @is_open { <SeedDialog on.close={@is_open = false}/> }
}

view SeedDialog(on.close) {
  var draft: Text = session.plan.seed

  fn start_over() {
    seed: Text = @draft.trim()
    if seed.is_empty() { return }
    session.restart(seed)
    on.close()
  }

  <dialog.Dialog aria-label="Start from a seed" on.close={on.close()}>
    <form on.submit={start_over()}>
      <h2>"Start from a seed"</h2>
      <p>
        "With the same cast and settings, the same seed and verdicts always give the same creatures."
      </p>
      <label>
        "Seed" <input value={edit @draft} maxlength="40" autocapitalize="off" autofocus/>
      </label>
      kept = session.plan.family.keepers.size
      if kept > 0 {
        <p class="alert warning">
          "Starting over clears your {kept.with_noun("keeper", "keepers")}. The cast stays."
        </p>
      }
      <footer>
        <button type="button" class="ghost" on.click={@draft = random_seed()}>
          <Icon name={icons.dices}/>"Random"
        </button>
        <button type="button" on.click={on.close()}>"Cancel"</button>
        <button class="primary" disabled={@draft.is_blank()}>"Start over"</button>
      </footer>
    </form>
  </dialog.Dialog>
}
