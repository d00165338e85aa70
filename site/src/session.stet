// The session that the page is showing. Each of the artist's choices goes through `carry_out`.
import storage
import extra/undo as steps
import ./rules/cast { Cast }
import ./rules/choices { Choice, apply, is_about_locks }
import ./rules/genome { Gene, Part }
import ./rules/search { Outcome, Plan }
import ./rules/studio { Snapshot, Studio }

const first_seed = "amber fox"
pub const goal = 50

const unsaved = Snapshot {
  plan: Plan { seed: first_seed, cast: Cast.sample() },
  outcome: Outcome { offer: none, turned_away: 0 },
}

live saved = storage.slot(
  "session",
  unsaved,
  area: :unsent,
  shows_notice: false,
  on.outside_change: follow_other_tab(),
)

var current = Studio.resume(@saved.value.plan, @saved.value.outcome)
var history = steps.History<Studio>.new(max_steps: 100)

pub live can_undo = @history.can_undo()
pub live can_redo = @history.can_redo()
pub live is_save_unreadable = @saved.is_unreadable
pub live has_save_failed = @saved.has_failed

pub live plan = @current.plan
pub live offer = @current.outcome.offer
pub live turned_away = @current.outcome.turned_away
pub live favorites = @plan.family.favorites()

pub fn change(choice: Choice) {
  proved require not is_about_locks(choice)

  carry_out(choice)
}

// These are the only ways to disturb a lock, and app.stet says which controls may use them.
pub fn toggle_lock(part: Part, gene: Gene) { carry_out(:toggle_lock(part, gene)) }
pub fn unlock_all() { carry_out(:unlock_all) }
pub fn restart(seed: Str) { carry_out(:restart(seed)) }

fn carry_out(choice: Choice) {
  claim apply.calls.size == 1
  claim before apply(_, applied) { applied == choice }

  @history.change(edit @current, (edit studio) => apply(edit studio, choice))
  save()
}

pub fn undo() {
  if @history.undo(edit @current) { save() }
}

pub fn redo() {
  if @history.redo(edit @current) { save() }
}

fn save() {
  @saved.set(Snapshot { plan: @current.plan, outcome: @current.outcome })
}

// The history has to go, or Undo would erase what the other tab did.
fn follow_other_tab() {
  @current = Studio.resume(@saved.value.plan, @saved.value.outcome, checked: @current.plan.family)
  @history.clear()
}
