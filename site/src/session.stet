// The session that the page is showing. Each of the artist's choices goes through `carry_out`.
import extra/undo as steps
import ./rules/choices { Choice, apply, is_about_locks }
import ./rules/genome { Gene, Part }
import ./rules/studio { Snapshot, Studio }
import ./saving

pub const goal = 50

var current = saving.opening_session()
var history = steps.History<Studio>.new(max_steps: 100)

pub live can_undo = @history.can_undo()
pub live can_redo = @history.can_redo()

pub live plan = @current.plan
pub live offer = @current.outcome.offer
pub live turned_away = @current.outcome.turned_away
pub live favorites = @plan.family.favorites()

pub fn change(choice: Choice) {
  proved require not is_about_locks(choice)

  carry_out(choice)
}

// These are the only ways to disturb a lock, and app.stet says which controls may use them.
pub fn toggle_lock(part: Part, gene: Gene) { carry_out(:toggle_lock(part, gene)) }
pub fn unlock_all() { carry_out(:unlock_all) }
pub fn restart(seed: Str) { carry_out(:restart(seed)) }

fn carry_out(choice: Choice) {
  claim apply.calls.size == 1
  claim before apply(_, applied) { applied == choice }

  @history.change(edit @current, (edit studio) => apply(edit studio, choice))
  saving.save()
}

pub fn undo() {
  if @history.undo(edit @current) { saving.save() }
}

pub fn redo() {
  if @history.redo(edit @current) { saving.save() }
}

pub fn snapshot() -> Snapshot { Snapshot { plan: @current.plan, outcome: @current.outcome } }

// Shows what another tab has saved. The history has to go, or Undo would erase what that tab did.
pub fn take_up(saved: Snapshot) {
  @current = Studio.resume(saved.plan, saved.outcome, checked: @current.plan.family)
  @history.clear()
}
