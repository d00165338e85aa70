// The session that the page is showing. Every change to it goes through `change`.
import storage
import extra/undo as steps
import ./rules/cast { Cast }
import ./rules/genome { Gene, Part }
import ./rules/search { Outcome, Plan }
import ./rules/studio { Snapshot, Studio, Verdict }

const first_seed = "amber fox"
pub const goal = 50

const unsaved = Snapshot {
  plan: Plan { seed: first_seed, cast: Cast.sample() },
  outcome: Outcome { offer: none, turned_away: 0 },
}

live saved = storage.slot("session", unsaved, area: :unsent, on.outside_change: follow_other_tab())
var current = Studio.resume(@saved.value.plan, @saved.value.outcome)
var history = steps.History<Studio>.new(max_steps: 100)

pub live can_undo = @history.can_undo()
pub live can_redo = @history.can_redo()
pub live is_save_unreadable = @saved.is_unreadable

pub live plan = @current.plan
pub live offer = @current.outcome.offer
pub live turned_away = @current.outcome.turned_away
pub live favorites = @plan.family.favorites()

pub fn change(make_change: fn(edit Studio)) {
  @history.change(edit @current, make_change)
  save()
}

pub fn undo() {
  if @history.undo(edit @current) { save() }
}

pub fn redo() {
  if @history.redo(edit @current) { save() }
}

fn save() {
  @saved.set(Snapshot { plan: @current.plan, outcome: @current.outcome })
}

// The history has to go, or Undo would erase what the other tab did.
fn follow_other_tab() {
  @current = Studio.resume(@saved.value.plan, @saved.value.outcome, checked: @current.plan.family)
  @history.clear()
}

pub fn toggle_lock(part: Part, gene: Gene) {
  change(it => if it.plan.locks.get(part) == gene {
    it.unlock([part])
  } else {
    it.lock(part, gene)
  })
}

pub fn judge(verdict: Verdict) { change(it => it.judge(verdict)) }
