// The session that the page is showing. Each of the artist's choices goes through `carry_out`.
import json
import storage
import extra/undo as steps
import ./rules/cast { Cast }
import ./rules/choices { Choice, apply, is_about_locks }
import ./rules/genome { Gene, Part }
import ./rules/search { Outcome, Plan }
import ./rules/studio { Snapshot, Studio }

const first_seed = "amber fox"
pub const goal = 50

const unsaved = Snapshot {
  plan: Plan { seed: first_seed, cast: Cast.stock() },
  outcome: Outcome { offer: none, turned_away: 0 },
}

const storage_key = "session"

// The saved text that this tab last read or wrote. It replaces no other without asking.
var seen = saved_text()

// A slot stops following other tabs once a save has failed, so it's read only as the page opens.
live saved = storage.slot(storage_key, unsaved, area: :unsent, shows_notice: false)
live other_tabs = storage.watch(storage_key, on.outside_change: hear_other_tab())

var current = Studio.resume(@saved.value.plan, @saved.value.outcome)
var history = steps.History<Studio>.new(max_steps: 100)

// A tab is `contested` if it has unsaved changes, and another tab has saved since.
pub type Standing = in_step | save_failed | contested

pub var standing = Standing.in_step
pub var is_save_unreadable = @saved.is_unreadable

pub live can_undo = @history.can_undo()
pub live can_redo = @history.can_redo()

pub live plan = @current.plan
pub live offer = @current.outcome.offer
pub live turned_away = @current.outcome.turned_away
pub live favorites = @plan.family.favorites()

pub fn change(choice: Choice) {
  proved require not is_about_locks(choice)

  carry_out(choice)
}

// These are the only ways to disturb a lock, and app.stet says which controls may use them.
pub fn toggle_lock(part: Part, gene: Gene) { carry_out(:toggle_lock(part, gene)) }
pub fn unlock_all() { carry_out(:unlock_all) }
pub fn restart(seed: Str) { carry_out(:restart(seed)) }

fn carry_out(choice: Choice) {
  claim apply.calls.size == 1
  claim before apply(_, applied) { applied == choice }

  @history.change(edit @current, (edit studio) => apply(edit studio, choice))
  save()
}

pub fn undo() {
  if @history.undo(edit @current) { save() }
}

pub fn redo() {
  if @history.redo(edit @current) { save() }
}

fn saved_text() -> Text? { Storage.get(:unsent, storage_key) }

// This looks at the storage itself, since a frozen tab isn't told of a save.
fn has_rival_save() -> Bool {
  text = saved_text() else return false
  @standing == :contested or text != @seen
}

fn save() {
  claim before overwrite() { last has_rival_save() returned false }

  if has_rival_save() { @standing = :contested } else { overwrite() }
}

// If this fails, the next change may still replace what's there, but nothing that's saved later.
pub fn overwrite() {
  @saved.set(Snapshot { plan: @current.plan, outcome: @current.outcome })
  @seen = saved_text()
  @standing = if @saved.has_failed { :save_failed } else { :in_step }
  if not @saved.has_failed { @is_save_unreadable = false }
}

fn hear_other_tab() {
  if @standing != :in_step {
    @standing = if has_rival_save() { :contested } else { :save_failed }
  } else if saved_text() != @seen {
    follow_other_tab()
  }
}

// The history has to go, or Undo would erase what the other tab did.
pub fn follow_other_tab() {
  @seen = saved_text()
  found = if @seen is some(text) { json.try_decode<Snapshot>(text) } else { some(unsaved) }
  snapshot = found else unsaved
  @current = Studio.resume(snapshot.plan, snapshot.outcome, checked: @current.plan.family)
  @history.clear()
  @standing = :in_step
  @is_save_unreadable = found is none
}
