// Keeps the session in the browser's storage, which this tab shares with any others.
import json
import storage
import ./rules/cast { Cast }
import ./rules/search { Outcome, Plan }
import ./rules/studio { Snapshot, Studio }
import ./session

const storage_key = "session"
const first_seed = "amber fox"

const new_session = Snapshot {
  plan: Plan { seed: first_seed, cast: Cast.stock() },
  outcome: Outcome { offer: none, turned_away: 0 },
}

// A tab is `contested` if it has unsaved changes, and another tab has saved since.
pub type Standing = in_step | save_failed | contested

// All that this tab knows about the save.
pub type Status {
  pub readonly standing: Standing = :in_step,
  pub readonly is_unreadable: Bool,

  // The text that this tab last read or wrote. It replaces no other without asking.
  seen: Text?,
}

// A slot stops following other tabs once a save has failed, so it's read only as the page opens,
// and `other_tabs` does the following.
live slot = storage.slot(storage_key, new_session, area: :unsent, shows_notice: false)
live other_tabs = storage.watch(storage_key, on.outside_change: hear_other_tab())

pub var status = Status { is_unreadable: @slot.is_unreadable, seen: saved_text() }

pub fn opening_session() -> Studio { Studio.resume(@slot.value.plan, @slot.value.outcome) }

pub fn save() {
  claim before overwrite() { last has_rival_save() returned false }

  if has_rival_save() { @status.standing = :contested } else { overwrite() }
}

// If this fails, the next change may still replace what's there, but nothing that's saved later.
pub fn overwrite() {
  @slot.set(session.snapshot())
  @status = Status {
    standing: if @slot.has_failed { :save_failed } else { :in_step },
    is_unreadable: @status.is_unreadable and @slot.has_failed,
    seen: saved_text(),
  }
}

pub fn follow_other_tab() {
  seen = saved_text()
  found = if seen is some(text) { json.try_decode<Snapshot>(text) } else { some(new_session) }
  session.take_up(found else new_session)
  @status = Status { standing: :in_step, is_unreadable: found is none, seen }
}

fn hear_other_tab() {
  if @status.standing != :in_step {
    @status.standing = if has_rival_save() { :contested } else { :save_failed }
  } else if saved_text() != @status.seen {
    follow_other_tab()
  }
}

// This looks at the storage itself, since a frozen tab isn't told of a save.
fn has_rival_save() -> Bool {
  text = saved_text() else return false
  @status.standing == :contested or text != @status.seen
}

fn saved_text() -> Text? { Storage.get(:unsent, storage_key) }
