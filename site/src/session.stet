// The session that the page is showing. Every change to it goes through `change`.
import ./rules/cast { Cast }
import ./rules/genome { Gene, Part }
import ./rules/search { Plan }
import ./rules/studio { Studio, Verdict }

const first_seed = "ember moth"
pub const goal = 50

var current = Studio(Plan { seed: first_seed, cast: Cast.sample() })

pub live plan = @current.plan
pub live offer = @current.outcome.offer
pub live turned_away = @current.outcome.turned_away
pub live favorites = @plan.family.favorites()

pub fn change(make_change: fn(edit Studio)) { make_change(edit @current) }

pub fn toggle_lock(part: Part, gene: Gene) {
  change(it => if it.plan.locks.get(part) == gene {
    it.unlock([part])
  } else {
    it.lock(part, gene)
  })
}

pub fn judge(verdict: Verdict) { change(it => it.judge(verdict)) }
