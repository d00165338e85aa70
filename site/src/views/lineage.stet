// Where the creature on offer came from, and what it was steered away from.
import ../rules/breeding { Drift }
import ../rules/family { Creature }
import ../session
import ./overlay { Overlay }
import ./tile { KeeperTile }

pub view Parents() {
  live family = session.plan.family

  <section class="panel">
    <h2>"Bred from"</h2>
    if session.offer is some(offer) {
      if offer.parents.is_empty() {
        <p class="founder">
          "Nobody: this one is a founder. Keep it, and it becomes a parent for later shapes."
        </p>
      } else {
        <div class="parents">
          for id in offer.parents { <KeeperTile keeper={@family.keepers[id]}/> }
        </div>
      }
    }
    if @family.ancestor is some(id) {
      <p>"The line is pulled back to {@family.keepers[id].title()}."</p>
    }
    <button
      class="small"
      disabled={@family.line.is_empty()}
      data-tip="Go back to founders. Your keepers stay on the sheet."
      on.click={session.change(:start_new_line)}
    >
      "Start a new line"
    </button>
  </section>
}

pub view DriftChoice() {
  <section class="panel">
    <h2>"How far offspring stray"</h2>
    <div class="segmented" role="group" aria-label="How far offspring stray">
      for drift in Drift.all {
        is_chosen = session.plan.drift == drift
        <button
          aria-pressed={is_chosen}
          on.click={if not is_chosen { session.change(:set_drift(drift)) }}
        >
          {drift.label}
        </button>
      }
    </div>
  </section>
}

pub view NearestInCast(offer: Creature) {
  member = session.plan.cast.nearest(offer.stamp) else return

  <section class="panel">
    <h2>"Nearest in your cast"</h2>
    <div class="nearest">
      <div class="paper">
        <Overlay offer={offer.stamp} member={member.closest_reading(offer.stamp)}/>
      </div>
      <div>
        <b>"{member.likeness_to(offer.stamp)}%"</b>
        <p>"like {member.name}, under your limit of {session.plan.cast.limit}%"</p>
      </div>
    </div>
    if session.turned_away > 0 {
      <p>"Skipped {session.turned_away.with_noun("shape", "shapes")} that came too close."</p>
    }
  </section>
}
