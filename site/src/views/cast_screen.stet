// The game's existing cast, and the limit on how like them a new creature may be.
import icons { Icon }
import ../rules/cast { Cast, Limit, Member, loosest_limit, strictest_limit }
import ../rules/likeness { likeness }
import ../session
import ./overlay { Overlay }
import ./silhouette { Silhouette }

pub view CastScreen() {
  <div class="screen">
    <header>
      <hgroup>
        <h2>"Your game's cast"</h2>
        <p>"New creatures steer clear of these shapes, at any size and facing either way."</p>
      </hgroup>
    </header>
    <LimitSlider/>
    if session.plan.cast.members.is_empty() {
      <p class="empty">"The cast is empty, so no shape is ruled out."</p>
    }
    <ul class="members" tabindex="-1">
      for member in session.plan.cast.members { <MemberCard member={member}/> }
    </ul>
  </div>
}

view LimitSlider() {
  // A new limit starts a search, so it takes effect only when the slider is let go.
  var dragged_to: Limit? = none
  live shown: Limit = @dragged_to else session.plan.cast.limit

  fn commit(limit: Limit) {
    @dragged_to = none
    session.change_cast(it => it.limit = limit)
  }

  <div class="limit card">
    <label>
      <span>"Never offer a shape that's "<b>"{@shown}%"</b>" alike or more"</span>
      <input
        type="range"
        aria-label="Similarity limit"
        min={strictest_limit}
        max={loosest_limit}
        value={@shown}
        on.input={@dragged_to = value}
        on.change={commit(value)}
        on.blur={@dragged_to = none}
      />
      <small class="ends">
        <span>"Rule out anything similar"</span><span>"Rule out only near copies"</span>
      </small>
    </label>
    <p class="muted">
      "Two shapes are centered and scaled to the same area. Their likeness is the share of their combined ink that overlaps. "
      "Unrelated creatures score about 30%. Below, each member is in orange, under the creature on offer in blue."
    </p>
  </div>
}

view MemberCard(member: Member) {
  <li class="paper">
    <div class="pictures">
      <Silhouette genes={member.genome}/>
      if session.offer is some(offer) { <Overlay offer={offer.stamp} member={member.stamp}/> }
    </div>
    <div class="caption">
      <h3>{member.name}</h3>
      if session.offer is some(offer) {
        <small>"{offer.name} is {likeness(offer.stamp, member.stamp)}% alike"</small>
      }
    </div>
    <button
      class="ghost icon"
      aria-label="Remove {member.name}"
      on.click={session.change_cast(it => it.remove(member.id))}
    >
      <Icon name={icons.trash_2}/>
    </button>
  </li>
}
