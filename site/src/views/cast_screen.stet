// The game's existing cast, and the limit on how like them a new creature may be.
import icons { Icon }
import uploads
import ../files/casting
import ../rules/cast { Limit, Member, loosest_limit, strictest_limit }
import ../session
import ../shape/outline { Outline }
import ../shape/paths { view_box }
import ./overlay { Overlay }
import ./silhouette { Silhouette }

pub view CastScreen() {
  <div class="screen">
    <header>
      <hgroup>
        <h2>"Your game's cast"</h2>
        <p>
          "New creatures steer clear of these shapes, at any size and facing either way. " "The cast starts with stand-ins, to replace with your own."
        </p>
      </hgroup>
    </header>
    <LimitSlider/>
    <PictureDrop/>
    if session.plan.cast.members.is_empty() {
      <p class="muted">"The cast is empty, so no shape is ruled out."</p>
    }
    <ul class="members" tabindex="-1">
      for member in session.plan.cast.members { <MemberCard member={member}/> }
    </ul>
  </div>
}

view PictureDrop() {
  <uploads.DropZone class="picture-drop" on.files={for file in value { casting.add_picture(file) }}>
    <p>
      "Drop pictures of your own characters here, one to a picture, on a plain or transparent background. "
      "Give each a closed outline and no shadow. They stay on this device."
    </p>
    <uploads.FileButton
      class="primary"
      accept="image/png,image/jpeg,image/webp,image/gif"
      on.files={for file in value { casting.add_picture(file) }}
    >
      <Icon name={icons.image_plus}/>"Add pictures"
    </uploads.FileButton>
  </uploads.DropZone>
}

view LimitSlider() {
  // A new limit starts a search, so it takes effect only when the slider is let go.
  var dragged_to: Limit? = none
  live shown: Limit = @dragged_to else session.plan.cast.limit

  // A drag that ends where it began is never committed, and mustn't hide a later change.
  task forget_drag {
    restart on session.plan.cast.limit

    @dragged_to = none
  }

  fn commit(limit: Limit) {
    @dragged_to = none
    session.change(:set_limit(limit))
  }

  <div class="limit card">
    <label>
      <span>"Never offer a shape that's "<b>"{@shown}%"</b>" alike or more"</span>
      <input
        type="range"
        aria-label="Similarity limit"
        min={strictest_limit}
        max={loosest_limit}
        value={@shown}
        on.input={@dragged_to = value}
        on.change={commit(value)}
        on.blur={@dragged_to = none}
      />
      <small class="ends">
        <span>"Rule out anything similar"</span><span>"Rule out only near copies"</span>
      </small>
    </label>
    <p class="muted">
      "Two shapes are centered and scaled to the same area. Their likeness is the share of their combined ink that overlaps. "
      "Unrelated creatures score about 30%. Below, each member is in orange, under the creature on offer in blue."
    </p>
  </div>
}

view MemberCard(member: Member) {
  <li id="member-{member.id}" class="paper">
    <div class="pictures">
      match member.look {
        :bred(genes) => <Silhouette genes={genes}/>
        :traced(edge) => <Tracing edge={edge}/>
      }
      if session.offer is some(offer) {
        <Overlay offer={offer.stamp} member={member.closest_reading(offer.stamp)}/>
      }
    </div>
    if member.misreading is some(misreading) {
      <p class="warning"><Icon name={icons.triangle_alert}/>{misreading.warning}</p>
    }
    <div class="caption">
      <h3>{member.name}</h3>
      if session.offer is some(offer) {
        <small>"{offer.name} is {member.likeness_to(offer.stamp)}% alike"</small>
      }
    </div>
    <button
      class="ghost icon"
      aria-label="Remove {member.name}"
      on.click={session.change(:remove_member(member.id))}
    >
      <Icon name={icons.trash_2}/>
    </button>
  </li>
}

view Tracing(edge: Outline) {
  bounds = edge.bounds() else return

  <svg class="silhouette" viewBox={view_box(bounds)} aria-hidden="true">
    <path d={edge.path()}/>
  </svg>
}
