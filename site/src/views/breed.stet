// The screen where the artist spends most of her time.
import ../navigation
import ../rules/genome { Part }
import ../session
import ./brief { BriefButton }
import ./lineage { DriftChoice, NearestInCast, Parents }
import ./parts { PartList }
import ./silhouette { Silhouette }
import ./stage { Stage }
import ./tile { KeeperTile }

const keepers_in_strip = 12

pub view BreedScreen() {
  var pointed_at: Part? = none

  <div class="breed">
    <Stage pointed_at={@pointed_at}/>
    <aside class="locks panel" aria-label="Parts">
      <header><h2>"Parts"</h2><BriefButton/></header>
      <p>"Lock one you like, and every offspring gets it unchanged."</p>
      if session.offer is some(offer) {
        <div class="glimpse paper"><Silhouette genes={offer.genome}/></div>
      }
      <PartList
        genes={session.offer?.genome}
        is_on_offer={session.offer is not none}
        pointed_at={edit @pointed_at}
      />
    </aside>
    <aside class="lineage" aria-label="Lineage">
      <Parents/>
      <DriftChoice/>
      if session.offer is some(offer) { <NearestInCast offer={offer}/> }
    </aside>
    <Progress/>
  </div>
}

view Progress() {
  live count = session.favorites.size
  live latest = session.favorites[max(@count - keepers_in_strip, 0)..].reversed()

  <section class="progress" aria-label="Your latest keepers">
    <div class="panel">
      <p id="tally" role="status"><b>{@count}</b>" of {session.goal} kept"</p>
      if @count < session.goal {
        <progress value={@count} max={session.goal} aria-labelledby="tally"></progress>
      } else {
        <button class="primary small" on.click={navigation.go_to(:sheet)}>"See your sheet"</button>
      }
    </div>
    if @count == 0 {
      <p class="muted">
        "Press ← to discard or → to keep. Keepers gather here, and breed the next shapes."
      </p>
    } else {
      <div class="strip">
        for keeper in @latest { <KeeperTile keeper={keeper}/> }
      </div>
    }
  </section>
}
