// The screen where the artist spends most of her time.
import ../rules/genome { Part }
import ../session
import ./parts { PartList }
import ./stage { Stage }

pub view BreedScreen() {
  var pointed_at: Part? = none

  <div class="breed">
    <Stage pointed_at={@pointed_at}/>
    <aside class="locks panel">
      <hgroup>
        <h2>"Parts"</h2><p>"Lock one you like, and every offspring gets it unchanged."</p>
      </hgroup>
      <PartList genes={session.offer?.genome} pointed_at={edit @pointed_at}/>
    </aside>
  </div>
}
