// One keeper up close, with all that can be done with it.
import icons { Icon }
import widgets/dialog
import ../navigation
import ../rules/family { Keeper }
import ../session
import ./download_menu { DownloadMenu }
import ./parts { PartList }
import ./silhouette { Silhouette }

pub view KeeperDialog(keeper: Keeper) {
  live creature = keeper.creature
  live parents = @creature.parents.filter_map(id => session.plan.family.keepers.get(id)?.title())
  live descent = if @parents.is_empty() { "a founder" } else { "child of {@parents.join(" and ")}" }
  live is_in_cast = session.plan.cast.has(@creature.stamp)

  fn pull_back() {
    session.change(:pull_back(keeper.id))
    navigation.go_to(:breed)
  }

  <dialog.Dialog class="keeper" aria-label={keeper.title()} on.close={navigation.inspect(none)}>
    <header>
      <hgroup><h2>{keeper.title()}</h2><p>"Generation {keeper.generation}, {@descent}"</p></hgroup>
      <button class="ghost icon" aria-label="Close" on.click={navigation.inspect(none)}>
        <Icon name={icons.x}/>
      </button>
    </header>
    <div class="portrait paper"><Silhouette genes={@creature.genome}/></div>
    <div class="row">
      <button class="primary" on.click={pull_back()}>
        <Icon name={icons.git_branch}/>"Pull the line back here"
      </button>
      <button on.click={session.change(:set_on_sheet(keeper.id, not keeper.is_on_sheet))}>
        if keeper.is_on_sheet { "Take off the sheet" } else { "Put back on the sheet" }
      </button>
      <button disabled={@is_in_cast} on.click={session.change(:recruit(keeper.id))}>
        if @is_in_cast { "In the cast" } else { "Add to the cast" }
      </button>
      <DownloadMenu subject={:creature(copy keeper)} words="Save"/>
    </div>
    <div class="panel">
      <p>"Lock any of its parts to pass it to the creatures that you breed next."</p>
      <PartList genes={@creature.genome}/>
    </div>
  </dialog.Dialog>
}
