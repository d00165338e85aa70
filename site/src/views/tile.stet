import ../navigation
import ../rules/family { Keeper }
import ./silhouette { Silhouette }

// A keeper on a scrap of paper, which opens its details.
pub view KeeperTile(keeper: Keeper) {
  <button class="plain tile paper" on.click={navigation.inspect(keeper.id)}>
    <Silhouette genes={keeper.creature.genome}/>
    <span>{keeper.title()}</span>
  </button>
}
