import extra/zoomable { Zoomable }
import widgets/floating
import ../navigation
import ../rules/family { Keeper }
import ../rules/pedigree { Pedigree, bloodline, card_height, card_width }
import ../session
import ../shape/figure { Point }
import ./download_menu { DownloadMenu }
import ./silhouette { Silhouette }

pub view FamilyScreen() {
  var pointed_at: Int? = none

  <div class="screen">
    <header>
      <hgroup>
        <h2>"Family tree"</h2>
        <p>
          "Those ringed in orange are breeding now. Point at one to trace its ancestors, or open it to pull the line back."
        </p>
      </hgroup>
      if not session.plan.family.keepers.is_empty() {
        <DownloadMenu subject={:tree} words="Save the tree"/>
      }
    </header>
    if session.plan.family.keepers.is_empty() {
      <p class="empty">"Keep a creature, and the tree starts here."</p>
    } else {
      <div class="frame">
        <Zoomable label="Family tree" fills most={20.0}>
          <Tree pointed_at={edit @pointed_at}/>
        </Zoomable>
      </div>
    }
    if @pointed_at is some(id) and session.plan.family.keepers.get(id) is some(keeper) {
      <NameTag keeper={keeper} key={id}/>
    }
  </div>
}

// A card's own name shrinks with the tree, until it can't be read.
view NameTag(keeper: Keeper) {
  <floating.Panel
    id="name-tag"
    anchor={:element("#kin-{keeper.id}")}
    placement={floating.Placement { align: :center }}
  >
    {keeper.title()}
  </floating.Panel>
}

view Tree(edit pointed_at: Int?) {
  live kin = session.plan.family
  live chart = Pedigree.of(@kin)
  live traced = if @pointed_at is some(id) { bloodline(@kin, id) } else { Set<Int>() }

  <svg
    class="tree"
    class.tracing={@kin.keepers.any(keeper => @traced.has(keeper.id))}
    viewBox="0 0 {@chart.width} {@chart.height}"
    role="group"
    aria-label="Keepers, by generation"
  >
    for keeper in @kin.keepers {
      for parent in keeper.creature.parents {
        <path
          class="descent"
          class.distant={@chart.skips_generations(parent, keeper.id)}
          class.traced={@traced.has(keeper.id)}
          d={@chart.link_path(parent, keeper.id)}
        />
      }
    }
    // Tab traces a card. The focus alone doesn't, since it stays on one that was clicked.
    for keeper in @kin.keepers {
      <g
        id="kin-{keeper.id}"
        class="kin"
        class.traced={@traced.has(keeper.id)}
        class.breeding={@kin.line.has(keeper.id)}
        class.off-sheet={not keeper.is_on_sheet}
        role="button"
        tabindex="0"
        aria-label={keeper.title()}
        on.click={navigation.inspect(keeper.id)}
        on.keydown.enter.prevent={navigation.inspect(keeper.id)}
        on.keydown.space.prevent={navigation.inspect(keeper.id)}
        on.pointerenter={@pointed_at = keeper.id}
        on.pointerleave={@pointed_at = none}
        on.keyup={if event.key == "Tab" { @pointed_at = keeper.id }}
        on.blur={@pointed_at = none}
      >
        if @chart.centers.get(keeper.id) is some(center) { <Card keeper={keeper} center={center}/> }
      </g>
    }
  </svg>
}

view Card(keeper: Keeper, center: Point) {
  <g transform="translate({center.x - card_width / 2} {center.y - card_height / 2})">
    <rect width={card_width} height={card_height} rx="12"/>
    <svg x="8" y="8" width={card_width - 16} height={card_height - 34}>
      <Silhouette genes={keeper.creature.genome}/>
    </svg>
    <text x={card_width / 2} y={card_height - 9}>{keeper.title()}</text>
  </g>
}
