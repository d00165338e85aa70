import icons { Icon }
import widgets/tabs
import widgets/tooltips
import ./navigation { Screen }
import ./session
import ./views/seed { SeedButton }
import ./views/cast_screen { CastScreen }
import ./views/keeper { KeeperDialog }
import ./views/sheet { SheetScreen }
import ./views/breed { BreedScreen }

view Page() {
  <div class="app dark">
    <header class="masthead">
      <h1>"Inkbrood"</h1>
      <tabs.Tabs
        id="screens"
        aria-label="Screens"
        items={Screen.all}
        selected={navigation.screen}
        on.select={navigation.go_to(value)}
      >
        view label(screen) { {screen.label} }
      </tabs.Tabs>
      <div class="tools">
        <button
          class="ghost icon"
          aria-label="Undo"
          data-tip="Undo"
          disabled={not session.can_undo}
          on.click={session.undo()}
        >
          <Icon name={icons.undo_2}/>
        </button>
        <button
          class="ghost icon"
          aria-label="Redo"
          data-tip="Redo"
          disabled={not session.can_redo}
          on.click={session.redo()}
        >
          <Icon name={icons.redo_2}/>
        </button>
        <SeedButton/>
      </div>
    </header>
    <main>
      if session.is_save_unreadable {
        <p class="alert warning" role="alert">
          "Your saved session couldn't be read, so this is a new one."
        </p>
      }
      <tabs.Panel id="screens">
        match navigation.screen {
          :breed => <BreedScreen/>
          :sheet => <SheetScreen/>
          :cast => <CastScreen/>
        }
      </tabs.Panel>
    </main>
    if navigation.inspected is some(id) and session.plan.family.keepers.get(id) is some(keeper) {
      <KeeperDialog keeper={keeper}/>
    }
    <tooltips.Tooltips/>
  </div>
}
