import widgets/tabs
import widgets/toasts
import widgets/tooltips
import ./keyboard
import ./navigation
import ./session
import ./views/breed { BreedScreen }
import ./views/cast_screen { CastScreen }
import ./views/family_tree { FamilyScreen }
import ./views/keeper { KeeperDialog }
import ./views/masthead { Masthead }
import ./views/sheet { SheetScreen }

view Page() {
  <div class="app dark" on.keydown={keyboard.press(event)}>
    <Masthead/>
    <main id="screen" tabindex="-1">
      if session.is_save_unreadable {
        <p class="alert warning" role="alert">
          "Your saved session couldn't be read, so this is a new one."
        </p>
      }
      <tabs.Panel id="screens">
        match navigation.screen {
          :breed => <BreedScreen/>
          :sheet => <SheetScreen/>
          :family => <FamilyScreen/>
          :cast => <CastScreen/>
        }
      </tabs.Panel>
    </main>
    if navigation.inspected is some(id) and session.plan.family.keepers.get(id) is some(keeper) {
      <KeeperDialog keeper={keeper}/>
    }
    <toasts.ToastList/>
    <tooltips.Tooltips/>
  </div>
}
