import widgets/tabs
import widgets/toasts
import widgets/tooltips
import ./keyboard
import ./navigation
import ./rules/choices { apply }
import ./rules/studio { Studio }
import ./session
import ./views/breed { BreedScreen }
import ./views/cast_screen { CastScreen }
import ./views/family_tree { FamilyScreen }
import ./views/keeper { KeeperDialog }
import ./views/masthead { Masthead }
import ./views/parts { PartList }
import ./views/seed { SeedButton }
import ./views/sheet { SheetScreen }
import ./views/stage

// Only the controls that are for locks, or for starting over, can make a choice that disturbs one.
claim never uses session.toggle_lock except [PartList, stage.Specimen, keyboard.toggle_lock]
claim never uses session.unlock_all except [stage.Stuck]
claim never uses session.restart except [SeedButton]

// Nothing goes round those three.
claim never uses session.carry_out except [
  session.change,
  session.toggle_lock,
  session.unlock_all,
  session.restart,
]

claim never uses apply except [session.carry_out]
claim never uses Studio.lock except [apply]
claim never uses Studio.unlock except [apply]
claim never uses Studio.restart except [apply]

view Page() {
  <div class="app dark" on.keydown={keyboard.press(event)}>
    <Masthead/>
    <main id="screen" tabindex="-1">
      if session.is_save_unreadable {
        <p class="alert warning" role="alert">
          "Your saved session couldn't be read, so this is a new one."
        </p>
      }
      if session.has_save_failed {
        <p class="alert warning" role="alert">
          "Your latest changes couldn't be saved on this device, and will be lost if you close or reload the page."
        </p>
      }
      <tabs.Panel id="screens">
        match navigation.screen {
          :breed => <BreedScreen/>
          :sheet => <SheetScreen/>
          :family => <FamilyScreen/>
          :cast => <CastScreen/>
        }
      </tabs.Panel>
    </main>
    if navigation.inspected is some(id) and session.plan.family.keepers.get(id) is some(keeper) {
      <KeeperDialog keeper={keeper}/>
    }
    <toasts.ToastList/>
    <tooltips.Tooltips/>
  </div>
}
