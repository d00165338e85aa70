import widgets/tabs
import widgets/toasts
import widgets/tooltips
import ./files/canvas
import ./keyboard
import ./navigation
import ./rules/choices { apply }
import ./rules/studio { Studio }
import ./saving
import ./session
import ./views/breed { BreedScreen }
import ./views/cast_screen { CastScreen }
import ./views/family_tree { FamilyScreen }
import ./views/keeper { KeeperDialog }
import ./views/masthead { Masthead }
import ./views/parts { PartList }
import ./views/save_warnings { SaveWarnings, SessionQuestion }
import ./views/seed { SeedButton }
import ./views/sheet { SheetScreen }
import ./views/stage

// Only the controls that are for locks, or for starting over, can make a choice that disturbs one.
claim never uses session.toggle_lock except [PartList, stage.Specimen, keyboard.toggle_lock]
claim never uses session.unlock_all except [stage.Stuck]
claim never uses session.restart except [SeedButton]

// Nothing goes round those three.
claim never uses session.carry_out except [
  session.change,
  session.toggle_lock,
  session.unlock_all,
  session.restart,
]

claim never uses apply except [session.carry_out]
claim never uses Studio.lock except [apply]
claim never uses Studio.unlock except [apply]
claim never uses Studio.restart except [apply]

// A whole session, with other locks, can come in only from the storage.
claim never uses session.take_up except [saving.follow_other_tab]

// Only the artist's answer can replace a save without first looking for another tab's. `png_of`
// stores nothing, but its opt-out counts as every operation.
claim never uses Storage.set except [saving.overwrite, canvas.png_of]
claim never uses saving.overwrite except [saving.save, SessionQuestion]
claim never uses saving.save except [session.carry_out, session.undo, session.redo]

view Page() {
  <div class="app dark" on.keydown={keyboard.press(event)}>
    <Masthead/>
    <main id="screen" tabindex="-1">
      <SaveWarnings/>
      <tabs.Panel id="screens">
        match navigation.screen {
          :breed => <BreedScreen/>
          :sheet => <SheetScreen/>
          :family => <FamilyScreen/>
          :cast => <CastScreen/>
        }
      </tabs.Panel>
    </main>
    if navigation.inspected is some(id) and session.plan.family.keepers.get(id) is some(keeper) {
      <KeeperDialog keeper={keeper}/>
    }
    <toasts.ToastList/>
    <tooltips.Tooltips/>
  </div>
}
