import icons { Icon }
import widgets/dialog
import widgets/shortcuts
import widgets/tabs
import ../keyboard
import ../navigation { Screen }
import ../session
import ./seed { SeedButton }

pub view Masthead() {
  <header class="masthead">
    <h1>"Inkbrood"</h1>
    // The arrows belong to the tabs while those have the focus, so a click hands it to the screen.
    <nav
      on.keydown={if event.key.starts_with("Arrow") { event.stop_propagation() }}
      on.pointerup={Window.focus("screen")}
    >
      <tabs.Tabs
        id="screens"
        aria-label="Screens"
        items={Screen.all}
        selected={navigation.screen}
        on.select={navigation.go_to(value)}
      >
        view label(screen) { {screen.label} }
      </tabs.Tabs>
    </nav>
    <div class="tools">
      <button
        class="ghost icon"
        aria-label="Undo"
        data-tip="Undo"
        disabled={not session.can_undo}
        on.click={session.undo()}
      >
        <Icon name={icons.undo_2}/>
      </button>
      <button
        class="ghost icon"
        aria-label="Redo"
        data-tip="Redo"
        disabled={not session.can_redo}
        on.click={session.redo()}
      >
        <Icon name={icons.redo_2}/>
      </button>
      <KeysButton/>
      <SeedButton/>
    </div>
  </header>
}

view KeysButton() {
  var is_open = false

  <button class="ghost icon wide-only" aria-label="Keys" data-tip="Keys" on.click={@is_open = true}>
    <Icon name={icons.keyboard}/>
  </button>
  if @is_open {
    <dialog.Dialog aria-label="Keyboard shortcuts" on.close={@is_open = false}>
      <h2>"Keyboard shortcuts"</h2>
      <shortcuts.Sheet commands={keyboard.commands_for(true)}/>
      <footer><button on.click={@is_open = false}>"Close"</button></footer>
    </dialog.Dialog>
  }
}
