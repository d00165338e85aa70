import icons { Icon }
import widgets/menus
import ../files/downloads { FileKind, Subject }
import ../session

pub view DownloadMenu(subject: Subject, words: Str) {
  <menus.Menu aria-busy={downloads.download.running}>
    view label() { <Icon name={icons.download}/>{words} }
    for kind in FileKind.all {
      <menus.MenuItem on.click={downloads.download(session.plan, subject, kind)}>
        {kind.label}
      </menus.MenuItem>
    }
  </menus.Menu>
}
