// The contact sheet of favorites.
import ../session
import ./download_menu { DownloadMenu }
import ./tile { KeeperTile }

pub view SheetScreen() {
  <div class="screen">
    <header>
      <hgroup>
        <h2>"Your sheet"</h2>
        if session.favorites.is_empty() {
          <p>"The creatures that you keep will fill these places."</p>
        } else {
          <p>"Open a creature to breed from it, borrow a part or save its outline."</p>
        }
      </hgroup>
      if not session.favorites.is_empty() {
        <DownloadMenu subject={:sheet} words="Save the sheet"/>
      }
    </header>
    <div class="contact-sheet paper">
      for keeper in session.favorites { <KeeperTile keeper={keeper}/> }
      for place in session.favorites.size..session.goal { <div class="vacancy"></div> }
    </div>
  </div>
}
