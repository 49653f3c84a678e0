import widgets/dialog
import ./keys
import ./office
import ./views/desk { Desk }
import ./views/lobby { Lobby }

view Page() {
  <main class="light" on.keydown={keys.press(event)}>
    if office.sitting is some(sitting) { <Desk sitting={sitting}/> } else { <Lobby/> }
    <dialog.ConfirmDialog/>
  </main>
}
