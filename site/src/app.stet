import widgets/dialog
import widgets/toasts
import ./keys
import ./office
import ./views/desk { Desk }
import ./views/lobby { Lobby }
import ./views/report { Report }

view Page() {
  <main class="light" on.keydown={keys.press(event)}>
    match office.screen {
      :lobby => <Lobby/>
      :desk(sitting) => <Desk sitting={sitting}/>
      :report(inspection) => <Report inspection={inspection}/>
    }
    <dialog.ConfirmDialog/>
    <toasts.ToastList/>
  </main>
}
