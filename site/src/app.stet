import widgets/dialog
import ./keys
import ./office
import ./views/desk { Desk }
import ./views/lobby { Lobby }
import ./views/report { Report }

view Page() {
  <main class="light" on.keydown={keys.press(event)}>
    match office.sitting {
      none => <Lobby/>
      some(sitting) if sitting.phase == :finished and not office.is_training => <Report
        filings={sitting.filings}
      />
      some(sitting) => <Desk sitting={sitting}/>
    }
    <dialog.ConfirmDialog/>
  </main>
}
