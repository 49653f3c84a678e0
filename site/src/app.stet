import widgets/dialog
import widgets/toasts
import ./cabinet
import ./keys
import ./office
import ./old_name
import ./rules/deck
import ./shredder
import ./views/desk { Desk }
import ./views/lobby { Lobby }
import ./views/report { Report }
import ./warning { Warning }

// Whichever control begins an inspection, it's dealt from a random number, and never a fixed one.
claim before deck.deal(seed) { Random.below(4_294_967_296) returned seed }

// The file is never shredded without a yes.
claim before shredder.shred() { dialog.confirm returned true }
claim before cabinet.erase_all() { dialog.confirm returned true }
claim before old_name.erase() { dialog.confirm returned true }

// The tabindex keeps the focus inside the page. A key that's pressed while nothing has the focus
// comes as a copy, which has lost the time of the press.
view Page() {
  <main
    class="light"
    class.running={office.sitting?.is_running() else false}
    tabindex="-1"
    on.keydown={keys.press(event)}
  >
    match office.screen {
      :lobby => <Lobby/>
      :desk(duty) => <Desk sitting={duty.sitting}/>
      :report(certificate, turned_away) => <Report
        certificate={certificate}
        turned_away={turned_away}
      />
    }
    <Warning/>
    <dialog.ConfirmDialog/>
    <toasts.ToastList class="messages"/>
  </main>
}
