// The address says which show is on. With none, or one that can't be read, this shows the lobby.
import widgets/dialog
import widgets/toasts
import widgets/tooltips
import ./chimes
import ./commands
import ./dialogs
import ./game
import ./links
import ./lobby { Lobby }
import ./performance { Performance }
import ./progress
import ./rules/drafts { Draft }
import ./rules/program { code_of }
import ./taps

// No handler goes around the rules that saved stars never go down, and that no find is lost.
claim never uses Storage.set except [
  progress.save,
  progress.retry_failed_save,
  progress.count_saved_row,
  progress.remove,
  chimes.toggle,
]

// No handler lays out the theater's row unless the player has said yes to a question.
claim before Draft.revealed(_) { dialog.confirm returned true }

live is_playing = links.requested is some(bill) and game.is_open(bill)

task follow_the_address {
  restart on links.requested

  dialogs.close_help()
  dialogs.close_repertoire()
  if links.requested is some(bill) { game.open(bill) }
}

view Page() {
  <div
    class="dark"
    on.mount={taps.guard_page()}
    on.keydown={if @is_playing { commands.hear(event) }}
    on.mousedown={lobby.keep_focus_after_removal(event)}
  >
    if links.requested is none {
      <Lobby/>
    } else if @is_playing {
      <Performance key={code_of(game.bill)}/>
    }
    // The second half of a double tap would take the focus from the question's safe answer.
    <div on.mousedown={event.prevent_default()}><dialog.ConfirmDialog/></div>
    <toasts.ToastList/>
    <tooltips.Tooltips/>
  </div>
}
