// The address says which show is on. With none, or one that can't be read, this shows the lobby.
import widgets/dialog
import widgets/toasts
import widgets/tooltips
import ./chimes
import ./commands
import ./dialogs
import ./double_presses
import ./game
import ./links
import ./lobby { Lobby }
import ./performance { Performance }
import ./progress
import ./rules/drafts { Draft }
import ./rules/program { code_of }

// No handler goes around the rules that saved stars never go down, and that no find is lost.
claim never uses Storage.set except [
  progress.save,
  progress.retry_failed_save,
  progress.count_saved_row,
  progress.remove,
  chimes.toggle,
]

// No handler lays out the theater's row unless the player has said yes to a question.
claim before Draft.revealed(_) { dialog.confirm returned true }

live is_playing = links.requested is some(bill) and game.is_open(bill)

task follow_the_address {
  restart on links.requested

  dialogs.close_help()
  dialogs.close_repertoire()
  if links.requested is some(bill) { game.open(bill) }
}

view Page() {
  <div
    class="dark"
    on.mount={double_presses.guard_page()}
    on.mousedown={double_presses.keep_held_focus(event)}
    on.keydown={if @is_playing { commands.hear(event) }}
  >
    if links.requested is none {
      <Lobby/>
    } else if @is_playing {
      <Performance key={code_of(game.bill)}/>
    }
    <double_presses.GuardedQuestion/>
    <toasts.ToastList/>
    <tooltips.Tooltips/>
  </div>
}
