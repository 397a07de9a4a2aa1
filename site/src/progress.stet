// What this browser remembers: each show's draft, its best stars, its finds, and whether it has
// been revealed or removed.
import storage
import widgets/toasts
import ./rules/drafts { Draft }
import ./rules/finds { Find }
import ./rules/plays { Play }
import ./rules/program { season }
import ./rules/records { Progress, read_progress }
import ./rules/shows { Bill, Show, Stars }

const slot_key = "progress"

live saved = storage.slot(slot_key, Progress(), from_text: read_progress)

// What this tab has while it can't save, and the stored text that that builds on. A slot whose save
// has failed hears no other tab, and won't `change` what one has saved, so it's followed here.
data Unsaved { progress: Progress, base: Text? }

var unsaved: Unsaved? = none
live other_tabs = storage.watch(slot_key, on.outside_change: rebase_unsaved())
live latest = @unsaved?.progress else @saved.value

pub live season_stars = season.sum(entry => stars(entry.bill))
pub live first_unsolved = season.first_where(entry => stars(entry.bill) == 0)?.bill
pub live other_shows = @latest.other_shows()

pub fn stars(bill: Bill) -> Stars { @latest.stars(bill) }

pub fn draft(bill: Bill) -> Draft? { @latest.draft(bill) }

pub fn finds(bill: Bill) -> List<Find> { @latest.finds(bill) }

pub fn is_revealed(bill: Bill) -> Bool { @latest.is_revealed(bill) }

pub fn read_again() {
  @saved.read_again()

  // A save may follow at once, and the task would then find nothing wrong.
  report_any_loss()
}

pub fn save(play: Play) { write(it => it.record(play)) }

// This waits for a press, since two tabs that both saved on hearing a third would save at once.
pub fn retry_failed_save() {
  if @unsaved is not none {
    write(_ => {})
  }
}

// Opening a show writes nothing unless there's a find to keep.
pub fn count_saved_row(show: Show) {
  if @latest.has_an_uncounted_row(show) { write(it => it.count_saved_row(show)) }
}

pub fn remove(show: Show) { write(it => it.remove(show)) }

// Each write starts from what was last saved, so another tab's stars are kept too.
fn write(step: pure fn(edit Progress)) {
  rebase_unsaved()
  if @unsaved is some(earlier) {
    var progress = copy earlier.progress
    step(edit progress)
    @saved.set(progress)
  } else {
    @saved.change(step)
  }

  @unsaved = if @saved.has_failed {
    Unsaved { progress: @saved.value, base: Storage.get(:local, slot_key) }
  } else {
    none
  }
}

fn rebase_unsaved() {
  earlier = @unsaved else return
  stored = Storage.get(:local, slot_key)
  if stored == earlier.base { return }
  var progress = progress_in(stored)
  progress.take_in(earlier.progress, progress_in(earlier.base))
  @unsaved = Unsaved { progress, base: stored }
}

fn progress_in(stored: Text?) -> Progress { read_progress(stored else "") else Progress() }

var was_unreadable = false

task watch_for_loss {
  restart on @saved.is_unreadable

  report_any_loss()
}

fn report_any_loss() {
  if @saved.is_unreadable and not @was_unreadable {
    notice = "Your saved progress couldn’t be read, so the season starts afresh."
    toasts.show(notice, kind: :warning, duration: 0s)
  }

  @was_unreadable = @saved.is_unreadable
}
