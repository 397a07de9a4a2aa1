// What this browser remembers: each show's draft, its best stars, its finds, and whether it has
// been revealed or removed.
import storage
import widgets/toasts
import ./rules/drafts { Draft }
import ./rules/finds { Find }
import ./rules/plays { Play }
import ./rules/program { season }
import ./rules/records { Progress, read_progress }
import ./rules/shows { Bill, Show, Stars }

live saved = storage.slot("progress", Progress(), from_text: read_progress)

pub live season_stars = season.sum(entry => stars(entry.bill))
pub live first_unsolved = season.first_where(entry => stars(entry.bill) == 0)?.bill
pub live other_shows = @saved.value.other_shows()

pub fn stars(bill: Bill) -> Stars { @saved.value.stars(bill) }

pub fn draft(bill: Bill) -> Draft? { @saved.value.draft(bill) }

pub fn finds(bill: Bill) -> List<Find> { @saved.value.finds(bill) }

pub fn is_revealed(bill: Bill) -> Bool { @saved.value.is_revealed(bill) }

pub fn read_again() {
  @saved.read_again()

  // A save may follow at once, and the task would then find nothing wrong.
  report_any_loss()
}

// `change` starts from what was last saved, so another tab's stars are kept too.
pub fn save(play: Play) { @saved.change(it => it.record(play)) }

// Opening a show writes nothing unless there's a find to keep.
pub fn count_saved_row(show: Show) {
  if @saved.value.has_an_uncounted_row(show) { @saved.change(it => it.count_saved_row(show)) }
}

pub fn remove(show: Show) { @saved.change(it => it.remove(show)) }

var was_unreadable = false

task watch_for_loss {
  restart on @saved.is_unreadable

  report_any_loss()
}

fn report_any_loss() {
  if @saved.is_unreadable and not @was_unreadable {
    notice = "Your saved progress couldn’t be read, so the season starts afresh."
    toasts.show(notice, kind: :warning, duration: 0s)
  }

  @was_unreadable = @saved.is_unreadable
}
