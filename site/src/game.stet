// The state of the show that's being played, and the moves that change it.
import widgets/dialog
import ./chimes
import ./lamps
import ./progress
import ./rules/coaching { cost_of_reveal }
import ./rules/finds { Find }
import ./rules/light { Lamp, trio_of }
import ./rules/plays { Move, Play }
import ./rules/program { place_in_season, season }
import ./rules/repertoires { News, Repertoire }
import ./rules/rows { Refusal, Row }
import ./rules/shows { Bill, Show, Stars }
import ./stage { prefers_stillness }
import ./tonight

// Setting up a show merges all of its trios, so it waits until one is opened.
var opened: Play? = none
live play = @opened else panic("only a show that's open is drawn or played")
pub live show = @play.show
pub live bill = @show.bill
pub live draft = @play.draft
pub live stars = @play.stars()
pub live is_revealed = @play.is_revealed
pub live can_undo = @play.history.can_undo()
pub live can_redo = @play.history.can_redo()

// The repertoire is read from what's saved, so it's the same in every tab.
live saved_finds = progress.finds(@bill)
pub live repertoire = Repertoire(@show.lists, @show.stands, @saved_finds)
pub live left_to_find = @repertoire.left_to_find(@show, @is_revealed)

live saved_draft = if @opened is none { none } else { progress.draft(@bill) }
live is_reveal_saved = @opened is not none and progress.is_revealed(@bill)

// The draft in play is the one that's saved, so no move saves over a row that wasn't on the stage.
tested claim if @saved_draft is some(saved) and saved.suits(@show) { @draft == saved }

// A reveal counts in every tab.
tested claim if @is_reveal_saved { @play.is_revealed }

// Why the latest move was refused, if it was.
pub var refusal: Refusal? = none

// What the row meant to the repertoire when it was cast in this tab. One that came from storage, or
// that earns nothing, has changed nothing.
var latest_news: News = :already_found
pub live news: News = if @stars > 0 { @latest_news } else { :already_found }

pub live is_listed = trio_of(lamp => @show.is_listed(lamp, @draft.row.shadow(lamp)))

pub live is_solved = @show.accepts(@draft.row.glasses)
pub live strays = trio_of(lamp => @draft.strays(@show, lamp))

pub live title: Text = match place_in_season(@bill) {
  some(index) => season[index].title
  none => if @bill == tonight.bill { "Tonight’s Show" } else { "By Request" }
}

pub fn is_open(wanted: Bill) -> Bool { @opened is some(it) and it.show.bill == wanted }

pub fn open(requested: Bill) {
  requested_show = if is_open(requested) { @show } else { Show(requested) }
  @opened = Play(requested_show, progress.draft(requested), progress.is_revealed(requested))
  progress.count_saved_row(@show)
  @refusal = none
  @latest_news = :already_found
  lamps.spread(100)
}

task follow_other_tabs {
  restart on @saved_draft, @is_reveal_saved

  catch_up()
}

fn catch_up() {
  if @is_reveal_saved and edit @opened is some(it) { it.hear_of_reveal() }
  saved = @saved_draft else return
  progress.count_saved_row(@show)
  if saved == @draft { return }
  if edit @opened is some(it) { it.catch_up(saved) }
  @refusal = none
  @latest_news = :already_found
}

type Sync = draft_kept | draft_replaced

// Rereads storage, since a tab that was frozen may have missed a save. It then tries any failed
// save again, and takes up the draft that's saved, which may replace the one in play.
fn sync_with_storage() -> Sync {
  before = copy @draft
  progress.read_again()
  progress.retry_failed_save()
  catch_up()
  if @draft == before { :draft_kept } else { :draft_replaced }
}

pub fn remove_last() {
  if not @draft.row.glasses.is_empty() { make(:remove(@draft.row.glasses.size - 1)) }
}

pub fn take_hint() {
  match @draft.next_hint(@show) {
    some((lamp, word)) => make(:pick(lamp, word))
    none => if sync_with_storage() == :draft_kept { offer_to_reveal() }
  }
}

action offer_to_reveal() {
  skip if running

  is_wanted = await dialog.confirm(
    "Reveal the theater’s row?",
    detail: cost_of_reveal(@show, @repertoire, @is_revealed),
    accept: "Reveal",
    decline: "Keep trying",
    is_destructive: true,
  )
  if is_wanted { press(it => it.reveal_row()) }
}

pub fn make(move: Move) {
  press(it => it.make(move)) catch reason {
    @refusal = reason
    chimes.knock()
  }
}

pub fn step_back() { press(it => it.step_back()) }
pub fn step_forward() { press(it => it.step_forward()) }

// Every press that can change the play comes through here, and the order of its parts matters.
fn press<E>(step: fn(edit Play) fails E) fails E {
  // Syncing comes first, so that the step can't save over another tab's draft. If that replaces
  // this one, the press was meant for a row that has gone.
  if sync_with_storage() == :draft_replaced { return }

  // A step that's refused, or that changes nothing, goes no further.
  before = copy @draft
  was_revealed = @play.is_revealed
  if edit @opened is some(it) { step(edit it) }
  if @draft == before and @play.is_revealed == was_revealed { return }
  @refusal = none

  // The news comes before the save, which would make the row "already found".
  if @draft.row != before.row { @latest_news = @repertoire.news_of(Find(@draft.row.glasses)) }
  progress.save(@play)

  // The last row's curtain call ends before this one's can begin.
  lamps.cut_curtain_call_short()
  ring_or_end_show(before.row)
}

fn ring_or_end_show(before: Row) {
  changed_lamps = Lamp.all.filter(lamp => @draft.row.shadow(lamp) != before.shadow(lamp))
  if @draft.row != before and @is_solved {
    end_show(@stars, changed_lamps)
  } else {
    chimes.ring(changed_lamps)
  }
}

fn end_show(earned: Stars, changed_lamps: [Lamp]) {
  claim if earned == 0 { chimes.fanfare never called } else { chimes.fanfare called }

  if earned > 0 { chimes.fanfare() } else { chimes.ring(changed_lamps) }
  if not prefers_stillness() { lamps.curtain_call() }
}
