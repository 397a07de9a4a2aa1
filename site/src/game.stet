// The state of the show that's being played, and the moves that change it.
import locale
import time
import extra/undo
import ./chimes
import ./progress
import ./rules/drafts { Draft }
import ./rules/light { Lamp, trio_of }
import ./rules/program { nightly, place_in_season, season }
import ./rules/rows { Refusal }
import ./rules/shows { Bill, Show }
import ./rules/spelling { Letter, Word }
import ./theater { prefers_stillness }

pub var tonight = bill_for_today()

fn bill_for_today() -> Bill {
  nightly(locale.local_date(Clock.now()) else time.date(Clock.now()))
}

// A tab may be left open overnight.
task watch_the_date {
  loop {
    await sleep(10m)
    @tonight = bill_for_today()
  }
}

// Staging a show merges all of its trios, so it waits until one is opened.
pub var bill = season[0].bill
pub live show = Show(@bill)
pub var draft = Draft(0)
pub var history = undo.History<Draft>.new()

// How far apart the lamps are.
pub var spread_percent = 100

// Why the latest move was refused, if it was.
pub var refusal: Refusal? = none

pub live is_listed = trio_of(lamp => @show.is_listed(lamp, @draft.row.shadow(lamp)))

pub live is_solved = @show.accepts(@draft.row.glasses)
pub live strays = trio_of(lamp => @draft.strays(@show, lamp))

pub live title: Text = match place_in_season(@bill) {
  some(index) => season[index].title
  none => if @bill == @tonight { "Tonight’s Show" } else { "By Request" }
}

pub fn open(requested: Bill) {
  @bill = requested
  @draft = if progress.draft(requested) is some(saved) and saved.suits(@show) {
    saved
  } else {
    Draft(@show.stands)
  }

  @history.clear()
  @refusal = none
  spread_lamps(100)
}

pub fn spread_lamps(percent: Int) {
  curtain_call.stop()
  @spread_percent = percent
}

// The lamps close until the wall shows one jumbled row, and then part to reveal the three words.
pub action curtain_call() {
  restart if running

  await sleep(500ms)
  @spread_percent = 0
  await sleep(1700ms)
  @spread_percent = 100
}

pub fn pick(lamp: Lamp, word: Word) { attempt(it => it.pick(lamp, word)) }
pub fn put_back(lamp: Lamp) { attempt(it => it.put_back(lamp)) }
pub fn place(lamp: Lamp, position: Size) { attempt(it => it.place(lamp, position)) }
pub fn toggle(stand: Size, lamp: Lamp) { attempt(it => it.row.toggle(stand, lamp)) }
pub fn move(from: Size, to: Size) { attempt(it => it.row.move(from, to)) }
pub fn remove(stand: Size) { attempt(it => it.row.remove(stand)) }
pub fn type_letter(letter: Letter) { attempt(it => it.type_letter(letter)) }
pub fn clear() { advance_to(Draft(@show.stands)) }

pub fn remove_last() {
  if not @draft.row.glasses.is_empty() { remove(@draft.row.glasses.size - 1) }
}

pub fn take_hint() {
  match @draft.next_hint(@show) {
    some((lamp, word)) => pick(lamp, word)
    none => advance_to(Draft.revealed(@show))
  }
}

pub fn step_back() {
  var earlier = copy @draft
  if @history.undo(edit earlier) { set_draft(earlier) }
}

pub fn step_forward() {
  var later = copy @draft
  if @history.redo(edit later) { set_draft(later) }
}

// A move is made on a copy, so one that's refused partway changes nothing.
fn attempt(make_move: fn(edit Draft) fails Refusal) {
  var changed = copy @draft
  make_move(edit changed) catch reason {
    @refusal = reason
    chimes.knock()
    return
  }

  advance_to(changed)
}

// A move that changes nothing isn't a step to undo.
fn advance_to(next: Draft) {
  if next == @draft { return }
  @history.record(@draft)
  set_draft(next)
}

fn set_draft(next: Draft) {
  has_new_row = next.row != @draft.row
  changed_lamps = Lamp.all.filter(lamp => next.row.shadow(lamp) != @draft.row.shadow(lamp))
  @draft = next
  @refusal = none
  progress.save(@bill, @draft, @draft.stars(@show))
  if curtain_call.running { spread_lamps(100) }
  if has_new_row and @is_solved { celebrate() } else { chimes.ring(changed_lamps) }
}

fn celebrate() {
  chimes.fanfare()
  if not prefers_stillness() { curtain_call() }
}
