// The state of the show that's being played, and the moves that change it.
import locale
import time
import ./rules/drafts { Draft }
import ./rules/light { Lamp, trio_of }
import ./rules/program { nightly, place_in_season, season }
import ./rules/rows { Refusal }
import ./rules/shows { Bill, Show }
import ./rules/spelling { Word }

pub var tonight = nightly(locale.local_date(Clock.now()) else time.date(Clock.now()))

pub var bill = season[0].bill
pub var show = Show(season[0].bill)
pub var draft = Draft(@show.stands)

// Why the latest move was refused, if it was.
pub var refusal: Refusal? = none

pub live is_listed = trio_of(lamp => @show.is_listed(lamp, @draft.row.shadow(lamp)))

pub live strays = trio_of(lamp => @draft.strays(@show, lamp))

pub live title: Text = match place_in_season(@bill) {
  some(index) => season[index].title
  none => if @bill == @tonight { "Tonight’s Show" } else { "By Request" }
}

pub fn open(requested: Bill) {
  @bill = requested
  @show = Show(requested)
  @draft = Draft(@show.stands)
  @refusal = none
}

pub fn pick(lamp: Lamp, word: Word) { attempt(it => it.pick(lamp, word)) }
pub fn put_back(lamp: Lamp) { attempt(it => it.put_back(lamp)) }
pub fn place(lamp: Lamp, position: Size) { attempt(it => it.place(lamp, position)) }
pub fn toggle(stand: Size, lamp: Lamp) { attempt(it => it.row.toggle(stand, lamp)) }
pub fn move(from: Size, to: Size) { attempt(it => it.row.move(from, to)) }
pub fn remove(stand: Size) { attempt(it => it.row.remove(stand)) }

// A move is made on a copy, so one that's refused partway changes nothing.
fn attempt(make_move: fn(edit Draft) fails Refusal) {
  var changed = copy @draft
  make_move(edit changed) catch reason {
    @refusal = reason
    return
  }

  @refusal = none
  @draft = changed
}
