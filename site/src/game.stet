// The state of the show that's being played, and the moves that change it.
import locale
import time
import ./rules/drafts { Draft }
import ./rules/program { nightly, place_in_season, season }
import ./rules/shows { Bill, Show }

pub var tonight = nightly(locale.local_date(Clock.now()) else time.date(Clock.now()))

pub var bill = season[0].bill
pub var show = Show(season[0].bill)
pub var draft = Draft(@show.stands)

pub live title: Text = match place_in_season(@bill) {
  some(place) => season[place].title
  none => if @bill == @tonight { "Tonight’s Show" } else { "By Request" }
}

pub fn open(requested: Bill) {
  @bill = requested
  @show = Show(requested)
  @draft = Draft(@show.stands)
}
