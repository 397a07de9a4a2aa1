// A player's record: each show's latest draft, and the most stars that it has earned.
import json { Json }
import ./drafts { Draft }
import ./plays { Play }
import ./program { code_of }
import ./shows { Bill, Stars }

data Entry { draft: Draft, stars: Stars }
Entry is Json

// The keys are the shows' codes.
pub type Progress { shows: Map<Text, Entry> = Map() }
  // No show's stars ever go down.
  claim every method {
    every bill: Bill { @stars(bill) >= old @stars(bill) }
  }

pub Progress is Json

pub fn Progress.new() -> Progress { Progress {} }

pub fn read_progress(text: Str) -> Progress? { json.try_decode<Progress>(text) }

pub fn Progress.stars(self, bill: Bill) -> Stars { @shows.get(code_of(bill))?.stars else 0 }

pub fn Progress.draft(self, bill: Bill) -> Draft? { @shows.get(code_of(bill))?.draft }

pub fn Progress.record(edit self, play: Play) {
  spec bill = play.show.bill
  claim @draft(bill) == play.draft
  claim @stars(bill) == max(old @stars(bill), play.draft.stars(play.show))
  claim every other: Bill {
    if code_of(other) != code_of(bill) {
      @stars(other) == old @stars(other) and @draft(other) == old @draft(other)
    }
  }

  stars = max(@stars(play.show.bill), play.draft.stars(play.show))
  @shows[code_of(play.show.bill)] = Entry { draft: play.draft, stars }
}
