// A player's record: each show's latest draft, and the most stars that it has earned.
import json { Json }
import ./drafts { Draft }
import ./light { Lamp }
import ./plays { Play }
import ./program { code_of }
import ./rows { cast_by }
import ./shows { Bill, Stars }

data Entry { draft: Draft, stars: Stars }
Entry is Json

// The keys are the shows' codes.
pub type Progress { shows: Map<Text, Entry> = Map() }
  // No show's stars ever go down.
  claim every method {
    every bill: Bill { @stars(bill) >= old @stars(bill) }
  }
  // No reveal is ever forgotten.
  claim every method {
    every bill: Bill {
      if old @is_revealed(bill) { @is_revealed(bill) }
    }
  }

pub Progress is Json

pub fn Progress.new() -> Progress { Progress {} }

pub fn read_progress(text: Str) -> Progress? {
  json.decode_saved<Progress>(text) catch _ { return salvage(text) }
}

// Reads each draft and each count of stars by itself, so that damage to one costs no other.
fn salvage(text: Str) -> Progress? {
  document = json.parse(text) catch _ { return none }
  var progress = Progress()
  for show in try document.at("shows").as_object() {
    // A draft with no stands suits no show, so it's set aside like any other that doesn't.
    draft = show.value.at("draft").decode<Draft>() catch _ { Draft(0) }
    stars = show.value.at("stars").decode<Stars>() catch _ { 0 }
    progress.shows[show.name] = Entry { draft, stars }
  }

  progress
}

pub fn Progress.stars(self, bill: Bill) -> Stars { @shows.get(code_of(bill))?.stars else 0 }

pub fn Progress.draft(self, bill: Bill) -> Draft? { @shows.get(code_of(bill))?.draft }

spec fn Progress.is_revealed(self, bill: Bill) -> Bool { @draft(bill)?.has_peeked else false }

pub fn Progress.record(edit self, play: Play) {
  spec bill = play.show.bill
  claim @draft(bill) == play.draft
  claim @stars(bill) == max(old @stars(bill), play.draft.stars(play.show))
  claim every other: Bill {
    if code_of(other) != code_of(bill) {
      @stars(other) == old @stars(other) and @draft(other) == old @draft(other)
    }
  }

  // The theater's trio gains nothing once it's been revealed, even if this play hasn't heard of
  // that.
  spec is_copied = every lamp: Lamp {
    cast_by(play.draft.row.glasses, lamp) == cast_by(play.show.house_row, lamp)
  }

  claim if is_copied and old @is_revealed(bill) { @stars(bill) == old @stars(bill) }

  stars = max(@stars(play.show.bill), play.draft.stars(play.show))
  @shows[code_of(play.show.bill)] = Entry { draft: play.draft, stars }
}
