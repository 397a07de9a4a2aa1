// A player's record: each show's latest draft, the most stars that it has earned, and whether it
// has been revealed.
import json { Json }
import ./drafts { Draft }
import ./plays { Play }
import ./program { code_of }
import ./shows { Bill, Stars }

data Entry { draft: Draft, stars: Stars, is_revealed: Bool = false }
Entry is Json

// The keys are the shows' codes.
pub type Progress { shows: Map<Text, Entry> = Map() }
  // No show's stars ever go down.
  claim every method {
    every bill: Bill { @stars(bill) >= old @stars(bill) }
  }
  // No reveal is ever forgotten.
  claim every method {
    every bill: Bill {
      if old @is_revealed(bill) { @is_revealed(bill) }
    }
  }

pub Progress is Json

pub fn Progress.new() -> Progress { Progress {} }

// Earlier versions of the page marked a reveal by this field of the draft, which decoding skips.
const earlier_mark = "has_peeked"

// Returns none if nothing in the text can be read.
pub fn read_progress(text: Str) -> Progress? {
  if text.contains(earlier_mark) { return salvage(text) }
  progress = json.decode_saved<Progress>(text) catch _ { return salvage(text) }

  // Decoding takes a missing table for an empty one.
  if progress.shows.is_empty() { salvage(text) } else { progress }
}

// Reads each part of each entry by itself, so that damage to one costs no other.
fn salvage(text: Str) -> Progress? {
  document = json.parse(text) catch _ { return none }
  var progress = Progress()
  for show in try document.at("shows").as_object() {
    // A draft with no stands suits no show, so it's set aside like any other that doesn't.
    draft = show.value.at("draft").decode<Draft>() catch _ { Draft(0) }
    stars = show.value.at("stars").decode<Stars>() catch _ { 0 }
    is_revealed = show.value.at("is_revealed").as_bool() == true
      or show.value.at("draft").at(earlier_mark).as_bool() == true
    progress.shows[show.name] = Entry { draft, stars, is_revealed }
  }

  has_read_any = progress.shows.any((_, entry) => entry != Entry { draft: Draft(0), stars: 0 })
  if has_read_any or progress.shows.is_empty() { progress } else { none }
}

pub fn Progress.stars(self, bill: Bill) -> Stars { @shows.get(code_of(bill))?.stars else 0 }

pub fn Progress.draft(self, bill: Bill) -> Draft? { @shows.get(code_of(bill))?.draft }

pub fn Progress.is_revealed(self, bill: Bill) -> Bool {
  @shows.get(code_of(bill))?.is_revealed else false
}

pub fn Progress.record(edit self, play: Play) {
  spec bill = play.show.bill
  claim @draft(bill) == play.draft
  claim @is_revealed(bill) == (old @is_revealed(bill) or play.is_revealed)
  claim @stars(bill) == max(old @stars(bill), play.draft.stars(play.show, @is_revealed(bill)))
  claim every other: Bill {
    if code_of(other) != code_of(bill) {
      @stars(other) == old @stars(other)
        and @draft(other) == old @draft(other)
        and @is_revealed(other) == old @is_revealed(other)
    }
  }

  // The theater's trio gains nothing after a reveal, even one that this play hasn't heard of.
  claim if @is_revealed(bill) and play.show.is_house_trio(play.draft.row.glasses) {
    @stars(bill) == old @stars(bill)
  }

  is_revealed = play.is_revealed or @is_revealed(play.show.bill)
  stars = max(@stars(play.show.bill), play.draft.stars(play.show, is_revealed))
  @shows[code_of(play.show.bill)] = Entry { draft: play.draft, stars, is_revealed }
}
