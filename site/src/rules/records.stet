// A player's record: each show's latest draft, the most stars that it has earned, its finds,
// and whether it has been revealed or removed. This file has the record and its moves.
import json { Json }
import ./drafts { Draft }
import ./finds { Find }
import ./light { Trio }
import ./plays { Play }
import ./program { code_of, parse_code, place_in_season }
import ./repertoires { Repertoire, best_of }
import ./shows { Bill, Show, Stars }
import ./spelling { Word }

part records/reading, records/joining, proofs/records

data Entry {
  draft: Draft,
  stars: Stars,
  is_revealed: Bool = false,
  // Each row that was new or shorter when it was cast, from the first to the latest.
  finds: List<Find> = [],
  // The show has been taken off "Other shows", and has had no move since.
  is_removed: Bool = false,
}

Entry is Json

// The keys are the shows' codes, in the order of their latest moves. Earlier versions of the page
// left them in the order of their first.
pub type Progress { shows: Map<Text, Entry> = Map() }
  // No show's stars ever go down.
  claim every method {
    every bill: Bill { @stars(bill) >= old @stars(bill) }
  }
  // No reveal is ever forgotten.
  claim every method {
    every bill: Bill {
      if old @is_revealed(bill) { @is_revealed(bill) }
    }
  }
  // No find is ever lost or changed.
  claim every method {
    every bill: Bill { @finds(bill).starts_with(old @finds(bill)) }
  }
  // Only a move brings a removed show back, though it may be one that couldn't be saved at first.
  claim every method except [record, take_in] {
    every code: Text {
      if old @is_removed(code) { @is_removed(code) }
    }
  }

pub Progress is Json

pub fn Progress.new() -> Progress { Progress {} }

pub fn Progress.stars(self, bill: Bill) -> Stars { @shows.get(code_of(bill))?.stars else 0 }

pub fn Progress.draft(self, bill: Bill) -> Draft? { @shows.get(code_of(bill))?.draft }

pub fn Progress.is_revealed(self, bill: Bill) -> Bool {
  @shows.get(code_of(bill))?.is_revealed else false
}

pub fn Progress.finds(self, bill: Bill) -> List<Find> { @shows.get(code_of(bill))?.finds else [] }

fn Progress.is_removed(self, code: Str) -> Bool { @shows.get(code)?.is_removed else false }

// The shows outside the season in which a move has been made, with the latest first, less those
// that have been removed since.
pub fn Progress.other_shows(self) -> List<Bill> {
  claim every bill in result {
    not @is_removed(code_of(bill)) and place_in_season(bill) is none
  }

  @shows.keys().filter(code => not @is_removed(code)).reversed().filter_map(other_show)
}

fn other_show(code: Str) -> Bill? {
  bill = try parse_code(code)

  // A damaged code, such as one that ends in "01", may name a show whose entry is elsewhere.
  if code_of(bill) == code and place_in_season(bill) is none { bill } else { none }
}

pub fn Progress.record(edit self, play: Play) {
  spec bill = play.show.bill
  claim @draft(bill) == play.draft and not @is_removed(code_of(bill))
  claim @is_revealed(bill) == (old @is_revealed(bill) or play.is_revealed)
  spec earned = play.draft.stars(play.show, old @is_revealed(bill) or play.is_revealed)
  claim @stars(bill) == max(old @stars(bill), earned)
  claim is_credited(old self, self, play.show, Find(play.draft.row.glasses), earned)
  claim if earned == 0 { @finds(bill) == old @finds(bill) }
  claim keeps_other_shows(old self, self, bill)
  claim @shows.keys() == (old @shows).keys().filter(code => code != code_of(bill)) + [code_of(bill)]

  // The theater's trio gains nothing after a reveal, even one that this play hasn't heard of.
  claim if @is_revealed(bill) and play.show.is_theaters_trio(play.draft.row.glasses) {
    @stars(bill) == old @stars(bill) and @finds(bill) == old @finds(bill)
  }

  code = code_of(play.show.bill)
  var entry = copy @shows.get(code) else Entry { draft: play.draft, stars: 0 }
  entry.draft = play.draft
  entry.is_removed = false
  if play.is_revealed { entry.is_revealed = true }
  entry.credit(play.show)
  put_last(edit @shows, code, entry)
}

// Gives the entry what its draft earns.
fn Entry.credit(edit self, show: Show) {
  @stars = max(@stars, @draft.stars(show, @is_revealed))
  if @has_a_new_find(show) { @finds.push(Find(@draft.row.glasses)) }
}

fn Entry.has_a_new_find(self, show: Show) -> Bool {
  @draft.stars(show, @is_revealed) > 0
    and Repertoire(show.lists, show.stands, @finds).news_of(Find(@draft.row.glasses))
      != :already_found
}

fn put_last(edit shows: Map<Text, Entry>, code: Text, take entry: Entry) {
  claim identical(shows.get(code), some(entry))
  claim every other: Text {
    other == code or identical(shows.get(other), (old shows).get(other))
  }

  claim shows.keys() == (old shows).keys().filter(other => other != code) + [code]

  shows.retain((other, _) => other != code)
  prove shows.keys() == (old shows).keys().filter(other => other != code)
  shows[code] = entry
}

// An earlier version of the page saved rows without counting them as finds.
pub fn Progress.has_an_uncounted_row(self, show: Show) -> Bool {
  @shows.get(code_of(show.bill)) is some(entry)
    and entry.draft.suits(show)
    and entry.has_a_new_find(show)
}

pub fn Progress.count_saved_row(edit self, show: Show) {
  claim gains_only_its_saved_row(old self, self, show)
  claim (old @draft(show.bill) is some(draft) and draft.suits(show)) or self == old self
  claim keeps_other_shows(old self, self, show.bill) and @shows.keys() == (old @shows).keys()
  claim @draft(show.bill) == old @draft(show.bill)
  claim @is_revealed(show.bill) == old @is_revealed(show.bill)
  claim every code: Text { @is_removed(code) == old @is_removed(code) }

  edit entry = @shows.get(code_of(show.bill)) else return
  if entry.draft.suits(show) { entry.credit(show) }
}

// Takes a show off "Other shows", and clears its stage. Its entry stays, since stars, finds and a
// reveal are kept for good.
pub fn Progress.remove(edit self, show: Show) {
  spec bill = show.bill
  claim @other_shows()
      == (old self).other_shows().filter(other => code_of(other) != code_of(bill)) by {
    the_rest_close_up(old self, self, code_of(bill))
  }

  claim keeps_other_shows(old self, self, bill) and @shows.keys() == (old @shows).keys()
  claim if old @draft(bill) is none {
    self == old self
  } else {
    @is_removed(code_of(bill)) and @draft(bill) == Draft(show.stands)
  }

  claim @is_revealed(bill) == old @is_revealed(bill)

  // Clearing the row never costs the find that it earns, and nothing else is gained.
  claim gains_only_its_saved_row(old self, self, show)

  // An earlier version's row may be all that's saved of a find.
  @count_saved_row(show)
  edit entry = @shows.get(code_of(show.bill)) else return
  entry.draft = Draft(show.stands)
  entry.is_removed = true
}

// This is what the show's repertoire has for a trio.
spec fn Progress.best_find(self, show: Show, words: Trio<Word>) -> Find? {
  best_of(show.lists, show.stands, @finds(show.bill), words)
}

// If a row has earned stars, it's the find for its trio, unless that had one as short. Nothing else
// in the repertoire has changed.
spec fn is_credited(
  before: Progress,
  after: Progress,
  show: Show,
  find: Find,
  earned: Stars,
) -> Bool {
  every words: Trio<Word> {
    earlier = before.best_find(show, words)
    is_beaten = earlier is some(best) and best.glasses.size <= find.glasses.size
    after.best_find(show, words)
      == if earned > 0 and words == find.words() and not is_beaten { some(find) } else { earlier }
  }
}

// The show has gained the stars and the find that its saved row earns, and no others.
spec fn gains_only_its_saved_row(before: Progress, after: Progress, show: Show) -> Bool {
  bill = show.bill
  if before.draft(bill) is some(draft) and draft.suits(show) {
    earned = draft.stars(show, after.is_revealed(bill))
    is_credited(before, after, show, Find(draft.row.glasses), earned)
      and after.stars(bill) == max(before.stars(bill), earned)
  } else {
    after.stars(bill) == before.stars(bill) and after.finds(bill) == before.finds(bill)
  }
}

spec fn keeps_other_shows(before: Progress, after: Progress, bill: Bill) -> Bool {
  every other: Bill {
    if code_of(other) != code_of(bill) {
      after.stars(other) == before.stars(other)
        and after.draft(other) == before.draft(other)
        and after.is_revealed(other) == before.is_revealed(other)
        and after.finds(other) == before.finds(other)
        and after.is_removed(code_of(other)) == before.is_removed(code_of(other))
    }
  }
}

// Whatever is saved later, no trio leaves a repertoire, and its row never gets longer.
pub proof fn no_find_gets_worse(before: Progress, after: Progress, show: Show, words: Trio<Word>) {
  require after.finds(show.bill).starts_with(before.finds(show.bill))
  claim if before.best_find(show, words) is some(earlier) {
    after.best_find(show, words) is some(later) and later.glasses.size <= earlier.glasses.size
  }
}
