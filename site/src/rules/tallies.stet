// What the lobby says of a show's repertoire. Setting up each show to find that out would take
// seconds, so this merges only the few trios that counting their letters can't rule out.
import ./finds { Find }
import ./light { Lamp, Trio }
import ./merging { fewest_stands, no_row_is_shorter, shortest_row, stands_needed }
import ./repertoires { Repertoire, best_of }
import ./rows { Glass, cast_by, shadows }
import ./shows { Bill, Show, all_trios, is_from, lists_for }
import ./spelling { Letter, Word }

part proofs/tallies

pub data Tally { found: Int, is_full_house: Bool }

pub fn tally(bill: Bill, saved: [Find]) -> Tally {
  // The lobby agrees with the show itself.
  claim if saved.is_empty() { result.found == 0 }
  claim every show: Show {
    if show.bill == bill and not saved.is_empty() {
      result.found == Repertoire(show.lists, show.stands, saved).count()
    }
  }

  claim every show: Show {
    if show.bill == bill {
      result.is_full_house == every words in show.fitting_trios {
        best_of(show.lists, show.stands, saved, words) is not none
      }
    }
  }

  if saved.is_empty() { return Tally { found: 0, is_full_house: false } }
  lists = lists_for(bill)
  trios = all_trios(lists)
  stands = fewest_for_any(trios) + bill.spare
  prove every show: Show {
    if show.bill == bill { show.lists == lists and show.stands == stands }
  } by {
    theaters_row_is_fewest(show, trios, stands - bill.spare)
  }

  repertoire = Repertoire(lists, stands, saved)
  Tally {
    found: repertoire.count(),
    is_full_house: trios.all(trio => repertoire.has(trio) or not can_fit(trio, stands)),
  }
}

fn fewest_for_any(trios: [Trio<Word>]) -> Int {
  claim any trio in trios { fewest_stands(trio) == result }
  claim every trio in trios { result <= fewest_stands(trio) }

  var fewest = stands_needed(trios[0])
  for trio in trios {
    if least_glass(trio) < fewest { fewest = min(fewest, stands_needed(trio)) }
  }

  fewest
}

fn can_fit(words: Trio<Word>, stands: Int) -> Bool {
  claim result == (fewest_stands(words) <= stands)

  least_glass(words) <= stands and stands_needed(words) <= stands
}

// In whatever order it stands, a row has each letter as often as any one of its words does.
fn least_glass(words: Trio<Word>) -> Int {
  claim result <= fewest_stands(words)

  (red, green, blue) =
    (letter_counts(words.red), letter_counts(words.green), letter_counts(words.blue))
  spec row = shortest_row(words)
  var least = 0
  for at in 0..26 {
    invariant least <= glass_before(row, at)

    proof row_has_enough(row, :red, at)
    proof row_has_enough(row, :green, at)
    proof row_has_enough(row, :blue, at)
    least += max(red[at], max(green[at], blue[at]))
  }

  least
}

fn letter_counts(word: Word) -> [Int; 26] {
  claim every place in 0..26 { result[place] == times_in(word, place) }

  var counts = [0; 26]
  for letter in word { counts[letter - 'A'] += 1 }

  counts
}
