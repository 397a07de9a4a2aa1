// What the lobby says of a show's repertoire. Staging each show to find that out would take
// seconds, so this merges only the few trios that counting their letters can't rule out.
import ./finds { Find }
import ./light { Trio }
import ./merging { fewest_stands, stands_needed }
import ./repertoires { Repertoire }
import ./shows { Bill, Show, all_trios, lists_for }
import ./spelling { Word }

pub data Tally { found: Int, is_full_house: Bool }

pub fn tally(bill: Bill, saved: [Find]) -> Tally {
  // The lobby agrees with the show itself.
  claim every show: Show {
    if show.bill == bill {
      repertoire = Repertoire(show.lists, show.stands, saved)
      result == Tally { found: repertoire.count(), is_full_house: repertoire.is_full_house(show) }
    }
  }

  if saved.is_empty() { return Tally { found: 0, is_full_house: false } }
  lists = lists_for(bill)
  trios = all_trios(lists)
  stands = fewest_for_any(trios) + bill.spare
  repertoire = Repertoire(lists, stands, saved)
  Tally {
    found: repertoire.count(),
    is_full_house: trios.all(trio => repertoire.has(trio) or not can_fit(trio, stands)),
  }
}

fn fewest_for_any(trios: [Trio<Word>]) -> Int {
  claim any trio in trios { fewest_stands(trio) == result }
  claim every trio in trios { result <= fewest_stands(trio) }

  var fewest = stands_needed(trios[0])
  for trio in trios {
    if least_glass(trio) < fewest { fewest = min(fewest, stands_needed(trio)) }
  }

  fewest
}

fn can_fit(words: Trio<Word>, stands: Int) -> Bool {
  claim result == (fewest_stands(words) <= stands)

  least_glass(words) <= stands and stands_needed(words) <= stands
}

// In whatever order it stands, a row has each letter as often as any one of its words does.
fn least_glass(words: Trio<Word>) -> Int {
  claim result <= fewest_stands(words)

  (red, green, blue) =
    (letter_counts(words.red), letter_counts(words.green), letter_counts(words.blue))
  var least = 0
  for at in 0..26 { least += max(red[at], max(green[at], blue[at])) }

  least
}

fn letter_counts(word: Word) -> [Int; 26] {
  var counts = [0; 26]
  for letter in word { counts[letter - 'A'] += 1 }

  counts
}
