// The trios that a player has found in one show, each with its best row.
import ./finds { Find }
import ./light { Trio }
import ./merging { casts }
import ./rows { shadows }
import ./shows { Show, fits, is_accepted, is_answer }
import ./spelling { Word, spell }

pub type Repertoire { best: Map<Trio<Word>, Find> }
  claim every words, find in @best { find.words() == words }

// The saved finds are in the order that they were made, and may be damaged.
pub fn Repertoire.new(lists: Trio<List<Word>>, stands: Int, saved: [Find]) -> Repertoire {
  claim every words: Trio<Word> {
    result.find_of(words) == best_of(lists, stands, saved, words)
  }

  var repertoire = Repertoire { best: Map() }
  for find in saved {
    if is_accepted(lists, stands, find.glasses) and repertoire.news_of(find) != :already_found {
      repertoire.best[find.words()] = find
    }
  }

  repertoire
}

// The shortest accepted row that casts the words, and the earlier on a tie.
pub spec fn best_of(
  lists: Trio<List<Word>>,
  stands: Int,
  saved: [Find],
  words: Trio<Word>,
) -> Find? {
  decreases saved.size

  // A saved row that the show wouldn't accept never counts, and hides no other.
  claim if result is some(best) {
    saved.has(best) and is_answer(lists, stands, best.glasses) and best.words() == words
  }

  claim every find in saved {
    if is_answer(lists, stands, find.glasses) and find.words() == words {
      result is some(best) and best.glasses.size <= find.glasses.size
    }
  }

  latest = saved.last() else return none
  earlier = best_of(lists, stands, saved[..saved.size - 1], words)
  if latest.words() != words or not is_answer(lists, stands, latest.glasses) { return earlier }
  if earlier is some(best) and best.glasses.size <= latest.glasses.size { earlier } else { latest }
}

pub fn Repertoire.find_of(self, words: Trio<Word>) -> Find? { @best.get(words) }

pub fn Repertoire.has(self, words: Trio<Word>) -> Bool { @best.has(words) }

pub fn Repertoire.count(self) -> Int { @best.size }

pub type News = new | shorter | already_found

// What a row would mean to the repertoire, if it earned stars.
pub fn Repertoire.news_of(self, find: Find) -> News {
  spec best = @find_of(find.words())
  claim (result == :new) == (best is none)
  claim (result == :shorter) == (best is some(it) and find.glasses.size < it.glasses.size)

  kept = @best.get(find.words()) else return :new
  if find.glasses.size < kept.glasses.size { :shorter } else { :already_found }
}

pub fn Repertoire.is_full_house(self, show: Show) -> Bool {
  claim result == every words: Trio<Word> {
    if fits(show.lists, show.stands, words) { @find_of(words) is not none }
  }

  show.fitting_trios.all(words => @has(words))
}

// The trios that can still be found. Returns none before the first find, to give nothing away.
pub fn Repertoire.left_to_find(self, show: Show, is_revealed: Bool) -> List<Trio<Word>>? {
  claim (result is none) == (@count() == 0)
  claim if result is some(left) {
    every words: Trio<Word> {
      is_lost = is_revealed and casts(show.theaters_row, words)
      left.has(words) == (fits(show.lists, show.stands, words) and not @has(words) and not is_lost)
    }
  }

  if @count() == 0 { return none }
  theaters_trio = shadows(show.theaters_row)
  show.fitting_trios.filter(
    words => not @has(words) and not (is_revealed and words == theaters_trio)
  )
}

// Fewest stands come first, and then the words in alphabetical order.
pub fn Repertoire.listing(self) -> List<Find> {
  claim result.size == @count()
  claim every find: Find { result.has(find) == (@find_of(find.words()) == find) }
  claim every at in 1..result.size { rank(result[at - 1]) <= rank(result[at]) }

  @best.values().sorted_by(rank)
}

fn rank(find: Find) -> (Size, Text, Text, Text) {
  words = find.words()
  (find.glasses.size, spell(words.red), spell(words.green), spell(words.blue))
}
