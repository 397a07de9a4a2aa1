import ./rows { shadow }
import ./spelling { spell, word_of }

fn merged(red: Str, green: Str, blue: Str) -> Text {
  words = Trio { red: word_of(red), green: word_of(green), blue: word_of(blue) }
  spell(merge(words).map(glass => glass.letter))
}

expect merged("CRANE", "RAKE", "GRAPE") == "CGRANKPE"
expect merged("OWL", "AXE", "FIG") == "OWLAXEFIG"
expect merged("APPLE", "APPLE", "APPLE") == "APPLE"
expect merged("CRICKET", "TERMITE", "TERRIER").size == 13
expect merged("AB", "BA", "") == "ABA"
expect merged("", "", "") == ""

fn hides(row: [Letter], word: [Letter]) -> Bool {
  var found = 0
  for letter in row {
    if word.get(found) == letter { found += 1 }
  }

  found == word.size
}

// Tries every row of As, Bs and Cs, starting with the shortest.
fn fewest_by_brute_force(words: Trio<Word>) -> Int {
  var candidates: List<Word> = [Word()]
  while not candidates.any(row => Lamp.all.all(lamp => hides(row, words.at(lamp)))) {
    candidates = candidates.flat_map(row => word_of("ABC").map(letter => row + [letter]))
  }

  candidates[0].size
}

// With only three letters, the words overlap in many ways.
type Abc = u8 where 'A' <= it <= 'C'
type ShortWord = List<Abc> where it.size <= 4

test "a merge casts its words, and no shorter row does" (short: Trio<ShortWord>) {
  words = trio_of(lamp => word_of(short.at(lamp).map(byte => u8(byte)).utf8_lossy()))
  glasses = merge(words)
  expect trio_of(lamp => shadow(glasses, lamp)) == words
  expect glasses.size == fewest_by_brute_force(words)
  expect glasses.size == stands_needed(words)
}
