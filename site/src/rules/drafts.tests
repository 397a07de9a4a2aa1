import random
import ./notation { notation_of, row_of, shadows_of }
import ./program { season }
import ./shows { Bill }
import ./spelling { word_of }

fn crane_and_rake() -> Draft {
  var draft = Draft(9)
  draft.pick(:red, word_of("CRANE"))
  draft.pick(:green, word_of("RAKE"))
  for position in [2, 0, 3, 1] { draft.place(:green, position) }

  draft
}

test "the first word is laid out whole, and the second shares its glass" {
  expect notation_of(crane_and_rake().row) == "Cr Rrg Arg Kg Nr Erg"
}

test "picking a word or placing a letter a second time changes nothing" {
  var draft = crane_and_rake()
  draft.pick(:green, word_of("RAKE"))
  draft.place(:green, 0)
  expect draft == crane_and_rake()
}

test "changing a word or putting it back takes away only its own glass" {
  var draft = crane_and_rake()
  draft.pick(:red, word_of("LARK"))
  expect notation_of(draft.row) == "Rg Ag Kg Eg"
  draft.put_back(:green)
  expect notation_of(draft.row) == "" and draft.picks.green is none
}

test "a typed letter goes to a word that lacks it, or else to the end" {
  var draft = crane_and_rake()
  draft.pick(:blue, word_of("GRAPE"))
  for letter in word_of("GRR") { draft.type_letter(letter) }

  expect notation_of(draft.row) == "Gb Cr Rrgb Arg Kg Nr Erg Rrgb"
}

test "placing the letters of any trio, in any order, casts it" (bill: Bill, seed: Int) {
  var rng = random.new(seed), draft = Draft(21)
  words = trio_of(lamp => bill.subjects.at(lamp).answers()[rng.below(12)])
  for lamp in Lamp.all { draft.pick(lamp, words.at(lamp)) }

  for _ in 0..21 {
    lamp = rng.choice(Lamp.all.filter(lamp => draft.row.shadow(lamp) != words.at(lamp))) else break
    matches = draft.matches(lamp)
    lacking = List.filled_by(matches.size, at => at).filter(at => matches[at] is not :cast(_))
    draft.place(lamp, lacking[rng.below(lacking.size)])
  }

  expect trio_of(lamp => draft.row.shadow(lamp)) == words
}

test "hints give the game's words one at a time, and its row earns no stars" {
  show = Show(season[0].bill)
  expect Draft(9).next_hint(show) == some((Lamp.red, word_of("CRANE")))
  expect crane_and_rake().next_hint(show) == some((Lamp.blue, word_of("DATE")))

  var draft = Draft.revealed(show)
  expect shadows_of(draft.row) == ["CRANE", "RAKE", "DATE"]
  expect draft.next_hint(show) is none and draft.stars(show, is_revealed: true) == 0
  expect draft.stars(show, is_revealed: false) == 3

  draft.row = row_of(9, "Cr Gb Rrgb Argb Nr Kg Pb Ergb")
  expect draft.stars(show, is_revealed: true) == 3 and draft.strays(show, :blue).is_empty()
}

fn lit_tiles(draft: Draft, lamp: Lamp) -> List<Bool> {
  draft.matches(lamp).map(found => found is :cast(_))
}

// With only three letters, most tiles have a twin. The row may already spoil the shadow.
test "a press lights its own tile, and no other changes" (
  tints: List<Tint>,
  lamp: Lamp,
  seed: Int,
) {
  var rng = random.new(seed), draft = Draft(tints.size + 7)
  letters = word_of("ABC")
  for tint in tints { draft.row.insert(0, letters[rng.below(3)], tint) }

  draft.picks.at(lamp) = List.filled_by(7, _ => letters[rng.below(3)])
  var expected = lit_tiles(draft, lamp)
  for _ in 0..14 {
    position = rng.below(7)
    draft.place(lamp, position)
    expected[position] = true
    expect lit_tiles(draft, lamp) == expected
  }
}
