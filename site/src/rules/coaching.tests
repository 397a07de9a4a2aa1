import ./finds { Find }
import ./light { Tint, trio_of }
import ./notation { row_of }
import ./program { parse_code, season }
import ./spelling { word_of }
import ./subjects { Subject }

fn advice_for(picks: [Str], notation: Str) -> Text {
  draft = Draft {
    row: row_of(9, notation),
    picks: trio_of(lamp => picks.get(Int(lamp)).map(word_of)),
  }

  advice(Show(season[0].bill), draft)
}

expect advice_for([], "").starts_with("Pick a bird for the red lamp")
expect advice_for(["WREN"], "Wr Rr Er Nr").starts_with("Now pick a tool.")
expect advice_for(["WREN", "CLAMP"], "Wr Rr Er Nr").starts_with("Press each letter of CLAMP.")
expect advice_for(["HERON", "CLAMP"], "Hr Er Rr Or Nr").starts_with("CLAMP is 1 stand short. Try")
expect advice_for(["WREN", "RAKE"], "Wr Kg Ag").starts_with("The green lamp casts KA, not RAKE.")

test "a player who's out of stands is told whether their words can fit at all" {
  expect advice_for(["LARK", "RAKE", "GRAPE"], "Lr Ar Rrg Ag Krg Eg").starts_with("Press each")
  expect advice_for(["CRANE", "RAKE", "GRAPE"], "Cr Rr Ar Nr Er Rg Ag Kg Eg")
    == "GRAPE is 2 stands short. These three can fit, so reorder the glass or share more of it."
  expect advice_for(["CRANE", "RAKE", "PLUM"], "Cr Rrg Arg Nr Kg Erg")
    == "However they’re merged, these three need 10 stands. Change a word."
}

test "the question before a reveal gives the most stars that are left" {
  (code, prospects) = each(
    ("bird-tool-fruit-1", "Another trio can earn three stars."),
    ("flower-tree-bird-2", "Another trio can earn two stars at most."),
    ("bird-boat-dog-2", "Another trio can earn one star at most."),
    ("flower-tree-bird-0", "No other trio fits."),
  )
  show = Show(parse_code(code) else panic("it's a code"))
  cost = "The theater’s trio will never again earn stars in this show. {prospects}"
  expect cost_of_reveal(show, repertoire_of(show, [Find(show.theaters_row)]), is_revealed: false)
    == cost

  // Only the first reveal of a trio that hasn't been found costs the full house.
  expect cost_of_reveal(show, repertoire_of(show, []), is_revealed: true) == cost
  expect cost_of_reveal(show, repertoire_of(show, []), is_revealed: false)
    == "{cost} You haven’t found the theater’s trio, so a reveal rules out a full house."
}

fn repertoire_of(show: Show, finds: [Find]) -> Repertoire {
  Repertoire(show.lists, show.stands, finds)
}

// The lamps before this one are done, so the advice turns to it.
fn draft_casting(show: Show, lamp: Lamp, cast: Word) -> Draft {
  var draft = Draft(21)
  for other in Lamp.all[..Int(lamp) + 1] {
    word = if other == lamp { cast } else { show.lists.at(other)[0] }
    for letter in word {
      draft.row.insert(draft.row.glasses.size, letter, Tint.only(other))
    }
  }

  draft
}

// It tries the start of every word on every list, from none of its letters to all.
test "the advice for a lamp with no word goes by what it casts" {
  (show, lamp) = (Show(season[0].bill), Lamp.all[each(0..3)])
  for word in Subject.all.flat_map(subject => subject.answers()) {
    for size in 0..=word.size {
      cast: Word = word[..size]
      said = advice(show, draft_casting(show, lamp, cast))
      is_unfinished = not show.is_listed(lamp, cast)
      expect said.starts_with("The {lamp.name} lamp casts {spell(cast)}, which isn’t on its list.")
        == (is_unfinished and size > 0)
      expect said.lower_ascii().contains("pick {show.bill.subjects.at(lamp).request}")
        == is_unfinished
    }
  }
}

test "a reveal changes the fewest stands only if no other trio is as short" {
  lilac = Draft { row: row_of(9, "Lrgb Ir Lr Argb Rgb Crg Hg Kb") }
  expect verdict(Show(season[3].bill), lilac, is_revealed: false)
    .ends_with("It can be done with 7.")
  grape = Draft { row: row_of(9, "Cr Gb Rrgb Argb Nr Kg Pb Erg Eb") }
  expect verdict(Show(season[0].bill), grape, is_revealed: true).ends_with("It can be done with 8.")
}
