import ./light { Lamp }
import ./merging { merge }
import ./notation { find_of }
import ./program { season }

const grape_on_9 = "Cr Gb Rrgb Argb Nr Kg Pb Erg Eb"
const grape_on_8 = "Cr Gb Rrgb Argb Nr Kg Pb Ergb"
const grape_reordered = "Gb Cr Rrgb Argb Pb Kg Nr Ergb"
const lemon_on_9 = "Wrg Rrg Lb Ergb Mb Ob Nrgb Cg Hg"

fn opening_night(rows: [Str]) -> Repertoire {
  show = Show(season[0].bill)
  Repertoire(show.lists, show.stands, rows.map(find_of))
}

test "a trio keeps its shortest row, and the earlier on a tie" {
  repertoire = opening_night([grape_on_9, lemon_on_9, grape_on_8, grape_reordered, grape_on_9])
  expect repertoire.count() == 2
  expect repertoire.find_of(find_of(grape_on_9).words()) == find_of(grape_on_8)
}

test "a row is new, shorter than before, or already found" {
  expect opening_night([lemon_on_9]).news_of(find_of(grape_on_9)) == :new
  expect opening_night([grape_on_9]).news_of(find_of(grape_on_8)) == :shorter
  for row in [grape_on_9, grape_on_8, grape_reordered] {
    expect opening_night([grape_on_8]).news_of(find_of(row)) == :already_found
  }
}

test "a saved row that's too long, or casts an unlisted word, doesn't count" {
  expect opening_night(["Cr Gb Rrgb Argb Nr Kg Pb Er Eg Eb", "Cr Rrg Arg Nr Kg Erg", ""]).count()
    == 0
}

test "a full house needs every trio that fits" {
  show = Show(season[10].bill)
  finds = show.fitting_trios.map(words => Find(merge(words)))
  expect Repertoire(show.lists, show.stands, finds).is_full_house(show)
  expect not Repertoire(show.lists, show.stands, finds[1..] + finds[1..]).is_full_house(show)
}

test "the list goes by stands, and then by the red, green and blue word" {
  show = Show(season[0].bill)
  finds = show.fitting_trios.reversed().map(words => Find(merge(words)))
  lines = Repertoire(show.lists, show.stands, finds).listing().map(find => {
    "{find.glasses.size} {Lamp.all.map(lamp => spell(find.words().at(lamp))).join(" ")}"
  })

  expect lines.size == 135 and lines == lines.sorted() and lines[0] == "8 CRANE RAKE DATE"
}
