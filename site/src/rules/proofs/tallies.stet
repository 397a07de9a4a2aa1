// Why a row needs a glass for each letter that any one of its words has.
part of tallies

spec fn glass_before(glasses: [Glass], place: Int) -> Int {
  glasses.count(glass => glass.letter - 'A' < place)
}

spec fn times_in(word: [Letter], place: Int) -> Int { word.count(letter => letter - 'A' == place) }

// A shadow has a letter of the alphabet no more often than the row does.
proof fn row_has_enough(glasses: [Glass], lamp: Lamp, place: Int) {
  decreases glasses.size
  claim glass_before(glasses, place) + times_in(cast_by(glasses, lamp), place)
    <= glass_before(glasses, place + 1)

  if glasses.size > 0 { row_has_enough(glasses[..glasses.size - 1], lamp, place) }
}

proof fn theaters_row_is_fewest(show: Show, trios: [Trio<Word>], fewest: Int) {
  require every trio: Trio<Word> { trios.has(trio) == is_from(show.lists, trio) }
  require any trio in trios { fewest_stands(trio) == fewest }
  require every trio in trios { fewest <= fewest_stands(trio) }
  claim show.theaters_row.size == fewest

  theaters_trio = shadows(show.theaters_row)
  no_row_is_shorter(theaters_trio, show.theaters_row)
}
