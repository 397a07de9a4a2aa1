// Why each press lights one more tile, and why a word is spelled once they're all lit.
part of drafts

// The tiles are lined up afresh after each press. The old matches still fit, with one more cast,
// and the new ones are no worse than those.
proof fn placing_casts_more(before: Draft, after: Draft, lamp: Lamp, position: Size) {
  require before.lacks(lamp, position) and is_placed(before, after, lamp, position)
  claim cast_count(after.matches(lamp)) > cast_count(before.matches(lamp))

  word = before.picks.at(lamp) else return
  matches = before.matches(lamp)
  if matches[position] is :shareable(stand) {
    carried = matches.with_item_at(position, :cast(stand))
    prove is_alignment(word, after.row.glasses, lamp, carried)
  } else {
    prove every stand in 0..after.row.glasses.size {
      if is_inserted(before.row, after.row, stand, word[position], Tint.only(lamp))
          and is_between(matches, position, stand) {
        cast_count(after.matches(lamp)) > cast_count(matches)
      }
    } by {
      inserting_casts_more(
        word,
        before.row,
        after.row,
        lamp,
        matches,
        after.matches(lamp),
        position,
        stand,
      )
    }
  }
}

proof fn inserting_casts_more(
  word: Word,
  before: Row,
  after: Row,
  lamp: Lamp,
  matches: List<Match>,
  fresh: List<Match>,
  position: Size,
  stand: Size,
) {
  require is_alignment(word, before.glasses, lamp, matches)
    and matches.get(position) is some(:missing)
  require is_inserted(before, after, stand, word[position], Tint.only(lamp))
    and is_between(matches, position, stand)
  require is_best_alignment(word, after.glasses, lamp, fresh)
  claim cast_count(fresh) > cast_count(matches)

  moved = matches.map(found => moved_along(found, stand))
  prove cast_count(moved) == cast_count(matches)
  carried = moved.with_item_at(position, :cast(stand))
  prove is_alignment(word, after.glasses, lamp, carried)

  // The new glass is the one more that's cast.
  prove cast_count(carried) == cast_count(moved) + 1
}

spec fn moved_along(found: Match, inserted: Int) -> Match {
  match found {
    :cast(stand) if stand >= inserted => :cast(Size.of(stand + 1) else stand)
    :shareable(stand) if stand >= inserted => :shareable(Size.of(stand + 1) else stand)
    else => found
  }
}

// A shadow that has all of a word's letters in order, and is no longer, is that word.
proof fn cast_letters_spell(
  word: [Letter],
  glasses: [Glass],
  lamp: Lamp,
  matches: [Match],
  at: Int,
  stand: Int,
) {
  require is_alignment(word, glasses, lamp, matches)
  require 0 <= at <= word.size and 0 <= stand <= glasses.size
  require every later in at..word.size { matches[later] is :cast(used) and used >= stand }
  decreases glasses.size - stand
  claim cast_by(glasses[stand..], lamp).size > word.size - at
    or cast_by(glasses[stand..], lamp) == word[at..]

  if at < word.size and matches[at] is :cast(used) {
    cast_letters_spell(
      word,
      glasses,
      lamp,
      matches,
      if used == stand { at + 1 } else { at },
      stand + 1,
    )
  }
}
