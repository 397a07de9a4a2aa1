// The player's work on a show: a row, and the word that they're aiming at with each lamp.
import json { Json }
import ./light { Lamp, Tint, Trio, trio_of }
import ./matching { Match, cast_count, is_alignment, is_best_alignment, line_up, strays }
import ./rows { Glass, Row, cast_by, shadow, washed }
import ./shows { Show, Stars }
import ./spelling { Letter, Word }

part proofs/drafts

const silver = Tint { red: true, green: true, blue: true }

// The picks only guide the player. It's the row alone that's judged.
pub data Draft {
  row: Row,
  picks: Trio<Word?> = Trio { red: none, green: none, blue: none },
  // The positions of the tiles that each word's latest press left lit. The row alone can't say
  // which P of APPLE a glass was placed for.
  pressed: Trio<List<Size>> = Trio { red: [], green: [], blue: [] },
}

pub Draft is Json { removed = ["has_peeked"] }

pub fn Draft.new(stands: Size) -> Draft { Draft { row: Row(stands) } }

// What a reveal puts on the stage.
pub fn Draft.revealed(show: Show) -> Draft {
  claim show.accepts(result.row.glasses)
  claim result.stars(show, is_revealed: true) == 0
  claim result.suits(show)

  Draft.staging(show.stands, show.theaters_row)
}

// A finished row, with its words picked.
pub fn Draft.staging(stands: Size, glasses: [Glass]) -> Draft {
  require glasses.size <= stands
  claim result.row == Row.holding(stands, glasses)
  claim every lamp: Lamp {
    result.picks.at(lamp) is some(word) and word == cast_by(glasses, lamp)
  }

  Draft { row: Row.holding(stands, glasses), picks: trio_of(lamp => some(shadow(glasses, lamp))) }
}

// A saved draft may come from a version of the page that had other lists.
pub fn Draft.suits(self, show: Show) -> Bool {
  spec has_listed_picks = every lamp: Lamp {
    if @picks.at(lamp) is some(word) { show.lists.at(lamp).has(word) }
  }

  claim result == (@row.stands == show.stands and has_listed_picks)

  @row.stands == show.stands
    and Lamp.all.all(lamp => @picks.at(lamp).map(word => show.is_listed(lamp, word)) else true)
}

pub fn Draft.matches(self, lamp: Lamp) -> List<Match> {
  claim if @picks.at(lamp) is some(word) {
    is_best_alignment(word, @row.glasses, lamp, result)
  } else {
    result.is_empty()
  }

  // Once every tile is pressed, a shadow that's unspoiled is the word.
  claim if @picks.at(lamp) is some(word)
      and (every found in result { found is :cast(_) })
      and cast_by(@row.glasses, lamp).size <= cast_count(result) {
    cast_by(@row.glasses, lamp) == word
  } by {
    cast_letters_spell(@picks.at(lamp) else Word(), @row.glasses, lamp, result, 0, 0)
  }

  word = @picks.at(lamp) else return []
  line_up(word, @row.glasses, lamp, pressed: @pressed.at(lamp))
}

// A shadow that's on its list has no strays, even if another word was picked.
pub fn Draft.strays(self, show: Show, lamp: Lamp) -> List<Size> {
  word = @picks.at(lamp) else return []
  if show.is_listed(lamp, @row.shadow(lamp)) {
    []
  } else {
    strays(word, @row.glasses, lamp, pressed: @pressed.at(lamp))
  }
}

// Starts a lamp on a new word. In an empty row there's nothing to merge, so it's laid out whole.
pub fn Draft.pick(edit self, lamp: Lamp, word: Word) {
  spec starts_over = old @picks.at(lamp) != word and cast_by(old @row.glasses, lamp) != word
  spec kept = washed(old @row.glasses, lamp)
  claim keeps_other_shadows(old @row, @row, lamp)
  claim @picks.at(lamp) == word and keeps_the_rest(old self, self, lamp)
  claim fails == (starts_over and kept.size == 0 and word.size > @row.stands)
  claim if not starts_over { @row == old @row }
  claim if starts_over and kept.size > 0 {
    @row.glasses == kept and cast_by(@row.glasses, lamp).size == 0
  }

  claim if succeeds and starts_over and kept.size == 0 {
    cast_by(@row.glasses, lamp) == word and @row.glasses.size == word.size
  }

  if @picks.at(lamp) == word { return }
  @picks.at(lamp) = word
  @pressed.at(lamp) = []
  if @row.shadow(lamp) != word { @row.wash(lamp) }
  if @row.glasses.is_empty() {
    for at, letter in word {
      invariant @row.glasses.size == at and cast_by(@row.glasses, lamp) == word[..at]

      @row.insert(at, letter, Tint.only(lamp))
    }
  }
}

pub fn Draft.put_back(edit self, lamp: Lamp) {
  claim keeps_other_shadows(old @row, @row, lamp)
  claim @picks.at(lamp) is none and keeps_the_rest(old self, self, lamp)
  claim cast_by(@row.glasses, lamp).size == 0
  claim @row.glasses == washed(old @row.glasses, lamp)

  @picks.at(lamp) = none
  @pressed.at(lamp) = []
  @row.wash(lamp)
}

// Puts one letter of a picked word into its shadow. It shares a glass if one stands in the right
// place, and otherwise gets its own, just after the letters that come before it.
pub fn Draft.place(edit self, lamp: Lamp, position: Size) {
  claim keeps_other_shadows(old @row, @row, lamp)
  claim fails == old @is_out_of_stands(lamp, position)
  claim if fails or not old @lacks(lamp, position) { self == old self }
  claim if succeeds and old @lacks(lamp, position) { is_placed(old self, self, lamp, position) }

  // Whatever order the tiles are pressed in, each adds a letter, and none spoils the shadow.
  claim if succeeds and old @lacks(lamp, position) {
    cast_by(@row.glasses, lamp).size == cast_by(old @row.glasses, lamp).size + 1
  }

  claim if succeeds and old @is_unspoiled(lamp) { @is_unspoiled(lamp) } by {
    if old @lacks(lamp, position) { placing_casts_more(old self, self, lamp, position) }
  }

  word = @picks.at(lamp) else return
  matches = @matches(lamp)
  match matches[position] {
    :cast(_) => return
    :shareable(stand) => @row.toggle(stand, lamp)
    :missing => {
      previous = matches[..position].filter_map(earlier => earlier.stand()).last()
      at: Size = previous.map(stand => stand + 1) else 0
      @row.insert(at, word[position], Tint.only(lamp))

      // This is the stand that `is_placed` asks for, which is slow for the prover to find.
      prove is_between(matches, position, at)
      prove is_inserted(old @row, @row, at, word[position], Tint.only(lamp))
    }
  }

  @pressed.at(lamp) = lit_after_press(matches, position)
  prove is_placed(old self, self, lamp, position)
}

fn lit_after_press(matches: [Match], position: Size) -> List<Size> {
  var lit = List<Size>()
  for at, found in matches {
    if at == position or found is :cast(_) { lit.push(at) }
  }

  lit
}

// A typed letter goes to the first picked word that lacks it. If none does, it joins the end of the
// row as silver glass, which blocks every lamp until the player tints it.
pub fn Draft.type_letter(edit self, letter: Letter) {
  claim every lamp: Lamp {
    every position: Size {
      if old @is_first_to_lack(lamp, position, letter) {
        fails == old @is_out_of_stands(lamp, position)
          and (fails or is_placed(old self, self, lamp, position))
      }
    }
  }

  claim if every lamp: Lamp { not old @wants(lamp, letter) } {
    fails == (old @row.glasses.size == @row.stands)
      and (fails or is_inserted(old @row, @row, old @row.glasses.size, letter, silver))
  }

  claim if fails { self == old self } else { changes_only_glass_and_tiles(old self, self) }

  for lamp in Lamp.all {
    if @first_lacking(lamp, letter) is some(position) { return @place(lamp, position) }
  }

  @row.insert(@row.glasses.size, letter, silver)
}

fn Draft.first_lacking(self, lamp: Lamp, letter: Letter) -> Size? {
  word = try @picks.at(lamp)
  for position, found in @matches(lamp) {
    if word[position] == letter and found is not :cast(_) { return position }
  }

  none
}

// A hint gives away one of the theater's own words. Returns none once all three are picked.
pub fn Draft.next_hint(self, show: Show) -> (Lamp, Word)? {
  claim if result is some((lamp, word)) {
    word == cast_by(show.theaters_row, lamp) and @picks.at(lamp) != word
  } else {
    every lamp: Lamp {
      @picks.at(lamp) is some(word) and word == cast_by(show.theaters_row, lamp)
    }
  }

  lamp = try Lamp.all.first_where(lamp => @picks.at(lamp) != shadow(show.theaters_row, lamp))
  (lamp, shadow(show.theaters_row, lamp))
}

// The theater's own trio earns nothing once it has been revealed.
pub fn Draft.stars(self, show: Show, is_revealed: Bool) -> Stars {
  spec is_copied = is_revealed and show.is_theaters_trio(@row.glasses)
  claim result == if is_copied { 0 } else { show.stars(@row.glasses) }

  is_theaters_trio = Lamp.all.all(lamp => @row.shadow(lamp) == shadow(show.theaters_row, lamp))
  if is_revealed and is_theaters_trio { 0 } else { show.stars(@row.glasses) }
}

// The lamp's word has a letter at this position, and its tile hasn't been pressed.
spec fn Draft.lacks(self, lamp: Lamp, position: Int) -> Bool {
  @matches(lamp).get(position) is some(:shareable(_) | :missing)
}

spec fn Draft.lacks_letter(self, lamp: Lamp, position: Int, letter: Letter) -> Bool {
  @lacks(lamp, position) and @picks.at(lamp) is some(word) and word.get(position) == letter
}

spec fn Draft.wants(self, lamp: Lamp, letter: Letter) -> Bool {
  any position: Size { @lacks_letter(lamp, position, letter) }
}

spec fn Draft.is_first_to_lack(self, lamp: Lamp, position: Size, letter: Letter) -> Bool {
  @lacks_letter(lamp, position, letter)
    and (every earlier in 0..position { not @lacks_letter(lamp, earlier, letter) })
    and every other: Lamp { Int(other) >= Int(lamp) or not @wants(other, letter) }
}

// Every letter in the shadow has a pressed tile of its own.
spec fn Draft.is_unspoiled(self, lamp: Lamp) -> Bool {
  cast_by(@row.glasses, lamp).size <= cast_count(@matches(lamp))
}

spec fn Draft.is_out_of_stands(self, lamp: Lamp, position: Size) -> Bool {
  @matches(lamp).get(position) is some(:missing) and @row.glasses.size == @row.stands
}

// A gold tile has tinted the glass that it matched. A dashed one has put a new glass between those
// of the letters before it and those of the letters after it.
spec fn is_placed(before: Draft, after: Draft, lamp: Lamp, position: Size) -> Bool {
  word = before.picks.at(lamp) else return false
  matches = before.matches(lamp)
  if not changes_only_glass_and_tiles(before, after) { return false }
  if matches[position] is :shareable(stand) { return is_shared(before.row, after.row, stand, lamp) }
  any stand in 0..after.row.glasses.size {
    is_inserted(before.row, after.row, stand, word[position], Tint.only(lamp))
      and is_between(matches, position, stand)
  }
}

spec fn is_between(matches: [Match], position: Size, stand: Int) -> Bool {
  every at, found in matches {
    if found.stand() is some(other) { (at < position) == (other < stand) }
  }
}

spec fn is_shared(before: Row, after: Row, stand: Size, lamp: Lamp) -> Bool {
  (glass, tint) = (before.glasses[stand], after.glasses[stand].tint)
  after.glasses == before.glasses.with_item_at(stand, Glass { ..glass, tint })
    and every other: Lamp {
      tint.blocks(other) == (other == lamp or glass.tint.blocks(other))
    }
}

spec fn is_inserted(before: Row, after: Row, stand: Int, letter: Letter, tint: Tint) -> Bool {
  after.glasses.get(stand) is some(glass)
    and glass.letter == letter
    and glass.tint == tint
    and after.glasses.without(stand) == before.glasses
}

spec fn changes_only_glass_and_tiles(before: Draft, after: Draft) -> Bool {
  after == Draft { ..before, row: after.row, pressed: after.pressed }
    and after.row.stands == before.row.stands
}

spec fn keeps_the_rest(before: Draft, after: Draft, lamp: Lamp) -> Bool {
  after.row.stands == before.row.stands and every other: Lamp {
    other == lamp or after.picks.at(other) == before.picks.at(other)
  }
}

spec fn keeps_other_shadows(before: Row, after: Row, lamp: Lamp) -> Bool {
  every other: Lamp {
    other == lamp or cast_by(after.glasses, other) == cast_by(before.glasses, other)
  }
}
