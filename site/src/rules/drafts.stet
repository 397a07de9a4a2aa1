// The player's work on a show: a row, and the word that they're aiming at with each lamp.
import json { Json }
import ./light { Lamp, Tint, Trio, trio_of }
import ./matching { Match, line_up, strays }
import ./rows { Row, cast_by, shadow }
import ./shows { Show, Stars }
import ./spelling { Letter, Word }

// The picks only guide the player. It's the row alone that's judged.
pub data Draft {
  row: Row,
  picks: Trio<Word?> = Trio { red: none, green: none, blue: none },
  has_peeked: Bool = false,
}

pub Draft is Json

pub fn Draft.new(stands: Size) -> Draft { Draft { row: Row(stands) } }

// The game's own answer, for a player who gives up.
pub fn Draft.revealed(show: Show) -> Draft {
  claim show.accepts(result.row.glasses)

  picks = trio_of(lamp => some(shadow(show.house_row, lamp)))
  Draft { row: Row.holding(show.stands, show.house_row), picks, has_peeked: true }
}

// A saved draft may come from a version of the page that had other lists.
pub fn Draft.suits(self, show: Show) -> Bool {
  @row.stands == show.stands
    and Lamp.all.all(lamp => @picks.at(lamp).map(word => show.is_listed(lamp, word)) else true)
}

pub fn Draft.matches(self, lamp: Lamp) -> List<Match> {
  word = @picks.at(lamp) else return []
  line_up(word, @row.glasses, lamp)
}

// A shadow that's on its list has no strays, even if another word was picked.
pub fn Draft.strays(self, show: Show, lamp: Lamp) -> List<Size> {
  word = @picks.at(lamp) else return []
  if show.is_listed(lamp, @row.shadow(lamp)) { [] } else { strays(word, @row.glasses, lamp) }
}

// Starts a lamp on a new word. In an empty row there's nothing to merge, so it's laid out whole.
pub fn Draft.pick(edit self, lamp: Lamp, word: Word) {
  claim keeps_other_shadows(old @row, @row, lamp)

  if @picks.at(lamp) == word { return }
  @picks.at(lamp) = word
  if @row.shadow(lamp) != word { @row.wash(lamp) }
  if @row.glasses.is_empty() {
    for letter in word { @row.insert(@row.glasses.size, letter, Tint.only(lamp)) }
  }
}

pub fn Draft.put_back(edit self, lamp: Lamp) {
  claim keeps_other_shadows(old @row, @row, lamp)

  @picks.at(lamp) = none
  @row.wash(lamp)
}

// Puts one letter of a picked word into its shadow. It shares a glass if one stands in the right
// place, and otherwise gets its own, just after the letters that come before it.
pub fn Draft.place(edit self, lamp: Lamp, position: Size) {
  claim keeps_other_shadows(old @row, @row, lamp)

  word = @picks.at(lamp) else return
  matches = @matches(lamp)
  match matches[position] {
    :cast(_) => {}
    :shareable(stand) => @row.toggle(stand, lamp)
    :missing => {
      previous = matches[..position].filter_map(earlier => earlier.stand()).last()
      @row.insert(previous.map(stand => stand + 1) else 0, word[position], Tint.only(lamp))
    }
  }
}

// A typed letter goes to the first picked word that lacks it. If none does, it joins the end of the
// row as smoked glass, which blocks every lamp until the player tints it.
pub fn Draft.type_letter(edit self, letter: Letter) {
  for lamp in Lamp.all {
    if @first_lacking(lamp, letter) is some(position) { return @place(lamp, position) }
  }

  @row.insert(@row.glasses.size, letter, Tint { red: true, green: true, blue: true })
}

fn Draft.first_lacking(self, lamp: Lamp, letter: Letter) -> Size? {
  word = try @picks.at(lamp)
  for position, found in @matches(lamp) {
    if word[position] == letter and found is not :cast(_) { return position }
  }

  none
}

// A hint gives away one of the game's own words. Returns none once all three are picked.
pub fn Draft.next_hint(self, show: Show) -> (Lamp, Word)? {
  lamp = try Lamp.all.first_where(lamp => @picks.at(lamp) != shadow(show.house_row, lamp))
  (lamp, shadow(show.house_row, lamp))
}

// The trio that the game has revealed earns nothing.
pub fn Draft.stars(self, show: Show) -> Stars {
  is_house_trio = Lamp.all.all(lamp => @row.shadow(lamp) == shadow(show.house_row, lamp))
  if @has_peeked and is_house_trio { 0 } else { show.stars(@row.glasses) }
}

spec fn keeps_other_shadows(before: Row, after: Row, lamp: Lamp) -> Bool {
  every other: Lamp {
    other == lamp or cast_by(after.glasses, other) == cast_by(before.glasses, other)
  }
}
