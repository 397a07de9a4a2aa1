// The row of glass letters, and the shadows that it casts.
import json { Json }
import ./light { Lamp, Tint, Trio, trio_of }
import ./spelling { Letter, Word }

// The id lets the page follow a glass as it moves.
pub data Glass { key id: Int, letter: Letter, tint: Tint }
pub Glass is Json

// A shadow has exactly the letters that block its lamp, in the row's order.
pub fn shadow(glasses: [Glass], lamp: Lamp) -> Word {
  claim result == cast_by(glasses, lamp)

  var letters = Word()
  for glass in glasses {
    if glass.tint.blocks(lamp) { letters.push(glass.letter) }
  }

  letters
}

pub fn shadows(glasses: [Glass]) -> Trio<Word> {
  claim every lamp: Lamp { result.at(lamp) == cast_by(glasses, lamp) }

  trio_of(lamp => shadow(glasses, lamp))
}

pub spec fn cast_by(glasses: [Glass], lamp: Lamp) -> [Letter] {
  glasses.flat_map(glass => if glass.tint.blocks(lamp) { [glass.letter] } else { [] })
}

pub type Refusal = no_free_stand | would_be_clear

// The glasses fill the stands from the left.
pub type Row { pub readonly stands: Size, pub readonly glasses: List<Glass> }
  claim @glasses.size <= @stands
  // allow(slow-guard): A row has only about a dozen stands.
  claim every later in 0..@glasses.size {
    every earlier in 0..later { @glasses[earlier].id != @glasses[later].id }
  }
  claim every method { @stands == old @stands }

pub Row is Json

pub fn Row.new(stands: Size) -> Row {
  claim result.stands == stands and result.glasses.is_empty()

  Row { stands, glasses: [] }
}

pub fn Row.holding(stands: Size, glasses: [Glass]) -> Row {
  require glasses.size <= stands
  claim result.stands == stands and result.glasses.size == glasses.size
  claim every id, glass in glasses { result.glasses[id] == Glass { ..glass, id } }
  claim every lamp: Lamp { cast_by(result.glasses, lamp) == cast_by(glasses, lamp) }

  Row { stands, glasses: List.filled_by(glasses.size, id => Glass { ..glasses[id], id }) }
}

pub fn Row.shadow(self, lamp: Lamp) -> Word { shadow(@glasses, lamp) }

pub fn Row.free_stands(self) -> Int { @stands - @glasses.size }

pub fn Row.insert(edit self, at: Size, letter: Letter, tint: Tint) {
  require at <= @glasses.size
  claim fails == (old @glasses.size == @stands)
  claim if fails { identical(self, old self) }
  claim if succeeds { @glasses[at].letter == letter and @glasses[at].tint == tint }
  claim if succeeds { @glasses.without(at) == old @glasses }

  // Each shadow that the glass is in gains its letter, and is otherwise as it was.
  claim every lamp: Lamp {
    if succeeds and tint.blocks(lamp) {
      cast_by(@glasses, lamp)
        == cast_by(old @glasses[..at], lamp) + [letter] + cast_by(old @glasses[at..], lamp)
    }
  }

  claim every lamp: Lamp {
    tint.blocks(lamp) or cast_by(@glasses, lamp) == cast_by(old @glasses, lamp)
  }

  if @free_stands() == 0 { fail Refusal.no_free_stand }
  var id = 0
  while @glasses.any(glass => glass.id == id) { id += 1 }

  @glasses.insert(at, Glass { id, letter, tint })
}

pub fn Row.remove(edit self, at: Size) {
  require at < @glasses.size
  claim @glasses == old @glasses[..at] + old @glasses[at + 1..]

  _ = @glasses.remove(at)
}

pub fn Row.move(edit self, from: Size, to: Size) {
  require from < @glasses.size and to < @glasses.size
  claim @glasses[to] == old @glasses[from]
  claim is_permutation(@glasses, old @glasses)

  // The other glasses keep their order.
  claim @glasses.without(to) == (old @glasses).without(from)

  glass = @glasses.remove(from)
  @glasses.insert(to, glass)
}

// Puts a glass into a lamp's shadow, or takes it out.
pub fn Row.toggle(edit self, at: Size, lamp: Lamp) {
  require at < @glasses.size
  claim fails == (old @glasses[at].tint == Tint.only(lamp))
  claim if fails { identical(self, old self) }
  claim if succeeds {
    @glasses[at].tint.blocks(lamp) != old @glasses[at].tint.blocks(lamp)
  }

  // Only this glass's tint changes, so the shadow gains or loses just its letter.
  claim @glasses
    == (old @glasses).with_item_at(at, Glass { ..old @glasses[at], tint: @glasses[at].tint })
  claim if succeeds {
    cast_by(@glasses, lamp)
      == cast_by(old @glasses[..at], lamp)
        + (if old @glasses[at].tint.blocks(lamp) { [] } else { [old @glasses[at].letter] })
        + cast_by(old @glasses[at + 1..], lamp)
  }

  // Work on one word never spoils the other two.
  claim every other: Lamp {
    other == lamp or cast_by(@glasses, other) == cast_by(old @glasses, other)
  }

  @glasses[at].tint = @glasses[at].tint.toggled(lamp) else fail Refusal.would_be_clear
}

// Empties one lamp's shadow, and takes away any glass that only that lamp used.
pub fn Row.wash(edit self, lamp: Lamp) {
  claim cast_by(@glasses, lamp).size == 0
  claim @glasses == washed(old @glasses, lamp)
  claim every other: Lamp {
    other == lamp or cast_by(@glasses, other) == cast_by(old @glasses, other)
  }

  var kept = List<Glass>()
  for glass in @glasses {
    if not glass.tint.blocks(lamp) {
      kept.push(glass)
    } else if glass.tint.toggled(lamp) is some(tint) {
      kept.push(Glass { ..glass, tint })
    }
  }

  @glasses = kept
}

// The glass that the other lamps use, in its order, and no longer blocking this one.
pub spec fn washed(glasses: [Glass], lamp: Lamp) -> [Glass] {
  glasses.flat_map(glass => {
    others = trio_of(other => other != lamp and glass.tint.blocks(other))
    if Tint.blocking(others) is some(tint) { [Glass { ..glass, tint }] } else { [] }
  })
}
