// A find is a row that has earned stars.
import ./light { Lamp, Tint, Trio, trio_of }
import ./rows { Glass, cast_by, shadows }
import ./spelling { Letter, Word }

// Its glass is numbered from the left, so finds that look the same are equal.
pub type Find { pub readonly glasses: List<Glass> }

pub fn Find.new(glasses: [Glass]) -> Find {
  claim result.glasses.size == glasses.size
  claim every id, glass in glasses { result.glasses[id] == Glass { ..glass, id } }
  claim every lamp: Lamp { cast_by(result.glasses, lamp) == cast_by(glasses, lamp) }

  Find { glasses: List.filled_by(glasses.size, id => Glass { ..glasses[id], id }) }
}

pub fn Find.words(self) -> Trio<Word> { shadows(@glasses) }

// A find is saved as "Cr Gb Rrgb": each letter, followed by the lamps that it blocks. As a list of
// glass it would be twenty times the size, and a browser gives a page only about 5 MB.
pub Find is Shown {
  fn text(self) -> Text { @glasses.map(write_glass).join(" ") }
}

pub Find is FromText {
  fn read(text: Str) -> Find? {
    var glasses = List<Glass>()
    for part in text.split(' ') { glasses.push(try read_glass(part, glasses.size)) }

    Find { glasses }
  }
}

fn write_glass(glass: Glass) -> Text {
  blocked = Lamp.all.filter(lamp => glass.tint.blocks(lamp))
  "{Char(glass.letter)}{blocked.map(lamp => lamp.name.first_bytes(1)).join("")}"
}

fn read_glass(part: Str, id: Int) -> Glass? {
  letter = try Letter.of(try part.bytes.first())
  blocked = trio_of(lamp => part.bytes.has(lamp.name[0]))
  if part.size != 1 + Lamp.all.count(lamp => blocked.at(lamp)) { return none }
  Glass { id, letter, tint: try Tint.blocking(blocked) }
}
