// Tests write a row as "Hrg Er Ob": each letter, followed by the lamps that it blocks.
import ./finds { Find }
import ./light { Lamp, Tint }
import ./rows { Row }
import ./spelling { spell, word_of }

pub fn row_of(stands: Size, notation: Str) -> Row {
  var row = Row(stands)
  for part in notation.words() {
    tint = Tint { red: part.has('r'), green: part.has('g'), blue: part.has('b') }
    row.insert(row.glasses.size, word_of(part)[0], tint)
  }

  row
}

pub fn notation_of(row: Row) -> Text {
  row.glasses
    .map(glass => {
      initials =
        Lamp.all.filter(lamp => glass.tint.blocks(lamp)).map(lamp => lamp.name.first_bytes(1))
      spell([glass.letter]) + initials.join("")
    })
    .join(" ")
}

pub fn shadows_of(row: Row) -> List<Text> { Lamp.all.map(lamp => spell(row.shadow(lamp))) }

pub fn find_of(notation: Str) -> Find { Find(row_of(21, notation).glasses) }
